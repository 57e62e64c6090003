// Cycles that no variable reaches, and breaking them by the README's steps.

import refcount { Refusal, ReplaceRefusal, Slot, max_count }
import ./helpers { assign, header_of, release, table_of, underflow }

test "a cycle isn't collected, and releasing its own reference is refused" {
  var table = table_of([2, 1])
  expect release(edit table, [0], [[1], [0]]) == []
  expect table == table_of([1, 1])
  expect release(edit table, [0], [[1], [0]]) fails Refusal {
    problem: underflow(0, 1, 2),
    position: 0,
    holder: 1,
  }

  expect table == table_of([1, 1])
}

test "emptying a held object's slot breaks a cycle" {
  var table = table_of([1, 1])
  table[0].retain()
  expect table == table_of([2, 1])
  expect assign(edit table, 1, none, [[1], [0]]) == [1]
  expect table == table_of([1, 0])
  expect release(edit table, [0], [[none], [0]]) == [0]
  expect table == table_of([0, 0])
}

test "storing another of a held object's values breaks a cycle" {
  var table = table_of([1, 1, 1])
  table[0].retain()
  expect assign(edit table, 1, 2, [[1, 2], [0]]) == [1]
  expect table == table_of([1, 0, 2])
  expect release(edit table, [0], [[2, 2], [0]]) == [0, 2]
  expect table == table_of([0, 0, 0])
}

test "clearing a held object breaks its cycles" {
  var table = table_of([2, 1])
  table[0].retain()
  expect release(edit table, [1, 0], [[1, 0], [0]]) == [1]
  expect table == table_of([1, 0])
  expect release(edit table, [0], [[none, none], [0]]) == [0]
  expect table == table_of([0, 0])
}

test "breaking a cycle is refused if the object isn't held" {
  var table = table_of([1, 1])
  holdings: List<List<Slot>> = [[1], [0]]
  expect assign(edit table, 1, none, holdings) fails ReplaceRefusal {
    problem: underflow(1, 1, 2),
    site: :held(0, 0),
  }

  expect table == table_of([1, 1])

  expect release(edit table, [1], holdings) fails Refusal {
    problem: underflow(1, 1, 2),
    position: 0,
    holder: 0,
  }

  expect table == table_of([1, 1])
}

test "an object that holds itself has to be held too" {
  var table = table_of([1])
  expect assign(edit table, 0, none, [[0]]) fails ReplaceRefusal {
    problem: underflow(0, 1, 2),
    site: :held(0, 0),
  }

  table[0].retain()
  expect assign(edit table, 0, none, [[0]]) == []
  expect table == table_of([1])
  expect release(edit table, [0], [[none]]) == [0]
}

test "releasing a held object after a refusal leaves the cycle as it was" {
  var table = table_of([1, 1])
  holdings: List<List<Slot>> = [[1], [0]]
  table[0].retain()
  expect assign(edit table, 1, none, holdings, room_size: 0) fails ReplaceRefusal {
    problem: :no_room(1),
    site: :old_value,
  }

  expect release(edit table, [0], holdings, room_size: 0) == []
  expect table == table_of([1, 1])
}

test "holding an object that's one below the top makes it immortal" {
  var table = table_of([max_count - 1, 1])
  table[0].retain()
  expect assign(edit table, 1, none, [[1], [0]]) == [1]
  expect release(edit table, [0], [[none], [0]]) == []
  expect table == [header_of(0x0000_0007_ffff_ffff), header_of(0x0000_0008_0000_0000)]
}
