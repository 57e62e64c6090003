import refcount { Header, ReplaceRefusal, Slot, max_count }
import ./helpers { assign, assign_by, header_of, only_slots_of, table_of, underflow }

test "a replacement moves a reference from the old object to the new one" {
  var table = table_of([2, 1])
  expect assign(edit table, 0, 1) == []
  expect table == table_of([1, 2])
  expect assign(edit table, 0, 1) == [0]
  expect table == table_of([0, 3])
  expect table.map(header => header.tag()) == [7, 8]
}

test "an empty value loses or gains nothing" {
  var table = table_of([1, 1])
  expect assign(edit table, none, 1) == []
  expect table == table_of([1, 2])
  expect assign(edit table, 0, none) == [0]
  expect table == table_of([0, 2])
  expect assign(edit table, none, none) == []
  expect table == table_of([0, 2])

  var empty = table_of([])
  expect assign(edit empty, none, none, room_size: 0) == []
}

test "a replacement needs room for each object that it frees" {
  var table = table_of([1, 1, 2, 1, 1])
  holdings: List<List<Slot>> = [[1, none, 2], [3], [], [], [99]]
  expect assign(edit table, 0, 4, holdings, room_size: 0) fails ReplaceRefusal {
    problem: :no_room(0),
    site: :old_value,
  }

  expect assign(edit table, 0, 4, holdings, room_size: 2) fails ReplaceRefusal {
    problem: :no_room(3),
    site: :held(1, 0),
  }

  expect table == table_of([1, 1, 2, 1, 1])

  expect assign(edit table, 0, 4, holdings, room_size: 3) == [0, 1, 3]
  expect table == table_of([0, 0, 1, 0, 2])
}

test "a refusal says which value has the problem, and the new value comes first" {
  (old_value, new_value, refusal) = each(
    (0, 1, ReplaceRefusal { problem: underflow(0, 0, 1), site: :old_value }),
    (9, 1, ReplaceRefusal { problem: :not_in_table(9), site: :old_value }),
    (1, 9, ReplaceRefusal { problem: :not_in_table(9), site: :new_value }),
    (0, -1, ReplaceRefusal { problem: :not_in_table(-1), site: :new_value }),
    (2, 2, ReplaceRefusal { problem: :not_in_table(2), site: :new_value }),
  )

  var table = table_of([0, 1]), actual: ReplaceRefusal? = none
  _ = assign(edit table, old_value, new_value) catch error { actual = error }
  expect actual == refusal
  expect table == table_of([0, 1])
}

test "an immortal old object stays as it was, and a new one can saturate" {
  immortal = header_of(0x0000_0007_8000_0001)
  var table = [immortal, Header(8), header_of(0x0000_0009_7fff_fffe)]
  expect assign(edit table, 0, 2, [[1]]) == []
  expect table == [immortal, Header(8), header_of(0x0000_0009_ffff_ffff)]
}

test "an immortal new object with a count of 0 is never changed or refused" {
  immortal = header_of(0x0000_0008_8000_0000)
  var table = [Header(7), immortal]
  expect assign(edit table, 0, 1, [[1]]) == [0]
  expect table == table_of([0]) + [immortal]
  expect assign(edit table, 1, 1, [[1]], room_size: 0) == []
  expect table == table_of([0]) + [immortal]
}

test "replacing an object with itself changes nothing, and needs no room" {
  count = each(1, 2, max_count - 1)
  var table = table_of([count, 1])
  expect assign(edit table, 0, 0, [[1]], room_size: 0) == []
  expect table == table_of([count, 1])
}

test "a new object that only the old one held is kept, and its slots aren't looked at" {
  var table = table_of([1, 1])
  held: List<Slot> = [1]
  expect assign_by(edit table, 0, 1, (object, _) => only_slots_of(0, object, held), room_size: 1)
    == [0]
  expect table == table_of([0, 1])
}

test "a new object that also loses a reference doesn't saturate" {
  var table = table_of([1, max_count - 1])
  expect assign(edit table, 0, 1, [[1]]) == [0]
  expect table == table_of([0, max_count - 1])
}

test "a refused replacement neither saturates nor revives its new object" {
  count = each(0, max_count - 1)
  var table = table_of([1, count])
  expect assign(edit table, 0, 1, [[none, 9]]) fails ReplaceRefusal {
    problem: :not_in_table(9),
    site: :held(0, 1),
  }

  expect table == table_of([1, count])
}

test "a new object at zero is revived, and what it holds gains nothing" {
  var table = table_of([0, 1])
  expect assign(edit table, none, 0, [[1]]) == []
  expect table == table_of([1, 1])
}

// This is the harm that the README warns of. Something else still holds object 1 at the end.
test "reviving a freed object releases its slots a second time" {
  var table = table_of([1, 2])
  holdings: List<List<Slot>> = [[1]]
  expect assign(edit table, 0, none, holdings) == [0]
  expect table == table_of([0, 1])
  expect assign(edit table, none, 0, holdings) == []
  expect table == table_of([1, 1])
  expect assign(edit table, 0, none, holdings) == [0, 1]
  expect table == table_of([0, 0])
}

test "the new reference doesn't make up for one that the object never had" {
  var table = table_of([0])
  expect assign(edit table, 0, 0) fails ReplaceRefusal {
    problem: underflow(0, 0, 1),
    site: :old_value,
  }

  expect table == table_of([0])

  table = table_of([1, 1])
  expect assign(edit table, 0, 1, [[1, 1]]) fails ReplaceRefusal {
    problem: underflow(1, 1, 2),
    site: :held(0, 1),
  }

  expect table == table_of([1, 1])
}

test "a replacement's refusal prints all of its facts" {
  (refusal, sentence) = each(
    (
      ReplaceRefusal { problem: underflow(0, 0, 1), site: :old_value },
      "refused at the old value: object 0 has a count of 0, and 1 was asked",
    ),
    (
      ReplaceRefusal { problem: :not_in_table(-1), site: :new_value },
      "refused at the new value: -1 isn't in the table",
    ),
    (
      ReplaceRefusal { problem: :no_room(3), site: :held(1, 0) },
      "refused at position 0 of object 1: there's no room for object 3",
    ),
  )

  expect "{refusal}" == sentence
}
