import refcount { Header, Refusal, Slot, release_collection, retain_collection }
import ./helpers { header_of, only_slots_of, release, release_by, table_of, underflow }

test "a retain adds a reference for each slot that isn't empty" {
  var table = table_of([1, 2, 1])
  retain_collection(edit table, [1, none, 0, 1])
  expect table == table_of([2, 4, 1])
}

test "a retain saturates a count, unless a later slot is refused" {
  var table = table_of([2_147_483_645, 1])
  expect retain_collection(edit table, [0, 0, 0, 2]) fails Refusal {
    problem: :not_in_table(2),
    position: 3,
    holder: none,
  }

  expect table == table_of([2_147_483_645, 1]) and not table[0].is_saturated()

  retain_collection(edit table, [0, 0, 0])
  expect table == [header_of(0x0000_0007_ffff_ffff), Header(8)]
}

test "a retain is refused at the first number that isn't in the table" {
  number = each(-1, 2, 0x1_0000_0000, Int.min_value(), Int.max_value())
  var table = table_of([1, 1])
  expect retain_collection(edit table, [1, none, number, 5]) fails Refusal {
    problem: :not_in_table(number),
    position: 2,
    holder: none,
  }

  expect table == table_of([1, 1])
}

test "an empty table accepts a collection with no objects" {
  var table = table_of([])
  expect retain_collection(edit table, []) succeeds
  expect retain_collection(edit table, [none, none]) succeeds
}

test "a release lists objects in the order that they lose their last reference" {
  var table = table_of([2, 4, 1])
  expect release(edit table, [1, none, 0, 1]) == []
  expect table == table_of([1, 2, 1])
  expect release(edit table, [1, 2, 0, 1]) == [2, 0, 1]
  expect table == table_of([0, 0, 0])
}

test "a release is refused at its first problem, and removes nothing" {
  var table = table_of([1, 2, 1])
  expect release(edit table, [0, 1, 2, 2, 9]) fails Refusal {
    problem: underflow(2, 1, 2),
    position: 3,
    holder: none,
  }

  expect table == table_of([1, 2, 1])

  number = each(9, 3, -1, 0x1_0000_0000, Int.min_value(), Int.max_value())
  expect release(edit table, [0, number, 2, 2]) fails Refusal {
    problem: :not_in_table(number),
    position: 1,
    holder: none,
  }

  expect table == table_of([1, 2, 1])
}

test "a slot's problem comes before a later one's, even with no room at all" {
  var table = table_of([1, 0])
  expect release(edit table, [0, 9], room_size: 0) fails Refusal {
    problem: :no_room(0),
    position: 0,
    holder: none,
  }

  expect table == table_of([1, 0])

  expect release(edit table, [1, 0], room_size: 0) fails Refusal {
    problem: underflow(1, 0, 1),
    position: 0,
    holder: none,
  }

  expect table == table_of([1, 0])
}

test "an underflow counts what the collection and its freed objects asked together" {
  var table = table_of([1, 3])
  expect release(edit table, [1, 0], [[1, 1, 1]]) fails Refusal {
    problem: underflow(1, 3, 4),
    position: 2,
    holder: 0,
  }

  expect table == table_of([1, 3])
}

test "a nested release needs room for each object that it frees" {
  var table = table_of([1, 1, 1, 2, 2])
  holdings: List<List<Slot>> = [[2, none, 3], [3, 4], [], [], [99]]
  expect release(edit table, [0, 1], holdings, room_size: 3) fails Refusal {
    problem: :no_room(3),
    position: 0,
    holder: 1,
  }

  expect table == table_of([1, 1, 1, 2, 2])

  expect release(edit table, [0, 1], holdings, room_size: 4) == [0, 1, 2, 3]
  expect table == table_of([0, 0, 0, 0, 1])
}

test "an object that a collection saturated is never released" {
  var table = table_of([2_147_483_645, 1])
  retain_collection(edit table, [0, 0, 0])
  expect release(edit table, [0, 0], [[1]]) == []
  expect table == [header_of(0x0000_0007_ffff_ffff), Header(8)]
}

test "an immortal object with a count of 1 is neither freed nor given a reference back" {
  start = [header_of(0x0000_0007_8000_0001), Header(8)]
  var table = copy start
  expect release(edit table, [0, 0], [[1]]) == []
  expect table == start
  expect release(edit table, [0, 1, 1], [[1]]) fails Refusal {
    problem: underflow(1, 1, 2),
    position: 2,
    holder: none,
  }

  expect table == start
}

test "undoing a release doesn't saturate a count that was just below the top" {
  var table = table_of([2_147_483_646])
  expect release(edit table, [0, 0, 1]) fails Refusal {
    problem: :not_in_table(1),
    position: 2,
    holder: none,
  }

  expect table == table_of([2_147_483_646])
}

test "a refusal several objects deep gives back what each of them released" {
  immortal = header_of(0x0000_000b_8000_0001)
  start = table_of([1, 1, 1, 2_147_483_646]) + [immortal]
  var table = copy start
  expect release(edit table, [0], [[3, 1, 4], [4, 3, 2], [3, none, 9]]) fails Refusal {
    problem: :not_in_table(9),
    position: 2,
    holder: 2,
  }

  expect table == start and not table[3].is_saturated()

  expect release(edit table, [0], [[3, 1, 4], [4, 3, 2], [3, none]]) == [0, 1, 2]
  expect table == table_of([0, 0, 0, 2_147_483_643]) + [immortal]
}

test "the table and the room can be slices of longer lists" {
  var headers = table_of([1, 1, 1, 1]), places: List<Int> = [-1, -1, -1, -1]
  expect release_collection(
    edit headers[1..3],
    [1, 2],
    (_, _) => [],
    edit places[1..3],
  ) fails Refusal { problem: :not_in_table(2), position: 1, holder: none }

  expect release_collection(edit headers[1..3], [1, 0], (_, _) => [], edit places[1..3]) == 2
  expect headers == table_of([1, 0, 0, 1]) and places == [-1, 1, 0, -1]
}

test "the slots of an object that stays are never looked at" {
  var table = [
    Header(7),
    header_of(0x0000_0008_0000_0003),
    header_of(0x0000_0009_8000_0001),
    Header(10),
  ]

  // Object 3 is listed, but the call is refused before its turn.
  faulty: List<Slot> = [1, 2, 3, 4]
  expect release_by(edit table, [0, 1, 2], (object, _) => only_slots_of(0, object, faulty)) fails

  sound: List<Slot> = [1, 2]
  expect release_by(edit table, [0, 1, 2], (object, _) => only_slots_of(0, object, sound)) == [0]
}

test "an empty table and no room are enough to release no objects" {
  var table = table_of([])
  expect release(edit table, []) == []
  expect release(edit table, [none, none]) == []
}

test "a retain revives an object at zero, which is then freed once more" {
  var table = table_of([0])
  retain_collection(edit table, [0])
  expect table == table_of([1])
  expect release(edit table, [0]) == [0]
  expect release(edit table, [0]) fails Refusal {
    problem: underflow(0, 0, 1),
    position: 0,
    holder: none,
  }

  expect table == table_of([0])
}

test "a refusal prints all of its facts" {
  (refusal, sentence) = each(
    (
      Refusal { problem: :not_in_table(9), position: 1, holder: none },
      "refused at position 1 of the collection: 9 isn't in the table",
    ),
    (
      Refusal { problem: underflow(4, 1, 2), position: 3, holder: 5 },
      "refused at position 3 of object 5: object 4 has a count of 1, and 2 were asked",
    ),
    (
      Refusal { problem: underflow(4, 0, 1), position: 3, holder: 0 },
      "refused at position 3 of object 0: object 4 has a count of 0, and 1 was asked",
    ),
    (
      Refusal { problem: :no_room(3), position: 0, holder: 1 },
      "refused at position 0 of object 1: there's no room for object 3",
    ),
  )

  expect "{refusal}" == sentence
}
