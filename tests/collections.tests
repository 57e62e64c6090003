import refcount { Header, Refusal, retain_collection }

fn header_of(word: u64) -> Header { Header.from_word(word) else panic("not a header") }

// The objects have these counts, and the tags 7, 8, 9 and so on.
fn table_of(counts: [Int]) -> List<Header> {
  List.filled_by(counts.size, i => header_of((u64(7 + i) << 32) | u64(counts[i])))
}

test "a retain adds a reference for each slot that isn't empty" {
  var table = table_of([1, 2, 1])
  retain_collection(edit table, [1, none, 0, 1])
  expect table == table_of([2, 4, 1])
}

test "a retain saturates a count, unless a later slot is refused" {
  var table = table_of([2_147_483_645, 1])
  expect retain_collection(edit table, [0, 0, 0, 2]) fails Refusal {
    problem: :not_in_table(2),
    position: 3,
    holder: none,
  }

  expect table == table_of([2_147_483_645, 1]) and not table[0].is_saturated()

  retain_collection(edit table, [0, 0, 0])
  expect table == [header_of(0x0000_0007_ffff_ffff), Header(8)]
}

test "a retain is refused at the first number that isn't in the table" {
  number = each(-1, 2, 0x1_0000_0000, Int.min_value(), Int.max_value())
  var table = table_of([1, 1])
  expect retain_collection(edit table, [1, none, number, 5]) fails Refusal {
    problem: :not_in_table(number),
    position: 2,
    holder: none,
  }

  expect table == table_of([1, 1])
}

test "an empty table accepts a collection with no objects" {
  var table = table_of([])
  expect retain_collection(edit table, []) succeeds
  expect retain_collection(edit table, [none, none]) succeeds
}

test "a retain revives an object at zero" {
  var table = table_of([0])
  retain_collection(edit table, [0])
  expect table == table_of([1])
}

expect "{Refusal { problem: :not_in_table(9), position: 1, holder: none }}"
  == "refused at position 1 of the collection: 9 isn't in the table"
