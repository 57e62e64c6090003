// Helpers that the tests of collections, of assignment and of cycles share.

import refcount {
  Header, Problem, Refusal, ReplaceRefusal, Slot, Underflow, release_collection, replace_slot,
}

pub fn header_of(word: u64) -> Header { Header.from_word(word) else panic("not a header") }

// The objects have these counts, and the tags 7, 8, 9 and so on.
pub fn table_of(counts: [Int]) -> List<Header> {
  List.filled_by(counts.size, i => header_of((u64(7 + i) << 32) | u64(counts[i])))
}

pub fn underflow(object: Int, count: Int, requested: Int) -> Problem {
  :underflow(object, Underflow { count, requested })
}

pub fn only_slots_of(expected: Int, object: Int, slots: [Slot]) -> [Slot] {
  if object != expected { panic("looked at the slots of object {object}") }
  slots
}

// Returns the objects to free. An object past the end of `holdings` holds nothing, and unless
// `room_size` is given, there's room for the whole table.
pub fn release(
  edit table: [Header],
  slots: [Slot],
  holdings: [List<Slot>] = [],
  room_size: Int? = none,
) -> List<Int> fails Refusal {
  var room = List.filled(room_size else table.size, -1)
  listed =
    release_collection(edit table, slots, (object, _) => holdings.get(object) else [], edit room)
  copy room[..listed]
}

// Like `release`, for a replacement.
pub fn assign(
  edit table: [Header],
  old_value: Slot,
  new_value: Slot,
  holdings: [List<Slot>] = [],
  room_size: Int? = none,
) -> List<Int> fails ReplaceRefusal {
  var room = List.filled(room_size else table.size, -1)
  listed = replace_slot(
    edit table,
    old_value,
    new_value,
    (object, _) => holdings.get(object) else [],
    edit room,
  )
  copy room[..listed]
}
