// Helpers that the tests of collections and of assignment share.

import refcount { Header, Problem, Slot, Underflow }

pub fn header_of(word: u64) -> Header { Header.from_word(word) else panic("not a header") }

// The objects have these counts, and the tags 7, 8, 9 and so on.
pub fn table_of(counts: [Int]) -> List<Header> {
  List.filled_by(counts.size, i => header_of((u64(7 + i) << 32) | u64(counts[i])))
}

pub fn underflow(object: Int, count: Int, requested: Int) -> Problem {
  :underflow(object, Underflow { count, requested })
}

pub fn only_slots_of(expected: Int, object: Int, slots: [Slot]) -> [Slot] {
  if object != expected { panic("looked at the slots of object {object}") }
  slots
}
