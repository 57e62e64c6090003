// Helpers that the other files of tests share.

import refcount {
  Header, Problem, Refusal, ReplaceRefusal, Slot, SlotsOf, Underflow, release_collection,
  replace_slot,
}

pub fn header_of(word: u64) -> Header { Header.from_word(word) else panic("not a header") }

// The objects have these counts, and the tags 7, 8, 9 and so on.
pub fn table_of(counts: [Int]) -> List<Header> {
  List.filled_by(counts.size, i => header_of((u64(7 + i) << 32) | u64(counts[i])))
}

pub fn underflow(object: Int, count: Int, requested: Int) -> Problem {
  :underflow(object, Underflow { count, requested })
}

pub fn only_slots_of(expected: Int, object: Int, slots: [Slot]) -> [Slot] {
  if object != expected { panic("looked at the slots of object {object}") }
  slots
}

// Releases a collection, and returns the objects to free. Unless `room_size` is given, there's room
// for the whole table.
pub fn release_by(
  edit table: [Header],
  slots: [Slot],
  slots_of: SlotsOf,
  room_size: Int? = none,
) -> List<Int> fails Refusal {
  listed_by(room_size else table.size, (edit room) => {
    release_collection(edit table, slots, slots_of, edit room)
  })
}

// Like `release_by`, for a replacement.
pub fn assign_by(
  edit table: [Header],
  old_value: Slot,
  new_value: Slot,
  slots_of: SlotsOf,
  room_size: Int? = none,
) -> List<Int> fails ReplaceRefusal {
  listed_by(room_size else table.size, (edit room) => {
    replace_slot(edit table, old_value, new_value, slots_of, edit room)
  })
}

// Gives a call a new room, and returns what it lists there.
fn listed_by<E>(room_size: Int, call: fn(edit [Int]) -> Int fails E) -> List<Int> fails E {
  var room = List.filled(room_size, -1)
  listed = call(edit room)
  copy room[..listed]
}

// These two take each object's slots from `holdings`. An object past its end holds nothing.
pub fn release(
  edit table: [Header],
  slots: [Slot],
  holdings: [List<Slot>] = [],
  room_size: Int? = none,
) -> List<Int> fails Refusal {
  release_by(edit table, slots, (object, _) => holdings.get(object) else [], room_size)
}

pub fn assign(
  edit table: [Header],
  old_value: Slot,
  new_value: Slot,
  holdings: [List<Slot>] = [],
  room_size: Int? = none,
) -> List<Int> fails ReplaceRefusal {
  assign_by(
    edit table,
    old_value,
    new_value,
    (object, _) => holdings.get(object) else [],
    room_size,
  )
}
