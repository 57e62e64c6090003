// The lemmas behind `release_sparing` and its undo, and the terms that only their proofs use.

part of refcount

// The slots that a release has visited when it comes to this turn.
spec fn visited_before(
  turn: Int,
  slots: [Slot],
  room: [Int],
  table: [Header],
  slots_of: SlotsOf,
) -> [Slot] {
  require 0 <= turn <= room.size + 1

  if turn == 0 { [] } else { slots + slots_held_by(room[..turn - 1], table, slots_of) }
}

// Whether a release of `slots` is right so far. The table is short of exactly the visited slots,
// and the list has the objects that those freed.
spec fn is_partway(
  table: [Header],
  before: [Header],
  slots: [Slot],
  visited: [Slot],
  list: [Int],
  spared: Slot,
  slots_of: SlotsOf,
) -> Bool {
  has_released(table, before, visited)
    and lists_the_freed(list, table, before, spared)
    and are_freed_in_turn(list, slots, before, slots_of)
}

// Whether a release of `slots` is right, and every listed object has had its turn.
spec fn is_finished(
  table: [Header],
  before: [Header],
  slots: [Slot],
  list: [Int],
  spared: Slot,
  slots_of: SlotsOf,
) -> Bool {
  is_partway(
    table,
    before,
    slots,
    slots + slots_held_by(list, before, slots_of),
    list,
    spared,
    slots_of,
  )
}

spec fn is_mortal_at(count: Int, object: Int, table: [Header]) -> Bool {
  0 <= object < table.size and not table[object].is_saturated() and table[object].count() == count
}

// Whether the table has gained a reference for each slot of the holders from `at` on. If all of the
// holders' slots are in the table, so are those that are left.
spec fn is_undone_from(
  at: Int,
  holders: [Int],
  table: [Header],
  before: [Header],
  slots_of: SlotsOf,
) -> Bool {
  require 0 <= at <= holders.size

  all = slots_held_by(holders, before, slots_of)
  left = slots_held_by(holders[..at], before, slots_of)
  table.size == before.size
    and (not are_in_table(all, table.size) or are_in_table(left, table.size))
    and every object in 0..table.size {
      gained = uses_of(object, all) - uses_of(object, left)
      gained >= 0 and has_changed_by(table[object], before[object], gained)
    }
}

// The next slot of this turn has the object. If that has no reference to give, the call asked too
// much. If it has just one, it can join the list, which a room as large as the table has space for.
proof fn covers_a_slot(
  object: Int,
  turn: Int,
  listed: Int,
  visited: [Slot],
  table: [Header],
  before: [Header],
  slots: [Slot],
  room: [Int],
  spared: Slot,
  slots_of: SlotsOf,
) {
  spec list = room[..listed]
  spec asked = slots + slots_held_by(room[..turn], before, slots_of)

  require 0 <= turn <= listed <= room.size
  require is_partway(table, before, slots, visited, list, spared, slots_of)
  require uses_of(object, visited) < uses_of(object, asked)

  claim if not (0 <= object < table.size) or is_mortal_at(0, object, table) {
    asks_too_much(slots, room, before, slots_of)
  }

  claim if is_mortal_at(1, object, table) {
    listed < table.size and are_freed_in_turn(list + [object], slots, before, slots_of)
  }

  if is_mortal_at(1, object, table) {
    list_is_short_of(object, room[..listed], table, before, spared)
    joins_in_turn(object, turn, room[..listed], slots, before, slots_of)
  } else if not (0 <= object < table.size) or is_mortal_at(0, object, table) {
    overdraws(turn, listed, slots, room, before, slots_of)
  }
}

// The objects that have had their turn show that a refused call asked too much.
proof fn overdraws(
  turn: Int,
  listed: Int,
  slots: [Slot],
  room: [Int],
  table: [Header],
  slots_of: SlotsOf,
) {
  require 0 <= turn <= listed <= room.size
  require are_freed_in_turn(room[..listed], slots, table, slots_of)
  require not has_references_for(slots + slots_held_by(room[..turn], table, slots_of), table)
  claim asks_too_much(slots, room, table, slots_of)
  decreases listed

  if listed > turn { overdraws(turn, listed - 1, slots, room, table, slots_of) }
}

// An object that lost its last reference during a turn can go at the end of the list.
proof fn joins_in_turn(
  object: Int,
  turn: Int,
  list: [Int],
  slots: [Slot],
  table: [Header],
  slots_of: SlotsOf,
) {
  require 0 <= turn <= list.size, are_freed_in_turn(list, slots, table, slots_of)
  require 0 <= object < table.size, not list.has(object), not table[object].is_saturated()
  require 0
    < table[object].count()
    <= uses_of(object, slots + slots_held_by(list[..turn], table, slots_of))
  claim are_freed_in_turn(list + [object], slots, table, slots_of)
  decreases list.size - turn

  if turn < list.size {
    joins_in_turn(object, turn + 1, list, slots, table, slots_of)
  }
}

// While an object still has a reference, the list is shorter than the table.
proof fn list_is_short_of(
  object: Int,
  list: [Int],
  table: [Header],
  before: [Header],
  spared: Slot,
) {
  require lists_the_freed(list, table, before, spared)
  require 0 <= object < table.size, table[object].count() > 0
  claim list.size < table.size

  pigeonhole_in_range(list + [object], each => each, 0, table.size)
}

// A release changes no tag, so its undo is lent the same slots.
proof fn same_tags_give_the_same_slots(
  objects: [Int],
  table: [Header],
  before: [Header],
  slots_of: SlotsOf,
) {
  require keeps_tags_and_immortals(table, before)
  claim slots_held_by(objects, table, slots_of) == slots_held_by(objects, before, slots_of)

  if objects.size > 0 {
    same_tags_give_the_same_slots(objects[..objects.size - 1], table, before, slots_of)
  }
}
