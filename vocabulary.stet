// The terms that the claims on collections and replacements are written in. None of this runs.
//
// Where a term takes two tables, `before` is the one that the call started with.

part of refcount

internal spec fn are_in_table(slots: [Slot], size: Int) -> Bool {
  every slot in slots {
    if slot is some(number) { 0 <= number < size }
  }
}

// How many of the slots have this object.
internal spec fn uses_of(object: Int, slots: [Slot]) -> Int {
  slots.count(slot => slot is some(number) and number == object)
}

// All the slots of these objects, in order, going by their tags in the table.
//
// A number that isn't in the table has no tag to ask with. It's skipped only so that this has a
// value for any list. That hides nothing, since `are_freed_in_turn` rules out such a number
// wherever a claim uses this.
internal spec fn slots_held_by(objects: [Int], table: [Header], slots_of: SlotsOf) -> [Slot] {
  last = objects.last() else return []
  earlier = slots_held_by(objects[..objects.size - 1], table, slots_of)
  if 0 <= last < table.size { earlier + slots_of(last, table[last].tag()) } else { earlier }
}

spec fn keeps_tags_and_immortals(table: [Header], before: [Header]) -> Bool {
  table.size == before.size and every object, header in before {
    table[object].tag() == header.tag() and (not header.is_saturated() or table[object] == header)
  }
}

// Whether a header is the one from before, with `change` more references, or fewer if that's
// negative. An immortal header stays as it was, and a mortal one saturates at the top.
spec fn has_changed_by(header: Header, before: Header, change: Int) -> Bool {
  if before.is_saturated() { return header == before }
  header.tag() == before.tag()
    and header.count() == min(before.count() + change, max_count)
    and header.is_saturated() == (header.count() == max_count)
}

// Whether the table is the one from before, with another reference for each of the slots.
spec fn has_retained(table: [Header], before: [Header], slots: [Slot]) -> Bool {
  table.size == before.size and every object in 0..table.size {
    has_changed_by(table[object], before[object], uses_of(object, slots))
  }
}

// Whether the table is the one from before, less a reference for each of the slots.
spec fn has_released(table: [Header], before: [Header], slots: [Slot]) -> Bool {
  table.size == before.size and are_in_table(slots, table.size) and every object in 0..table.size {
    has_changed_by(table[object], before[object], -uses_of(object, slots))
  }
}

// Whether the table is the one from before, less a reference for each of the released slots, and
// with one more for the new value.
spec fn has_replaced(table: [Header], before: [Header], released: [Slot], new_value: Slot) -> Bool {
  table.size == before.size
    and are_in_table(released, table.size)
    and every object in 0..table.size {
      gained = if new_value == object { 1 } else { 0 }
      has_changed_by(table[object], before[object], gained - uses_of(object, released))
    }
}

// Whether the list has each object that lost its last reference once, unless it's spared, and
// nothing else.
spec fn lists_the_freed(list: [Int], table: [Header], before: [Header], spared: Slot) -> Bool {
  table.size == before.size
    and list.all_distinct(object => object)
    and (every object in list { 0 <= object < table.size })
    and every object in 0..table.size {
      list.has(object)
        == (spared != object and before[object].count() > 0 and table[object].count() == 0)
    }
}

// Whether each object was mortal, and lost all of its references to the slots and to the objects
// before it.
internal spec fn are_freed_in_turn(
  list: [Int],
  slots: [Slot],
  table: [Header],
  slots_of: SlotsOf,
) -> Bool {
  last = list.last() else return true
  earlier = list[..list.size - 1]
  are_freed_in_turn(earlier, slots, table, slots_of)
    and 0 <= last < table.size
    and not earlier.has(last)
    and not table[last].is_saturated()
    and 0 < table[last].count() <= uses_of(last, slots + slots_held_by(earlier, table, slots_of))
}

// Whether the table has a reference for each of the slots.
internal spec fn has_references_for(slots: [Slot], table: [Header]) -> Bool {
  are_in_table(slots, table.size) and every object, header in table {
    header.is_saturated() or uses_of(object, slots) <= header.count()
  }
}

// Whether the slots, with those of some objects that they free, ask for a reference that the table
// doesn't have. Those objects are at the start of the room.
internal spec fn asks_too_much(
  slots: [Slot],
  room: [Int],
  table: [Header],
  slots_of: SlotsOf,
) -> Bool {
  any size in 0..=room.size {
    are_freed_in_turn(room[..size], slots, table, slots_of)
      and not has_references_for(slots + slots_held_by(room[..size], table, slots_of), table)
  }
}

// Whether a release of `slots` had reason to be refused with this problem.
spec fn has_cause(
  problem: Problem,
  slots: [Slot],
  room: [Int],
  table: [Header],
  slots_of: SlotsOf,
) -> Bool {
  if problem is :no_room(_) {
    room.size < table.size
  } else {
    asks_too_much(slots, room, table, slots_of)
  }
}
