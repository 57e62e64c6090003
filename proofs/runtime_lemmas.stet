// The lemmas behind runtime_laws.stet.

part of proved

// How many slots of these holders have the object.
spec fn uses_in_some(object: Int, holders: [Int], fields: [List<Slot>]) -> Int {
  range_list(0, fields.size)
    .sum(holder => if holders.has(holder) { uses_in(holder, object, fields) } else { 0 })
}

// Whether the slots are some of those at the end of the path, or of the roots if it's empty.
spec fn are_owned(
  slots: [Slot],
  path: [Int],
  roots: [Slot],
  table: [Header],
  fields: [List<Slot>],
) -> Bool {
  are_in_table(slots, table.size)
    and is_path(path, roots, table, fields)
    and every object in 0..table.size {
      uses_of(object, slots)
        <= if path.last() is some(holder) {
          uses_in(holder, object, fields)
        } else {
          uses_of(object, roots)
        }
    }
}

proof fn adds_a_holder(object: Int, holder: Int, holders: [Int], fields: [List<Slot>]) {
  require 0 <= holder < fields.size, not holders.has(holder)
  claim uses_in_some(object, holders + [holder], fields)
    == uses_in_some(object, holders, fields) + uses_in(holder, object, fields)
}

proof fn is_among_the_live(object: Int, holders: [Int], table: [Header], fields: [List<Slot>]) {
  require every holder in holders { is_live(holder, table) }
  claim uses_in_some(object, holders, fields) <= uses_in_the_live(object, table, fields)
}

// What a release visits in the objects that it frees is what they really hold.
proof fn visits_the_real_slots(
  list: [Int],
  slots: [Slot],
  table: [Header],
  fields: [List<Slot>],
  slots_of: SlotsOf,
) {
  require gives(slots_of, table, fields), are_freed_in_turn(list, slots, table, slots_of)
  claim every holder in list { is_live(holder, table) and not table[holder].is_saturated() }
  claim every object in 0..table.size {
    uses_of(object, slots_held_by(list, table, slots_of)) == uses_in_some(object, list, fields)
  }

  if list.last() is some(last) {
    earlier = list[..list.size - 1]
    visits_the_real_slots(earlier, slots, table, fields, slots_of)
    prove every object in 0..table.size {
      uses_in_some(object, list, fields)
        == uses_in_some(object, earlier, fields) + uses_in(last, object, fields)
    } by {
      adds_a_holder(object, last, earlier, fields)
    }
  }
}

// The first object on the path to be freed would still be held by a root, or by the one before it.
proof fn spares_the_path(
  list: [Int],
  slots: [Slot],
  path: [Int],
  roots: [Slot],
  table: [Header],
  fields: [List<Slot>],
  slots_of: SlotsOf,
) {
  require counts_are_right(table, roots, fields), gives(slots_of, table, fields)
  require are_owned(slots, path, roots, table, fields),
    are_freed_in_turn(list, slots, table, slots_of)
  claim every object in path { not list.has(object) }

  if list.last() is some(last) and path.last() is some(holder) {
    earlier = list[..list.size - 1]
    spares_the_path(earlier, slots, path, roots, table, fields, slots_of)
    visits_the_real_slots(earlier, slots, table, fields, slots_of)
    if path.find(last) is some(at) {
      adds_a_holder(last, holder, earlier, fields)
      is_among_the_live(last, earlier + [holder], table, fields)
      if at > 0 {
        adds_a_holder(last, path[at - 1], earlier + [holder], fields)
        is_among_the_live(last, earlier + [holder] + [path[at - 1]], table, fields)
      }
    }
  }
}

proof fn stays_in_table(
  list: [Int],
  roots: [Slot],
  table: [Header],
  fields: [List<Slot>],
  slots_of: SlotsOf,
) {
  require counts_are_right(table, roots, fields), gives(slots_of, table, fields)
  require every holder in list { is_live(holder, table) }
  claim are_in_table(slots_held_by(list, table, slots_of), table.size)

  if list.size > 0 {
    stays_in_table(list[..list.size - 1], roots, table, fields, slots_of)
  }
}

// Neither the slots' owner nor a root is freed, so no reference is released twice.
proof fn has_enough(
  list: [Int],
  slots: [Slot],
  path: [Int],
  roots: [Slot],
  table: [Header],
  fields: [List<Slot>],
  slots_of: SlotsOf,
) {
  require counts_are_right(table, roots, fields), gives(slots_of, table, fields)
  require are_owned(slots, path, roots, table, fields),
    are_freed_in_turn(list, slots, table, slots_of)
  claim has_references_for(slots + slots_held_by(list, table, slots_of), table)

  spares_the_path(list, slots, path, roots, table, fields, slots_of)
  visits_the_real_slots(list, slots, table, fields, slots_of)
  stays_in_table(list, roots, table, fields, slots_of)
  prove every object in 0..table.size {
    uses_of(object, slots) + uses_in_some(object, list, fields)
      <= uses_of(object, roots) + uses_in_the_live(object, table, fields)
  } by {
    is_among_the_live(object, list, table, fields)
    if path.last() is some(holder) {
      adds_a_holder(object, holder, list, fields)
      is_among_the_live(object, list + [holder], table, fields)
    }
  }
}

proof fn never_asks_too_much(
  slots: [Slot],
  room: [Int],
  path: [Int],
  roots: [Slot],
  table: [Header],
  fields: [List<Slot>],
  slots_of: SlotsOf,
) {
  require counts_are_right(table, roots, fields), gives(slots_of, table, fields)
  require are_owned(slots, path, roots, table, fields)
  claim not asks_too_much(slots, room, table, slots_of)

  prove every size in 0..=room.size {
    if are_freed_in_turn(room[..size], slots, table, slots_of) {
      has_references_for(slots + slots_held_by(room[..size], table, slots_of), table)
    }
  } by {
    has_enough(room[..size], slots, path, roots, table, fields, slots_of)
  }
}

// A freed object's slots stop counting.
proof fn loses_the_freed(list: [Int], table: [Header], before: [Header], fields: [List<Slot>]) {
  require every holder in list { is_live(holder, before) }
  require every holder in 0..fields.size {
    is_live(holder, table) == (is_live(holder, before) and not list.has(holder))
  }

  claim every object in 0..table.size {
    uses_in_the_live(object, table, fields)
      == uses_in_the_live(object, before, fields) - uses_in_some(object, list, fields)
  }
}

proof fn follows_a_write(holder: Int, table: [Header], fields: [List<Slot>], before: [List<Slot>]) {
  require is_live(holder, table), fields.size == table.size, before.size == table.size
  require every other in 0..table.size { other == holder or fields[other] == before[other] }
  claim every object in 0..table.size {
    uses_in_the_live(object, table, fields) - uses_in(holder, object, fields)
      == uses_in_the_live(object, table, before) - uses_in(holder, object, before)
  }

  others = range_list(0, table.size).filter(other => other != holder and is_live(other, table))
  prove every other in 0..table.size {
    others.has(other) == (other != holder and is_live(other, table))
  }

  prove every object in 0..table.size {
    uses_in_the_live(object, table, fields) - uses_in(holder, object, fields)
      == uses_in_the_live(object, table, before) - uses_in(holder, object, before)
  } by {
    adds_a_holder(object, holder, others, fields)
    adds_a_holder(object, holder, others, before)
    prove uses_in_the_live(object, table, fields) == uses_in_some(object, others + [holder], fields)
    prove uses_in_the_live(object, table, before) == uses_in_some(object, others + [holder], before)
    prove uses_in_some(object, others, fields) == uses_in_some(object, others, before)
  }
}
