// The lemmas behind runtime_laws.stet. The laws cite the last four.

part of proved

// How many slots of these holders have the object.
spec fn uses_in_some(object: Int, holders: [Int], holdings: [List<Slot>]) -> Int {
  range_list(0, holdings.size)
    .sum(holder => if holders.has(holder) { uses_in(holder, object, holdings) } else { 0 })
}

// Whether the slots are some of those at the end of the path, or of the roots if it's empty.
spec fn are_owned(
  slots: [Slot],
  path: [Int],
  roots: [Slot],
  table: [Header],
  holdings: [List<Slot>],
) -> Bool {
  are_in_table(slots, table.size)
    and is_path(path, roots, table, holdings)
    and every object in 0..table.size {
      uses_of(object, slots)
        <= if path.last() is some(holder) {
          uses_in(holder, object, holdings)
        } else {
          uses_of(object, roots)
        }
    }
}

proof fn adds_a_holder(object: Int, holder: Int, holders: [Int], holdings: [List<Slot>]) {
  require 0 <= holder < holdings.size, not holders.has(holder)
  claim uses_in_some(object, holders + [holder], holdings)
    == uses_in_some(object, holders, holdings) + uses_in(holder, object, holdings)
}

proof fn is_among_the_live(object: Int, holders: [Int], table: [Header], holdings: [List<Slot>]) {
  require every holder in holders { is_live(holder, table) }
  claim uses_in_some(object, holders, holdings) <= uses_in_the_live(object, table, holdings)
}

// What a release visits in the objects that it frees is what they really hold.
proof fn visits_the_real_slots(
  list: [Int],
  slots: [Slot],
  table: [Header],
  holdings: [List<Slot>],
  slots_of: SlotsOf,
) {
  require lends_the_real_slots(slots_of, table, holdings),
    are_freed_in_turn(list, slots, table, slots_of)
  claim every holder in list { is_live(holder, table) and not table[holder].is_saturated() }
  claim every object in 0..table.size {
    uses_of(object, slots_held_by(list, table, slots_of)) == uses_in_some(object, list, holdings)
  }

  if list.last() is some(last) {
    earlier = list[..list.size - 1]
    visits_the_real_slots(earlier, slots, table, holdings, slots_of)
    prove every object in 0..table.size {
      uses_in_some(object, list, holdings)
        == uses_in_some(object, earlier, holdings) + uses_in(last, object, holdings)
    } by {
      adds_a_holder(object, last, earlier, holdings)
    }
  }
}

// The first object on the path to be freed would still be held by a root, or by the one before it.
proof fn spares_the_path(
  list: [Int],
  slots: [Slot],
  path: [Int],
  roots: [Slot],
  table: [Header],
  holdings: [List<Slot>],
  slots_of: SlotsOf,
) {
  require counts_are_right(table, roots, holdings), lends_the_real_slots(slots_of, table, holdings)
  require are_owned(slots, path, roots, table, holdings),
    are_freed_in_turn(list, slots, table, slots_of)
  claim every object in path { not list.has(object) }

  if list.last() is some(last) and path.last() is some(holder) {
    earlier = list[..list.size - 1]
    spares_the_path(earlier, slots, path, roots, table, holdings, slots_of)
    visits_the_real_slots(earlier, slots, table, holdings, slots_of)
    if path.find(last) is some(at) {
      adds_a_holder(last, holder, earlier, holdings)
      is_among_the_live(last, earlier + [holder], table, holdings)
      if at > 0 {
        adds_a_holder(last, path[at - 1], earlier + [holder], holdings)
        is_among_the_live(last, earlier + [holder] + [path[at - 1]], table, holdings)
      }
    }
  }
}

proof fn stays_in_table(
  list: [Int],
  roots: [Slot],
  table: [Header],
  holdings: [List<Slot>],
  slots_of: SlotsOf,
) {
  require counts_are_right(table, roots, holdings), lends_the_real_slots(slots_of, table, holdings)
  require every holder in list { is_live(holder, table) }
  claim are_in_table(slots_held_by(list, table, slots_of), table.size)

  if list.size > 0 {
    stays_in_table(list[..list.size - 1], roots, table, holdings, slots_of)
  }
}

// Neither the slots' owner nor a root is freed, so no reference is released twice.
proof fn has_enough(
  list: [Int],
  slots: [Slot],
  path: [Int],
  roots: [Slot],
  table: [Header],
  holdings: [List<Slot>],
  slots_of: SlotsOf,
) {
  require counts_are_right(table, roots, holdings), lends_the_real_slots(slots_of, table, holdings)
  require are_owned(slots, path, roots, table, holdings),
    are_freed_in_turn(list, slots, table, slots_of)
  claim has_references_for(slots + slots_held_by(list, table, slots_of), table)

  spares_the_path(list, slots, path, roots, table, holdings, slots_of)
  visits_the_real_slots(list, slots, table, holdings, slots_of)
  stays_in_table(list, roots, table, holdings, slots_of)
  prove every object in 0..table.size {
    uses_of(object, slots) + uses_in_some(object, list, holdings)
      <= uses_of(object, roots) + uses_in_the_live(object, table, holdings)
  } by {
    is_among_the_live(object, list, table, holdings)
    if path.last() is some(holder) {
      adds_a_holder(object, holder, list, holdings)
      is_among_the_live(object, list + [holder], table, holdings)
    }
  }
}

proof fn never_asks_too_much(
  slots: [Slot],
  room: [Int],
  path: [Int],
  roots: [Slot],
  table: [Header],
  holdings: [List<Slot>],
  slots_of: SlotsOf,
) {
  require counts_are_right(table, roots, holdings), lends_the_real_slots(slots_of, table, holdings)
  require are_owned(slots, path, roots, table, holdings)
  claim not asks_too_much(slots, room, table, slots_of)

  prove every size in 0..=room.size {
    if are_freed_in_turn(room[..size], slots, table, slots_of) {
      has_references_for(slots + slots_held_by(room[..size], table, slots_of), table)
    }
  } by {
    has_enough(room[..size], slots, path, roots, table, holdings, slots_of)
  }
}

// A freed object's slots stop counting.
proof fn loses_the_freed(list: [Int], table: [Header], before: [Header], holdings: [List<Slot>]) {
  require every holder in list { is_live(holder, before) }
  require every holder in 0..holdings.size {
    is_live(holder, table) == (is_live(holder, before) and not list.has(holder))
  }

  claim every object in 0..table.size {
    uses_in_the_live(object, table, holdings)
      == uses_in_the_live(object, before, holdings) - uses_in_some(object, list, holdings)
  }
}

// Releasing some of the roots never asks too much.
proof fn may_release_roots(
  slots: [Slot],
  roots: [Slot],
  table: [Header],
  holdings: [List<Slot>],
  slots_of: SlotsOf,
) {
  require counts_are_right(table, roots, holdings), lends_the_real_slots(slots_of, table, holdings)
  require are_owned(slots, [], roots, table, holdings)
  claim every room: List<Int> { not asks_too_much(slots, room, table, slots_of) } by {
    never_asks_too_much(slots, room, [], roots, table, holdings, slots_of)
  }
}

// Nor does releasing some slots of an object that a root reaches, and it never frees that object.
proof fn may_release_slots(
  slots: [Slot],
  holder: Int,
  path: [Int],
  roots: [Slot],
  table: [Header],
  holdings: [List<Slot>],
  slots_of: SlotsOf,
) {
  require counts_are_right(table, roots, holdings), lends_the_real_slots(slots_of, table, holdings)
  require path.last() == holder, are_owned(slots, path, roots, table, holdings)
  claim every room: List<Int> { not asks_too_much(slots, room, table, slots_of) } by {
    never_asks_too_much(slots, room, path, roots, table, holdings, slots_of)
  }

  claim every list: List<Int> {
    if are_freed_in_turn(list, slots, table, slots_of) { not list.has(holder) }
  } by {
    spares_the_path(list, slots, path, roots, table, holdings, slots_of)
  }
}

// The slots that stop counting are just the ones that the release visited in what it freed.
proof fn accounts_for(
  list: [Int],
  slots: [Slot],
  table: [Header],
  before: [Header],
  holdings: [List<Slot>],
  slots_of: SlotsOf,
) {
  require lends_the_real_slots(slots_of, before, holdings), table.size == before.size
  require are_freed_in_turn(list, slots, before, slots_of)
  require every holder in 0..holdings.size {
    is_live(holder, table) == (is_live(holder, before) and not list.has(holder))
  }

  claim every object in 0..table.size {
    uses_in_the_live(object, table, holdings)
      == uses_in_the_live(object, before, holdings)
        - uses_of(object, slots_held_by(list, before, slots_of))
  }

  visits_the_real_slots(list, slots, before, holdings, slots_of)
  loses_the_freed(list, table, before, holdings)
}

proof fn follows_a_write(
  holder: Int,
  table: [Header],
  holdings: [List<Slot>],
  before: [List<Slot>],
) {
  require is_live(holder, table), holdings.size == table.size, before.size == table.size
  require every other in 0..table.size { other == holder or holdings[other] == before[other] }
  claim every object in 0..table.size {
    uses_in_the_live(object, table, holdings) - uses_in(holder, object, holdings)
      == uses_in_the_live(object, table, before) - uses_in(holder, object, before)
  }

  others = range_list(0, table.size).filter(other => other != holder and is_live(other, table))
  prove every other in 0..table.size {
    others.has(other) == (other != holder and is_live(other, table))
  }

  prove every object in 0..table.size {
    uses_in_the_live(object, table, holdings) - uses_in(holder, object, holdings)
      == uses_in_the_live(object, table, before) - uses_in(holder, object, before)
  } by {
    adds_a_holder(object, holder, others, holdings)
    adds_a_holder(object, holder, others, before)
    prove uses_in_the_live(object, table, holdings)
      == uses_in_some(object, others + [holder], holdings)
    prove uses_in_the_live(object, table, before) == uses_in_some(object, others + [holder], before)
    prove uses_in_some(object, others, holdings) == uses_in_some(object, others, before)
  }
}
