// Laws about a runtime that follows the README. Each starts from any heap whose counts are right,
// and says that the step isn't refused and leaves them right, so they hold over any run of them.
//
// `holdings` has each object's slots. `roots` has the references from outside the heap, which are
// the runtime's variables and the objects that it has retained. A law's promise is its `proved
// require` and `claim` lines. Its body takes the step, and a reader can skip the `proof` lines.

part of proved

// Retaining a live object makes it a root, so its slots may then be written. That's the first step
// in breaking a cycle.
pub fn retains(edit table: [Header], roots: [Slot], holdings: [List<Slot>], object: Int) {
  proved require counts_are_right(table, roots, holdings), is_live(object, table)
  claim counts_are_right(table, roots + [object], holdings)
  claim is_reached(object, [object], roots + [object], table, holdings)
  claim never panics

  table[object].retain()
}

// Any roots can be dropped. That's the last step in breaking a cycle.
pub fn drops(
  edit table: [Header],
  roots: [Slot],
  dropped: [Slot],
  holdings: [List<Slot>],
  slots_of: SlotsOf,
  edit room: [Int],
) {
  proved require is_ready(table, roots + dropped, holdings, slots_of, room)
  claim succeeds and counts_are_right(table, roots, holdings)

  proof may_release_roots(dropped, roots + dropped, table, holdings, slots_of)
  listed = release_collection(edit table, dropped, slots_of, edit room)
  proof accounts_for(room[..listed], dropped, table, old table, holdings, slots_of)
}

// Any variable can be given none or a live object.
pub fn assigns_a_variable(
  edit table: [Header],
  edit roots: [Slot],
  holdings: [List<Slot>],
  variable: Int,
  value: Slot,
  slots_of: SlotsOf,
  edit room: [Int],
) {
  proved require is_ready(table, roots, holdings, slots_of, room)
  proved require 0 <= variable < roots.size, is_none_or_live(value, table)
  claim succeeds and counts_are_right(table, roots, holdings)
  claim roots == (old roots).with_item_at(variable, value)

  old_value = roots[variable]
  proof may_release_roots([old_value], roots, table, holdings, slots_of)
  listed = replace_slot(edit table, old_value, value, slots_of, edit room)
  proof accounts_for(room[..listed], [old_value], table, old table, holdings, slots_of)
  roots[variable] = value
}

// So can any slot of an object that a root reaches.
pub fn assigns_a_slot(
  edit table: [Header],
  roots: [Slot],
  edit holdings: [List<Slot>],
  holder: Int,
  path: [Int],
  position: Int,
  value: Slot,
  slots_of: SlotsOf,
  edit room: [Int],
) {
  proved require is_ready(table, roots, holdings, slots_of, room)
  proved require is_reached(holder, path, roots, table, holdings)
  proved require 0 <= position < holdings[holder].size, is_none_or_live(value, table)
  claim succeeds and counts_are_right(table, roots, holdings)
  claim holdings[holder][position] == value

  old_value = holdings[holder][position]
  proof may_release_slots([old_value], holder, path, roots, table, holdings, slots_of)
  listed = replace_slot(edit table, old_value, value, slots_of, edit room)
  proof accounts_for(room[..listed], [old_value], table, old table, holdings, slots_of)
  holdings[holder][position] = value
  proof follows_a_write(holder, table, holdings, old holdings)
}

// Any object that a root reaches can be cleared.
pub fn clears(
  edit table: [Header],
  roots: [Slot],
  edit holdings: [List<Slot>],
  holder: Int,
  path: [Int],
  slots_of: SlotsOf,
  edit room: [Int],
) {
  proved require is_ready(table, roots, holdings, slots_of, room)
  proved require is_reached(holder, path, roots, table, holdings)
  claim succeeds and counts_are_right(table, roots, holdings)
  claim every slot in holdings[holder] { slot is none }

  proof may_release_slots(holdings[holder], holder, path, roots, table, holdings, slots_of)
  listed = release_collection(edit table, holdings[holder], slots_of, edit room)
  proof accounts_for(room[..listed], holdings[holder], table, old table, holdings, slots_of)
  holdings[holder].fill(none)
  proof follows_a_write(holder, table, holdings, old holdings)
}

// What a runtime has to bring to a release or a replacement.
spec fn is_ready(
  table: [Header],
  roots: [Slot],
  holdings: [List<Slot>],
  slots_of: SlotsOf,
  room: [Int],
) -> Bool {
  counts_are_right(table, roots, holdings)
    and lends_the_real_slots(slots_of, table, holdings)
    and room.size >= table.size
}

spec fn is_live(object: Int, table: [Header]) -> Bool {
  0 <= object < table.size and (table[object].is_saturated() or table[object].count() > 0)
}

spec fn is_none_or_live(value: Slot, table: [Header]) -> Bool {
  if value is some(object) { is_live(object, table) } else { true }
}

// Whether each mortal object's count is the number of roots and of live objects' slots that have
// it.
spec fn counts_are_right(table: [Header], roots: [Slot], holdings: [List<Slot>]) -> Bool {
  holdings.size == table.size
    and are_in_table(roots, table.size)
    and (every holder, slots in holdings {
      if is_live(holder, table) { are_in_table(slots, table.size) }
    })
    and every object, header in table {
      header.is_saturated()
        or header.count() == uses_of(object, roots) + uses_in_the_live(object, table, holdings)
    }
}

// How many of this holder's slots have the object.
spec fn uses_in(holder: Int, object: Int, holdings: [List<Slot>]) -> Int {
  claim result >= 0

  if 0 <= holder < holdings.size { uses_of(object, holdings[holder]) } else { 0 }
}

// How many slots of live objects have the object.
spec fn uses_in_the_live(object: Int, table: [Header], holdings: [List<Slot>]) -> Int {
  range_list(0, holdings.size)
    .sum(holder => if is_live(holder, table) { uses_in(holder, object, holdings) } else { 0 })
}

// Whether `slots_of` lends the slots that each live object really has.
spec fn lends_the_real_slots(slots_of: SlotsOf, table: [Header], holdings: [List<Slot>]) -> Bool {
  holdings.size == table.size and every object, header in table {
    if is_live(object, table) { slots_of(object, header.tag()) == holdings[object] }
  }
}

// Whether a root reaches the object, as the path shows.
spec fn is_reached(
  object: Int,
  path: [Int],
  roots: [Slot],
  table: [Header],
  holdings: [List<Slot>],
) -> Bool {
  path.last() == object and is_path(path, roots, table, holdings)
}

// Whether the objects are distinct and live, a root holds the first, and each holds the next.
spec fn is_path(path: [Int], roots: [Slot], table: [Header], holdings: [List<Slot>]) -> Bool {
  path.all_distinct(object => object) and every at, object in path {
    is_live(object, table)
      and if at == 0 {
        uses_of(object, roots) > 0
      } else {
        uses_in(path[at - 1], object, holdings) > 0
      }
  }
}
