// Laws about a runtime that follows the README. Each starts from any heap whose counts are right,
// and says that the step isn't refused and leaves them right, so they hold over any run of them.
//
// `fields` has each object's slots. `roots` has the references from outside the heap, which are the
// runtime's variables and the objects that it has retained.

part of proved

// The first step in breaking a cycle. The object is then a root, and so a path of its own.
pub fn retains(edit table: [Header], roots: [Slot], fields: [List<Slot>], object: Int) {
  proved require counts_are_right(table, roots, fields), is_live(object, table)
  claim counts_are_right(table, roots + [object], fields)
  claim is_path([object], roots + [object], table, fields)
  claim never panics

  table[object].retain()
}

// The last step in breaking a cycle, or dropping any other roots.
pub fn drops(
  edit table: [Header],
  roots: [Slot],
  dropped: [Slot],
  fields: [List<Slot>],
  slots_of: SlotsOf,
  edit room: [Int],
) {
  proved require counts_are_right(table, roots + dropped, fields)
  proved require gives(slots_of, table, fields), room.size >= table.size
  claim succeeds and counts_are_right(table, roots, fields)

  spec before = old table
  listed = release_collection(edit table, dropped, slots_of, edit room) catch refusal {
    proof never_asks_too_much(dropped, room, [], roots + dropped, before, fields, slots_of)
    fail refusal
  }

  proof visits_the_real_slots(room[..listed], dropped, before, fields, slots_of)
  proof loses_the_freed(room[..listed], table, before, fields)
}

pub fn assigns_a_variable(
  edit table: [Header],
  edit roots: [Slot],
  fields: [List<Slot>],
  variable: Int,
  value: Slot,
  slots_of: SlotsOf,
  edit room: [Int],
) {
  proved require counts_are_right(table, roots, fields)
  proved require gives(slots_of, table, fields), room.size >= table.size
  proved require 0 <= variable < roots.size, if value is some(object) { is_live(object, table) }
  claim succeeds and counts_are_right(table, roots, fields)
  claim roots == (old roots).with_item_at(variable, value)

  spec before = old table
  old_value = roots[variable]
  listed = replace_slot(edit table, old_value, value, slots_of, edit room) catch refusal {
    proof never_asks_too_much([old_value], room, [], roots, before, fields, slots_of)
    fail refusal
  }

  roots[variable] = value
  proof visits_the_real_slots(room[..listed], [old_value], before, fields, slots_of)
  proof loses_the_freed(room[..listed], table, before, fields)
}

// The slot is in the object at the end of the path.
pub fn assigns_a_field(
  edit table: [Header],
  roots: [Slot],
  edit fields: [List<Slot>],
  path: [Int],
  field: Int,
  value: Slot,
  slots_of: SlotsOf,
  edit room: [Int],
) {
  proved require counts_are_right(table, roots, fields)
  proved require gives(slots_of, table, fields), room.size >= table.size
  proved require path.size > 0, is_path(path, roots, table, fields)
  proved require 0 <= field < fields[path[path.size - 1]].size,
    if value is some(object) { is_live(object, table) }
  claim succeeds and counts_are_right(table, roots, fields)
  claim fields[path[path.size - 1]][field] == value

  spec before = old table
  holder = path[path.size - 1]
  old_value = fields[holder][field]
  listed = replace_slot(edit table, old_value, value, slots_of, edit room) catch refusal {
    proof never_asks_too_much([old_value], room, path, roots, before, fields, slots_of)
    fail refusal
  }

  proof spares_the_path(room[..listed], [old_value], path, roots, before, fields, slots_of)
  proof visits_the_real_slots(room[..listed], [old_value], before, fields, slots_of)
  proof loses_the_freed(room[..listed], table, before, fields)
  fields[holder][field] = value
  proof follows_a_write(holder, table, fields, old fields)
}

// Clears the object at the end of the path.
pub fn clears(
  edit table: [Header],
  roots: [Slot],
  edit fields: [List<Slot>],
  path: [Int],
  slots_of: SlotsOf,
  edit room: [Int],
) {
  proved require counts_are_right(table, roots, fields)
  proved require gives(slots_of, table, fields), room.size >= table.size
  proved require path.size > 0, is_path(path, roots, table, fields)
  claim succeeds and counts_are_right(table, roots, fields)
  claim every slot in fields[path[path.size - 1]] { slot is none }

  spec before = old table
  holder = path[path.size - 1]
  listed = release_collection(edit table, fields[holder], slots_of, edit room) catch refusal {
    proof never_asks_too_much(fields[holder], room, path, roots, before, fields, slots_of)
    fail refusal
  }

  proof spares_the_path(room[..listed], fields[holder], path, roots, before, fields, slots_of)
  proof visits_the_real_slots(room[..listed], fields[holder], before, fields, slots_of)
  proof loses_the_freed(room[..listed], table, before, fields)
  fields[holder].fill(none)
  proof follows_a_write(holder, table, fields, old fields)
}

spec fn is_live(object: Int, table: [Header]) -> Bool {
  0 <= object < table.size and (table[object].is_saturated() or table[object].count() > 0)
}

// Whether each mortal object's count is the number of roots and of live objects' slots that have
// it.
spec fn counts_are_right(table: [Header], roots: [Slot], fields: [List<Slot>]) -> Bool {
  fields.size == table.size
    and are_in_table(roots, table.size)
    and (every holder, slots in fields {
      if is_live(holder, table) { are_in_table(slots, table.size) }
    })
    and every object, header in table {
      header.is_saturated()
        or header.count() == uses_of(object, roots) + uses_in_the_live(object, table, fields)
    }
}

// How many of this holder's slots have the object.
spec fn uses_in(holder: Int, object: Int, fields: [List<Slot>]) -> Int {
  claim result >= 0

  if 0 <= holder < fields.size { uses_of(object, fields[holder]) } else { 0 }
}

// How many slots of live objects have the object.
spec fn uses_in_the_live(object: Int, table: [Header], fields: [List<Slot>]) -> Int {
  range_list(0, fields.size)
    .sum(holder => if is_live(holder, table) { uses_in(holder, object, fields) } else { 0 })
}

// Whether `slots_of` gives the slots that each live object really has.
spec fn gives(slots_of: SlotsOf, table: [Header], fields: [List<Slot>]) -> Bool {
  fields.size == table.size and every object, header in table {
    if is_live(object, table) { slots_of(object, header.tag()) == fields[object] }
  }
}

// Whether the objects are distinct and live, a root holds the first, and each holds the next.
spec fn is_path(path: [Int], roots: [Slot], table: [Header], fields: [List<Slot>]) -> Bool {
  path.all_distinct(object => object) and every at, object in path {
    is_live(object, table)
      and if at == 0 {
        uses_of(object, roots) > 0
      } else {
        uses_in(path[at - 1], object, fields) > 0
      }
  }
}
