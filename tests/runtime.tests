// Plays a correct runtime that assigns to its variables and to its objects' fields. It knows
// nothing of how a replacement works, and only checks each count against the slots that really
// exist.

import refcount { Header, Slot, replace_slot }
import sim

// The runtime has freed each object that isn't live.
type Runtime {
  table: List<Header>,
  variables: List<Slot>,
  fields: List<List<Slot>>,
  is_live: List<Bool>,
}

fn Runtime.count_assignment(edit self, old_value: Slot, new_value: Slot) {
  var room = List.filled(@table.size, -1)
  listed = replace_slot(edit @table, old_value, new_value, object => @fields[object], edit room)
  for object in room[..listed] {
    expect @is_live[object]
    @is_live[object] = false
  }
}

// Does what the README says under Assignment.
fn Runtime.assign_field(edit self, holder: Int, field: Int, value: Slot) {
  @count_assignment(@fields[holder][field], value)
  @fields[holder][field] = value
}

// A variable's value, or what's found by following some fields from it.
fn Runtime.any_value(self) -> Slot {
  var value = @variables[Sim.below(3)]
  for _ in 0..Sim.below(3) { value = @fields[try value][Sim.below(2)] }
  value
}

// Stores a new object in a variable. Its first field takes over what the variable held.
fn Runtime.allocate(edit self, variable: Int) {
  @fields.push([@variables[variable], none])
  @variables[variable] = @table.size
  @table.push(Header(7))
  @is_live.push(true)
}

fn Runtime.references_to(self, object: Int) -> Int {
  var slots = copy @variables
  for holder, fields in @fields {
    if @is_live[holder] { slots.extend(fields) }
  }

  slots.count(slot => slot == object)
}

test "a correct runtime is never refused, and frees just what nothing holds" (steps: u8) {
  var runtime = Runtime { table: [], variables: [none, none, none], fields: [], is_live: [] }
  for _ in 0..steps % 64 {
    variable = Sim.below(3)
    value = runtime.any_value()
    match Sim.below(3) {
      0 => runtime.allocate(variable)
      1 => {
        runtime.count_assignment(runtime.variables[variable], value)
        runtime.variables[variable] = value
      }
      else => {
        object = runtime.any_value() else continue
        runtime.assign_field(object, Sim.below(2), value)
      }
    }

    for object, header in runtime.table {
      expect header.count() == runtime.references_to(object)
      expect runtime.is_live[object] == (header.count() > 0)
    }
  }
}

test "a runtime that follows the README can break a cycle that nothing else holds" {
  var runtime = Runtime {
    table: [Header(7), Header(7)],
    variables: [],
    fields: [[1], [0]],
    is_live: [true, true],
  }

  expect runtime.assign_field(0, 0, none) succeeds
  expect runtime.is_live == [false, false]
}
