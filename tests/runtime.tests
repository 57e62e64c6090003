// Plays a correct runtime that assigns to its variables and to its objects' slots, and clears
// objects, as the README says to. It knows nothing of how the calls work, and only checks each
// count against the slots that really exist.

import refcount { Header, Slot }
import sim
import ./helpers { assign_by, release_by }

// The runtime has freed each object that isn't live.
type Runtime {
  table: List<Header>,
  variables: List<Slot>,
  holdings: List<List<Slot>>,
  is_live: List<Bool>,
}

fn Runtime.count_assignment(edit self, old_value: Slot, new_value: Slot) {
  @free(assign_by(edit @table, old_value, new_value, (object, _) => @holdings[object]))
}

fn Runtime.release(edit self, slots: [Slot]) {
  @free(release_by(edit @table, slots, (object, _) => @holdings[object]))
}

fn Runtime.free(edit self, objects: [Int]) {
  for object in objects {
    expect @is_live[object]
    @is_live[object] = false
  }
}

fn Runtime.assign_variable(edit self, variable: Int, value: Slot) {
  @count_assignment(@variables[variable], value)
  @variables[variable] = value
}

fn Runtime.assign_slot(edit self, holder: Int, position: Int, value: Slot) {
  hold = @hold(holder)
  @count_assignment(@holdings[holder][position], value)
  @holdings[holder][position] = value
  @release([hold])
}

fn Runtime.clear(edit self, holder: Int) {
  hold = @hold(holder)
  @release(@holdings[holder])
  for edit slot in @holdings[holder] { slot = none }
  @release([hold])
}

// Retains an object if no variable reaches it. Returns what to release once its slots are written.
fn Runtime.hold(edit self, object: Int) -> Slot {
  if @reaches(object) { return none }
  @table[object].retain()
  object
}

fn Runtime.reaches(self, target: Int) -> Bool {
  var pending = copy @variables, reached = Set<Int>()
  while pending.pop() is some(slot) {
    object = slot else continue
    if reached.has(object) { continue }
    reached.add(object)
    pending.extend(@holdings[object])
  }

  reached.has(target)
}

// Any live object, as a weak reference or a cycle collector would find it.
fn Runtime.any_object(self) -> Slot {
  live = List.filled_by(@table.size, object => object).filter(object => @is_live[object])
  if live.is_empty() { none } else { sim.one_of(live) }
}

// A variable's value, or what's found by following some slots from it.
fn Runtime.any_value(self) -> Slot {
  var value = @variables[Sim.below(3)]
  for _ in 0..Sim.below(3) { value = @holdings[try value][Sim.below(2)] }
  value
}

// Stores a new object in a variable. Its first slot takes over what the variable held.
fn Runtime.allocate(edit self, variable: Int) {
  @holdings.push([@variables[variable], none])
  @variables[variable] = @table.size
  @table.push(Header(7))
  @is_live.push(true)
}

fn Runtime.references_to(self, object: Int) -> Int {
  var slots = copy @variables
  for holder, held in @holdings {
    if @is_live[holder] { slots.extend(held) }
  }

  slots.count(slot => slot == object)
}

fn Runtime.check_counts(self) {
  for object, header in @table {
    expect header.count() == @references_to(object)
    expect @is_live[object] == (header.count() > 0)
  }
}

test "a correct runtime is never refused, and frees just what nothing holds" (steps: u8) {
  var runtime = Runtime { table: [], variables: [none, none, none], holdings: [], is_live: [] }
  for _ in 0..steps % 64 {
    variable = Sim.below(3)
    value = runtime.any_value()
    match Sim.below(3) {
      0 => runtime.allocate(variable)
      1 => runtime.assign_variable(variable, value)
      else => {
        object = runtime.any_value() else continue
        runtime.assign_slot(object, Sim.below(2), value)
      }
    }

    runtime.check_counts()
  }
}

type HeapSize = Int where 1 <= it <= 6

// Any heap whose counts are right. With just one variable, most have cycles that it doesn't reach.
fn any_runtime(size: HeapSize) -> Runtime {
  var runtime = Runtime {
    table: List.filled(size, Header(7)),
    variables: [any_valid_slot(size)],
    holdings: List.filled_by(
      size,
      _ => List.filled_by(1 + Sim.below(3), _ => any_valid_slot(size)),
    ),
    is_live: List.filled(size, true),
  }

  // Each object starts with a spare reference, and dropping those frees what nothing else holds.
  for object in 0..size {
    runtime.table[object].retain_many(runtime.references_to(object))
  }

  runtime.release(List.filled_by(size, object => some(object)))
  runtime
}

fn any_valid_slot(size: HeapSize) -> Slot {
  if Sim.below(4) == 0 { none } else { Sim.below(size) }
}

test "a correct runtime can assign to or clear any live object, in any heap" (size: HeapSize) {
  for _ in 0..10 {
    var runtime = any_runtime(size)
    for _ in 0..8 {
      holder = runtime.any_object() else break
      value = if Sim.below(3) == 0 { none } else { runtime.any_object() }
      match Sim.below(4) {
        0 => runtime.clear(holder)
        1 => runtime.assign_variable(0, value)
        else => runtime.assign_slot(holder, Sim.below(runtime.holdings[holder].size), value)
      }

      runtime.check_counts()
    }
  }
}
