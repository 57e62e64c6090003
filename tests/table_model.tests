// Compares the calls on a table, which are those on collections and replacements, with a model
// that's written from the rules' words. The model works out a release from a queue of slots and a
// tally of what was asked, with no header to edit and nothing to undo.

import refcount { Header, Problem, Refusal, ReplaceRefusal, Slot, Underflow, retain_collection }
import sim
import ./helpers { assign_by, header_of, release_by }

const top = 2_147_483_647

data Object { tag: u32, count: Int, is_saturated: Bool, slots: List<Slot> }

fn headers(objects: [Object]) -> List<Header> {
  List.filled_by(objects.size, i => {
    saturation = if objects[i].is_saturated { 2_147_483_648 } else { 0 }
    header_of(u64(objects[i].tag) * 4_294_967_296 + u64(saturation + objects[i].count))
  })
}

// Every time that a call asks for an object's slots, it has to give that object's tag.
fn slots_of(object: Object, tag: u32) -> [Slot] {
  if tag != object.tag { panic("given tag {tag} for an object with tag {object.tag}") }
  object.slots
}

fn model_retain(edit objects: List<Object>, slots: [Slot]) fails Refusal {
  var after = copy objects
  for position, slot in slots {
    number = slot else continue
    edit object = after.get(number)
      else fail Refusal { problem: :not_in_table(number), position, holder: none }
    if object.is_saturated { continue }
    object.count += 1
    object.is_saturated = object.count == top
  }

  objects = after
}

// The `incoming` object is about to be stored in a slot, so it has one more reference to come.
fn model_release(
  edit objects: List<Object>,
  slots: [Slot],
  room_size: Int,
  incoming: Slot = none,
) -> List<Int> fails Refusal {
  var queue = Deque<(Slot, Size, Int?)>(), asked = List.filled(objects.size, 0), freed = List<Int>()
  for position, slot in slots { queue.push_back((slot, position, none)) }
  while queue.pop_front() is some((slot, position, holder)) {
    number = slot else continue
    object = objects.get(number)
      else fail Refusal { problem: :not_in_table(number), position, holder }
    if object.is_saturated { continue }

    asked[number] += 1
    if asked[number] > object.count {
      problem =
        Problem.underflow(number, Underflow { count: object.count, requested: asked[number] })
      fail Refusal { problem, position, holder }
    }

    if asked[number] == object.count + Int(incoming == number) {
      if freed.size == room_size { fail Refusal { problem: :no_room(number), position, holder } }
      freed.push(number)
      for at, held in object.slots { queue.push_back((held, at, number)) }
    }
  }

  for number, edit object in objects { object.count -= asked[number] }
  freed
}

fn model_replace(
  edit objects: List<Object>,
  old_value: Slot,
  new_value: Slot,
  room_size: Int,
) -> List<Int> fails ReplaceRefusal {
  if new_value is some(number) and objects.get(number) is none {
    fail ReplaceRefusal { problem: :not_in_table(number), site: :new_value }
  }

  freed = model_release(edit objects, [old_value], room_size, incoming: new_value) catch refusal {
    holder = refusal.holder else fail ReplaceRefusal { problem: refusal.problem, site: :old_value }
    fail ReplaceRefusal { problem: refusal.problem, site: :held(holder, refusal.position) }
  }

  model_retain(edit objects, [new_value]) catch _ { panic("the new value is in the table") }
  freed
}

// Mostly an object, and now and then empty or just outside the table.
fn any_slot(table_size: Int) -> Slot {
  match Sim.below(24) {
    0 => -1
    1 => table_size
    2..=5 => none
    else => Sim.below(table_size)
  }
}

// Now and then at either end of its range.
fn any_tag() -> u32 {
  match Sim.below(8) {
    0 => 0
    1 => 0xffff_ffff
    else => u32(Sim.below(0x1_0000_0000))
  }
}

fn any_slots(table_size: Int) -> List<Slot> {
  List.filled_by(Sim.below(4), _ => any_slot(table_size))
}

// Most counts are the true number of references, so that a release often runs through several
// levels. The rest are off by one, near the top or immortal.
fn any_objects(size: Int, roots: [Slot]) -> List<Object> {
  holdings = List.filled_by(
    size,
    holder => any_slots(size).filter(slot => (slot else size) > holder or Sim.below(4) == 0),
  )
  List.filled_by(size, number => {
    references = (holdings.flat_map(slots => slots) + roots).count(slot => slot == number)
    (count, is_saturated) = match Sim.below(12) {
      0 => (max(references - 1, 0), false)
      1 => (references + 1, false)
      2 => (top - 1 - Sim.below(3), false)
      3 => (references, true)
      else => (references, false)
    }

    Object { tag: any_tag(), count, is_saturated, slots: holdings[number] }
  })
}

fn check_retain(edit table: [Header], edit objects: List<Object>, slots: [Slot]) {
  var expected: Refusal? = none, actual: Refusal? = none
  model_retain(edit objects, slots) catch refusal { expected = refusal }
  retain_collection(edit table, slots) catch refusal { actual = refusal }
  expect actual == expected
  expect table == headers(objects)
}

// The objects that a call listed, or else its refusal.
fn outcome_of<E: Owned>(call: fn() -> List<Int> fails E) -> (List<Int>, E?) {
  listed = call() catch refusal { return ([], refusal) }
  (listed, none)
}

fn check_release(edit table: [Header], edit objects: List<Object>, slots: [Slot], room_size: Int) {
  expected = outcome_of(() => model_release(edit objects, slots, room_size))
  actual = outcome_of(() => {
    release_by(edit table, slots, (number, tag) => slots_of(objects[number], tag), room_size)
  })

  expect actual == expected and table == headers(objects)
}

fn check_replace(
  edit table: [Header],
  edit objects: List<Object>,
  old_value: Slot,
  new_value: Slot,
  room_size: Int,
) {
  expected = outcome_of(() => model_replace(edit objects, old_value, new_value, room_size))
  actual = outcome_of(
    () => assign_by(
      edit table,
      old_value,
      new_value,
      (number, tag) => slots_of(objects[number], tag),
      room_size,
    )
  )

  expect actual == expected and table == headers(objects)
}

type TableSize = Int where 1 <= it <= 8

test "calls on any objects match the model" (size: TableSize) {
  for _ in 0..20 {
    roots = [0] + any_slots(size)
    var objects = any_objects(size, roots)
    var table = headers(objects)
    check_release(edit table, edit objects, roots, Sim.below(size + 1))
    check_release(edit table, edit objects, roots, size)

    others = any_slots(size)
    check_retain(edit table, edit objects, others)
    check_release(edit table, edit objects, others, size)
  }
}

test "replacements on any objects match the model" (size: TableSize) {
  for _ in 0..20 {
    var objects = any_objects(size, [0])
    var table = headers(objects)
    new_value = any_slot(size)
    check_replace(edit table, edit objects, 0, new_value, Sim.below(size + 1))
    check_replace(edit table, edit objects, 0, new_value, size)
    check_replace(edit table, edit objects, new_value, any_slot(size), size)
  }
}
