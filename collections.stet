// Retains and releases whole collections, against the runtime's table of headers. Each call does
// all of its job or none of it.

part of refcount

// The number of an object in the table, or none if the slot is empty.
pub type Slot = Int?

// Gives the slots that an object holds, from its number and the tag in its header. A refused
// release asks a second time, to undo its work, so this can't have effects that would change its
// answer.
pub type SlotsOf = pure fn(Int, u32) -> [Slot] uses nothing

// Each case starts with the slot's number. An Underflow has the object's count before the call, and
// the amount that the call had asked of it, this slot included.
pub type Problem = not_in_table(Int) | underflow(Int, Underflow) | no_room(Int)

// Why a call was refused, and at which slot. `holder` is the object that holds the slot, or none if
// it's one of the collection's own.
pub data Refusal { problem: Problem, position: Size, holder: Int? }

Refusal is Shown {
  fn text(self) -> Text {
    owner = if @holder is some(object) { "object {object}" } else { "the collection" }
    "refused at position {@position} of {owner}: {@problem.reason()}"
  }
}

fn Problem.reason(self) -> Text {
  match self {
    :not_in_table(number) => "{number} isn't in the table"
    :underflow(object, Underflow { count, requested }) => {
      verb = if requested == 1 { "was" } else { "were" }
      "object {object} has a count of {count}, and {requested} {verb} asked"
    }
    :no_room(object) => "there's no room for object {object}"
  }
}

// Adds a reference to the object in each slot, and none to what those objects hold. Fails, and adds
// none, if a slot's number isn't in the table.
pub fn retain_collection(edit table: [Header], slots: [Slot]) fails Refusal {
  spec before = old table

  claim same as retain_collection_singly
  claim fails == not are_in_table(slots, table.size)
  claim keeps_tags_and_immortals(table, before)
  claim if fails { table == before }
  claim if succeeds {
    every object in 0..table.size {
      has_gained(table[object], before[object], uses_of(object, slots))
    }
  }

  claim never allocates
  claim never frees

  // Saturation can't be undone, so every slot is checked before any count changes.
  for position, slot in slots {
    spec trial = retain_collection_singly.after(position).trial

    invariant trial.size == table.size and every object in 0..table.size {
      has_gained(trial[object], before[object], uses_of(object, slots[..position]))
    }

    if slot is some(number) and not (0 <= number < table.size) {
      fail Refusal { problem: :not_in_table(number), position, holder: none }
    }
  }

  retain_slots(edit table, slots)
}

// Removes a reference from the object in each slot, and then from what's held by each object that
// lost its last. Lists those objects at the start of `room`, in that order, and returns how many
// there are. Room for `table.size` objects is always enough.
//
// If the slots are an object's, that object must be held from outside until they're emptied, so
// retain it first if no variable reaches it.
//
// If it fails, every header is as it was, and whatever is in `room` means nothing.
pub fn release_collection(
  edit table: [Header],
  slots: [Slot],
  slots_of: SlotsOf,
  edit room: [Int],
) -> Int fails Refusal {
  spec before = old table

  claim same as release_collection_singly
  claim keeps_tags_and_immortals(table, before)
  claim if fails { table == before }
  claim if succeeds {
    result <= room.size and lists_the_freed(room[..result], table, before, none)
  }

  claim if succeeds {
    has_released(table, before, slots + held_by(room[..result], before, slots_of))
  }

  claim if succeeds { are_freed_in_turn(room[..result], slots, before, slots_of) }
  claim if fails refusal { has_cause(refusal.problem, slots, room, before, slots_of) }
  claim never allocates
  claim never frees

  release_sparing(edit table, slots, none, slots_of, edit room)
}

// Releases a collection, but doesn't list the `spared` object or look at its slots, even if its
// count falls to zero. The caller is about to give that object another reference.
//
// It's inline so that a replacement gets a copy that's made for one slot. Sharing a copy with
// `release_collection` costs a replacement that frees nothing two thirds more instructions.
inline fn release_sparing(
  edit table: [Header],
  slots: [Slot],
  spared: Slot,
  slots_of: SlotsOf,
  edit room: [Int],
) -> Int fails Refusal {
  spec before = old table

  claim same as release_sparing_singly
  claim if succeeds {
    0 <= result <= room.size and is_finished(table, before, slots, room[..result], spared, slots_of)
  }

  claim if fails refusal {
    table == before and has_cause(refusal.problem, slots, room, before, slots_of)
  }

  // The list doubles as the queue. Turn 0 is the collection's, and each listed object then has one.
  var listed: Size = 0, turn: Size = 0
  spec var visited: [Slot] = []
  while turn <= listed {
    spec plain = release_sparing_singly.after(turn)

    invariant listed <= room.size and turn <= listed + 1
    invariant visited == visited_before(turn, slots, room, before, slots_of)
    invariant is_partway(table, before, slots, visited, room[..listed], spared, slots_of)
    invariant table == plain.trial and room == plain.room and listed == plain.listed

    // This, and its copy below, only save the bounds check on reading a listed object's tag.
    invariant every at in 0..listed { 0 <= room[at] < table.size }
    decreases room.size + 1 - turn

    holder = if turn == 0 { none } else { room[turn - 1] }
    prove if holder is some(object) { table[object].tag() == before[object].tag() }
    held = if holder is some(object) { slots_of(object, table[object].tag()) } else { slots }
    spec holders = room[..turn]
    prove visited + held == slots + held_by(holders, before, slots_of)
    for position, slot in held {
      spec so_far = visited + held[..position]
      spec step = release_sparing_singly.after(turn, position)

      invariant turn <= listed <= room.size and room[..turn] == holders
      invariant is_partway(table, before, slots, so_far, room[..listed], spared, slots_of)
      invariant table == step.trial and room == step.room and listed == step.listed
      invariant every at in 0..listed { 0 <= room[at] < table.size }

      object = slot else continue
      spec done = visited + held[..position]
      prove uses_of(object, done) < uses_of(object, visited + held)
      proof covers_a_slot(object, turn, listed, done, table, before, slots, room, spared, slots_of)
      release_slot(edit table, object, spared, edit room, edit listed) catch obstacle {
        retain_slots(edit table, held[..position])
        if turn > 0 {
          undo_turns(edit table, slots, room[..turn - 1], slots_of, proof_only(before))
        }

        fail Refusal { problem: obstacle.problem(object, table), position, holder }
      }
    }

    spec visited = visited + held
    turn += 1
  }

  listed
}

// Gives back what was released from the collection's slots and from those of the holders. A release
// never saturates a count, so a retain undoes it exactly.
//
// It's inline so that its caller's invariants save its bounds checks too.
inline fn undo_turns(
  edit table: [Header],
  slots: [Slot],
  holders: [Int],
  slots_of: SlotsOf,
  before: ProofOnly<List<Header>>,
) {
  proved require before.size == table.size, every holder in holders { 0 <= holder < table.size }
  proved require has_released(table, before, slots + held_by(holders, before, slots_of))
  claim table == before

  // Any order would restore the counts. In reverse, each pass leaves the table as it was before one
  // of the turns, so the proof can describe it just as it does on the way forward.
  for at, holder in reverse holders {
    invariant has_released(table, before, slots + held_by(holders[..at], before, slots_of))

    held = slots_of(holder, table[holder].tag())
    prove table[holder].tag() == before[holder].tag()
    prove held_by(holders[..at + 1], before, slots_of)
      == held_by(holders[..at], before, slots_of) + held
    prove has_released(table, before, slots + held_by(holders[..at], before, slots_of) + held)
    retain_slots(edit table, held)
  }

  retain_slots(edit table, slots)
}

// A Problem without its numbers, since an object's count isn't known until the call is undone.
type Obstacle = not_in_table | at_zero | no_room

// Removes one reference, and lists the object if that was its last and it isn't spared. If it
// fails, it changes nothing.
fn release_slot(
  edit table: [Header],
  object: Int,
  spared: Slot,
  edit room: [Int],
  edit listed: Size,
) fails Obstacle {
  require listed <= room.size
  claim old listed <= listed <= room.size

  // This keeps the two invariants in `release_sparing` that save a bounds check.
  claim every at in 0..listed {
    if at < old listed { room[at] == (old room)[at] } else { 0 <= room[at] < table.size }
  }

  var header = table.get(object) else fail :not_in_table
  verdict = header.release() catch _ { fail :at_zero }
  if verdict is :free and spared != object {
    if listed == room.size { fail :no_room }
    room[listed] = object
    listed += 1
  }

  table[object] = header
}

// `table` is as it was before the call.
fn Obstacle.problem(self, object: Int, table: [Header]) -> Problem {
  proved require if self is :at_zero { 0 <= object < table.size }

  match self {
    :not_in_table => :not_in_table(object)
    :no_room => :no_room(object)
    :at_zero => {
      // The earlier slots took all of its references, and this one asked for another.
      count = table[object].count()
      :underflow(object, Underflow { count, requested: count + 1 })
    }
  }
}

fn retain_slots(edit table: [Header], slots: [Slot]) {
  spec before = old table

  proved require are_in_table(slots, table.size)
  claim every object in 0..table.size {
    has_gained(table[object], before[object], uses_of(object, slots))
  }

  for slot in slots {
    if slot is some(object) { table[object].retain() }
  }
}

spec fn keeps_tags_and_immortals(table: [Header], before: [Header]) -> Bool {
  table.size == before.size and every object, header in before {
    table[object].tag() == header.tag() and (not header.is_saturated() or table[object] == header)
  }
}

internal spec fn are_in_table(slots: [Slot], size: Int) -> Bool {
  every slot in slots {
    if slot is some(number) { 0 <= number < size }
  }
}

// How many of the slots have this object.
internal spec fn uses_of(object: Int, slots: [Slot]) -> Int {
  slots.count(slot => slot is some(number) and number == object)
}

// Whether a header is the one from before, with n more references.
spec fn has_gained(header: Header, before: Header, n: Int) -> Bool {
  if before.is_saturated() { return header == before }
  header.tag() == before.tag()
    and header.count() == min(before.count() + n, max_count)
    and header.is_saturated() == (header.count() == max_count)
}

// Whether a header is the one from before, with n fewer references.
spec fn has_lost(header: Header, before: Header, n: Int) -> Bool {
  if before.is_saturated() { return header == before }
  header.tag() == before.tag()
    and header.count() == before.count() - n
    and not header.is_saturated()
}

// Whether the table is the one from before, less a reference for each of the slots.
spec fn has_released(table: [Header], before: [Header], slots: [Slot]) -> Bool {
  table.size == before.size and are_in_table(slots, table.size) and every object in 0..table.size {
    has_lost(table[object], before[object], uses_of(object, slots))
  }
}

// Whether the list has each object that lost its last reference once, unless it's spared, and
// nothing else.
spec fn lists_the_freed(list: [Int], table: [Header], before: [Header], spared: Slot) -> Bool {
  table.size == before.size
    and list.all_distinct(object => object)
    and (every object in list { 0 <= object < table.size })
    and every object in 0..table.size {
      list.has(object)
        == (spared != object and before[object].count() > 0 and table[object].count() == 0)
    }
}

// All the slots of these objects, in order, going by their tags in the table.
internal spec fn held_by(objects: [Int], table: [Header], slots_of: SlotsOf) -> [Slot] {
  last = objects.last() else return []
  earlier = held_by(objects[..objects.size - 1], table, slots_of)
  if 0 <= last < table.size { earlier + slots_of(last, table[last].tag()) } else { earlier }
}

// Whether each object was mortal, and lost all of its references to the slots and to the objects
// before it.
internal spec fn are_freed_in_turn(
  list: [Int],
  slots: [Slot],
  table: [Header],
  slots_of: SlotsOf,
) -> Bool {
  last = list.last() else return true
  earlier = list[..list.size - 1]
  are_freed_in_turn(earlier, slots, table, slots_of)
    and 0 <= last < table.size
    and not earlier.has(last)
    and not table[last].is_saturated()
    and 0 < table[last].count() <= uses_of(last, slots + held_by(earlier, table, slots_of))
}

// Whether the table has a reference for each of the slots.
internal spec fn has_references_for(slots: [Slot], table: [Header]) -> Bool {
  are_in_table(slots, table.size) and every object, header in table {
    header.is_saturated() or uses_of(object, slots) <= header.count()
  }
}

// Whether the slots, with those of some objects that they free, ask for a reference that the table
// doesn't have. Those objects are at the start of the room.
internal spec fn asks_too_much(
  slots: [Slot],
  room: [Int],
  table: [Header],
  slots_of: SlotsOf,
) -> Bool {
  any size in 0..=room.size {
    are_freed_in_turn(room[..size], slots, table, slots_of)
      and not has_references_for(slots + held_by(room[..size], table, slots_of), table)
  }
}

// The slots that a release has visited when it comes to this turn.
spec fn visited_before(
  turn: Int,
  slots: [Slot],
  room: [Int],
  table: [Header],
  slots_of: SlotsOf,
) -> [Slot] {
  require 0 <= turn <= room.size + 1

  if turn == 0 { [] } else { slots + held_by(room[..turn - 1], table, slots_of) }
}

// Whether a release of `slots` is right so far. The table is short of exactly the visited slots,
// and the list has the objects that those freed.
spec fn is_partway(
  table: [Header],
  before: [Header],
  slots: [Slot],
  visited: [Slot],
  list: [Int],
  spared: Slot,
  slots_of: SlotsOf,
) -> Bool {
  has_released(table, before, visited)
    and lists_the_freed(list, table, before, spared)
    and are_freed_in_turn(list, slots, before, slots_of)
}

// Whether a release of `slots` is right, and every listed object has had its turn.
spec fn is_finished(
  table: [Header],
  before: [Header],
  slots: [Slot],
  list: [Int],
  spared: Slot,
  slots_of: SlotsOf,
) -> Bool {
  is_partway(table, before, slots, slots + held_by(list, before, slots_of), list, spared, slots_of)
}

// Whether a release of `slots` had reason to be refused with this problem.
spec fn has_cause(
  problem: Problem,
  slots: [Slot],
  room: [Int],
  table: [Header],
  slots_of: SlotsOf,
) -> Bool {
  if problem is :no_room(_) {
    room.size < table.size
  } else {
    asks_too_much(slots, room, table, slots_of)
  }
}

// The next slot of this turn has the object. If that has no reference to give, the call asked too
// much. If it has just one, it can join the list, which a room as large as the table has space for.
proof fn covers_a_slot(
  object: Int,
  turn: Int,
  listed: Int,
  visited: [Slot],
  table: [Header],
  before: [Header],
  slots: [Slot],
  room: [Int],
  spared: Slot,
  slots_of: SlotsOf,
) {
  spec list = room[..listed]
  spec asked = slots + held_by(room[..turn], before, slots_of)

  require 0 <= turn <= listed <= room.size
  require is_partway(table, before, slots, visited, list, spared, slots_of)
  require uses_of(object, visited) < uses_of(object, asked)

  claim if not (0 <= object < table.size) or is_mortal_at(0, object, table) {
    asks_too_much(slots, room, before, slots_of)
  }

  claim if is_mortal_at(1, object, table) {
    listed < table.size and are_freed_in_turn(list + [object], slots, before, slots_of)
  }

  if is_mortal_at(1, object, table) {
    list_is_short_of(object, room[..listed], table, before, spared)
    prove room[..listed][..turn] == room[..turn]
    joins_in_turn(object, turn, room[..listed], slots, before, slots_of)
  } else if not (0 <= object < table.size) or is_mortal_at(0, object, table) {
    overdraws(turn, listed, slots, room, before, slots_of)
  }
}

spec fn is_mortal_at(count: Int, object: Int, table: [Header]) -> Bool {
  0 <= object < table.size and not table[object].is_saturated() and table[object].count() == count
}

// The objects that have had their turn show that a refused call asked too much.
proof fn overdraws(
  turn: Int,
  listed: Int,
  slots: [Slot],
  room: [Int],
  table: [Header],
  slots_of: SlotsOf,
) {
  require 0 <= turn <= listed <= room.size
  require are_freed_in_turn(room[..listed], slots, table, slots_of)
  require not has_references_for(slots + held_by(room[..turn], table, slots_of), table)
  claim asks_too_much(slots, room, table, slots_of)
  decreases listed

  if listed > turn { overdraws(turn, listed - 1, slots, room, table, slots_of) }
}

// An object that lost its last reference during a turn can go at the end of the list.
proof fn joins_in_turn(
  object: Int,
  turn: Int,
  list: [Int],
  slots: [Slot],
  table: [Header],
  slots_of: SlotsOf,
) {
  require 0 <= turn <= list.size, are_freed_in_turn(list, slots, table, slots_of)
  require 0 <= object < table.size, not list.has(object), not table[object].is_saturated()
  require 0
    < table[object].count()
    <= uses_of(object, slots + held_by(list[..turn], table, slots_of))
  claim are_freed_in_turn(list + [object], slots, table, slots_of)
  decreases list.size - turn

  if turn < list.size {
    joins_in_turn(object, turn + 1, list, slots, table, slots_of)
  }
}

// While an object still has a reference, the list is shorter than the table.
proof fn list_is_short_of(
  object: Int,
  list: [Int],
  table: [Header],
  before: [Header],
  spared: Slot,
) {
  require lists_the_freed(list, table, before, spared)
  require 0 <= object < table.size, table[object].count() > 0
  claim list.size < table.size

  pigeonhole_in_range(list + [object], each => each, 0, table.size)
}
