// Retains and releases whole collections, against the runtime's table of headers. Each call does
// all of its job or none of it.

part of refcount

// The number of an object in the table, or none if the slot is empty.
pub type Slot = Int?

// Gives the slots that an object holds, from its number and the tag in its header. A refused
// release asks a second time, to undo its work, so this can't have effects that would change its
// answer.
pub type SlotsOf = pure fn(Int, u32) -> [Slot] uses nothing

// Each case starts with the slot's number. An Underflow has the object's count before the call, and
// the amount that the call had asked of it, this slot included.
pub type Problem = not_in_table(Int) | underflow(Int, Underflow) | no_room(Int)

// Why a call was refused, and at which slot. `holder` is the object that holds the slot, or none if
// it's one of the collection's own.
pub data Refusal { problem: Problem, position: Size, holder: Int? }

Refusal is Shown {
  fn text(self) -> Text {
    owner = if @holder is some(object) { "object {object}" } else { "the collection" }
    "refused at position {@position} of {owner}: {@problem.reason()}"
  }
}

fn Problem.reason(self) -> Text {
  match self {
    :not_in_table(number) => "{number} isn't in the table"
    :underflow(object, Underflow { count, requested }) => {
      verb = if requested == 1 { "was" } else { "were" }
      "object {object} has a count of {count}, and {requested} {verb} asked"
    }
    :no_room(object) => "there's no room for object {object}"
  }
}

// Adds a reference to the object in each slot, and none to what those objects hold. Fails, and adds
// none, if a slot's number isn't in the table.
pub fn retain_collection(edit table: [Header], slots: [Slot]) fails Refusal {
  spec before = old table

  claim same as retain_collection_singly
  claim fails == not are_in_table(slots, table.size)
  claim keeps_tags_and_immortals(table, before)
  claim if fails { table == before }
  claim if succeeds { has_retained(table, before, slots) }
  claim never allocates
  claim never frees

  // Saturation can't be undone, so every slot is checked before any count changes.
  for position, slot in slots {
    spec trial = retain_collection_singly.after(position).trial

    invariant trial.size == table.size and every object in 0..table.size {
      has_changed_by(trial[object], before[object], uses_of(object, slots[..position]))
    }

    if slot is some(number) and not (0 <= number < table.size) {
      fail Refusal { problem: :not_in_table(number), position, holder: none }
    }
  }

  retain_slots(edit table, slots) catch _ {
    prove false
  }
}

// Removes a reference from the object in each slot, and then from what's held by each object that
// lost its last. Lists those objects at the start of `room`, in that order, and returns how many
// there are. Room for `table.size` objects is always enough.
//
// If the slots are an object's, that object must be held from outside until they're emptied, so
// retain it first if no variable reaches it.
//
// If it fails, every header is as it was, and whatever is in `room` means nothing.
pub fn release_collection(
  edit table: [Header],
  slots: [Slot],
  slots_of: SlotsOf,
  edit room: [Int],
) -> Int fails Refusal {
  spec before = old table

  claim same as release_collection_singly
  claim keeps_tags_and_immortals(table, before)
  claim if fails { table == before }
  claim if succeeds {
    result <= room.size and lists_the_freed(room[..result], table, before, none)
  }

  claim if succeeds {
    has_released(table, before, slots + slots_held_by(room[..result], before, slots_of))
  }

  claim if succeeds { are_freed_in_turn(room[..result], slots, before, slots_of) }
  claim if fails refusal { has_cause(refusal.problem, slots, room, before, slots_of) }
  claim never allocates
  claim never frees

  release_sparing(edit table, slots, none, slots_of, edit room)
}

// Releases a collection, but doesn't list the `spared` object or look at its slots, even if its
// count falls to zero. The caller is about to give that object another reference.
//
// It's inline so that a replacement gets a copy that's made for one slot. Sharing a copy with
// `release_collection` costs a replacement that frees nothing two thirds more instructions.
inline fn release_sparing(
  edit table: [Header],
  slots: [Slot],
  spared: Slot,
  slots_of: SlotsOf,
  edit room: [Int],
) -> Int fails Refusal {
  spec before = old table

  claim same as release_sparing_singly
  claim if succeeds {
    0 <= result <= room.size and is_finished(table, before, slots, room[..result], spared, slots_of)
  }

  claim if fails refusal {
    table == before and has_cause(refusal.problem, slots, room, before, slots_of)
  }

  // The list doubles as the queue. Turn 0 is the collection's, and each listed object then has one.
  var listed: Size = 0, turn: Size = 0
  spec var visited: [Slot] = []
  while turn <= listed {
    spec plain = release_sparing_singly.after(turn)

    invariant listed <= room.size and turn <= listed + 1
    invariant visited == visited_before(turn, slots, room, before, slots_of)
    invariant is_partway(table, before, slots, visited, room[..listed], spared, slots_of)
    invariant table == plain.trial and room == plain.room and listed == plain.listed

    // This, and its copy below, only save the bounds check on reading a listed object's tag.
    invariant every at in 0..listed { 0 <= room[at] < table.size }
    decreases room.size + 1 - turn

    holder = if turn == 0 { none } else { room[turn - 1] }
    prove if holder is some(object) { table[object].tag() == before[object].tag() }
    held = if holder is some(object) { slots_of(object, table[object].tag()) } else { slots }
    spec holders = room[..turn]
    prove visited + held == slots + slots_held_by(holders, before, slots_of)
    for position, slot in held {
      spec so_far = visited + held[..position]
      spec step = release_sparing_singly.after(turn, position)

      invariant turn <= listed <= room.size and room[..turn] == holders
      invariant is_partway(table, before, slots, so_far, room[..listed], spared, slots_of)
      invariant table == step.trial and room == step.room and listed == step.listed
      invariant every at in 0..listed { 0 <= room[at] < table.size }

      object = slot else continue
      spec done = visited + held[..position]
      prove uses_of(object, done) < uses_of(object, visited + held)
      proof covers_a_slot(object, turn, listed, done, table, before, slots, room, spared, slots_of)
      release_slot(edit table, object, spared, edit room, edit listed) catch obstacle {
        // This undoes the turn so far, and then the earlier turns. It's proved not to fail.
        {
          retain_slots(edit table, held[..position])
          if turn > 0 {
            proof same_tags_give_the_same_slots(room[..turn - 1], table, before, slots_of)
            undo_turns(edit table, slots, room[..turn - 1], slots_of)
          }
        } catch _ {
          prove false
        }

        fail Refusal { problem: obstacle.problem(object, table), position, holder }
      }
    }

    spec visited = visited + held
    turn += 1
  }

  listed
}

// Gives back what was released from the collection's slots and from those of the holders. A release
// never saturates a count, so a retain undoes it exactly.
//
// It's inline so that its caller's invariants save its bounds checks too.
inline fn undo_turns(edit table: [Header], slots: [Slot], holders: [Int], slots_of: SlotsOf)
    fails Obstacle {
  spec before = old table
  spec released = slots + slots_held_by(holders, before, slots_of)

  proved require every holder in holders { 0 <= holder < table.size }
  claim if are_in_table(released, table.size) { succeeds }
  claim if succeeds { has_retained(table, before, released) }

  // Any order would restore the counts. Reverse suits the proof, since what's left to give back is
  // then always what the first few turns released.
  for at, holder in reverse holders {
    invariant is_undone_from(at, holders, table, before, slots_of)

    held = slots_of(holder, table[holder].tag())
    prove table[holder].tag() == before[holder].tag()
    prove slots_held_by(holders[..at + 1], before, slots_of)
      == slots_held_by(holders[..at], before, slots_of) + held
    retain_slots(edit table, held)
  }

  retain_slots(edit table, slots)
}

// A Problem without its numbers, since an object's count isn't known until the call is undone.
type Obstacle = not_in_table | at_zero | no_room

// Removes one reference, and lists the object if that was its last and it isn't spared. If it
// fails, it changes nothing.
fn release_slot(
  edit table: [Header],
  object: Int,
  spared: Slot,
  edit room: [Int],
  edit listed: Size,
) fails Obstacle {
  require listed <= room.size
  claim old listed <= listed <= room.size

  // This keeps the two invariants in `release_sparing` that save a bounds check.
  claim every at in 0..listed {
    if at < old listed { room[at] == (old room)[at] } else { 0 <= room[at] < table.size }
  }

  var header = table.get(object) else fail :not_in_table
  verdict = header.release() catch _ { fail :at_zero }
  if verdict is :free and spared != object {
    if listed == room.size { fail :no_room }
    room[listed] = object
    listed += 1
  }

  table[object] = header
}

// `table` is as it was before the call.
fn Obstacle.problem(self, object: Int, table: [Header]) -> Problem {
  proved require if self is :at_zero { 0 <= object < table.size }

  match self {
    :not_in_table => :not_in_table(object)
    :no_room => :no_room(object)
    :at_zero => {
      // The earlier slots took all of its references, and this one asked for another.
      count = table[object].count()
      :underflow(object, Underflow { count, requested: count + 1 })
    }
  }
}

// Every caller proves that this doesn't fail. That can't be a `proved require`, since `undo_turns`
// would then need one that calls `slots_of`. This package's proofs would pass, but not those of a
// program that uses it (slow/caller.sh). It's inline to keep a small refusal quick.
inline fn retain_slots(edit table: [Header], slots: [Slot]) fails Obstacle {
  claim fails == not are_in_table(slots, table.size)
  claim if succeeds { has_retained(table, old table, slots) }

  for slot in slots {
    object = slot else continue
    edit header = table.get(object) else fail :not_in_table
    header.retain()
  }
}
