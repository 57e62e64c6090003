// The plain versions of the bulk operations, which go one reference at a time. They define what the
// bulk operations mean, and only proofs and tests call them.
//
// `same as` says nothing about a call whose plain version panics or never ends, so each rules that
// out.

part of refcount

fn Header.retain_singly(edit self, n: Amount) {
  claim never panics
  claim terminates

  for _ in 0..n { @retain() }
}

// Works on a copy, so that the header is left as it was if any one of the releases is refused.
fn Header.release_singly(edit self, n: Amount) -> Verdict fails Underflow {
  claim never panics
  claim terminates

  var trial = self, verdict = Verdict.keep
  for _ in 0..n {
    verdict = trial.release() catch _ { fail Underflow { count: @count(), requested: n } }
  }

  self = trial
  verdict
}

// Works on a copy too, so that the table is left as it was if a slot is refused.
fn retain_collection_singly(edit table: [Header], slots: [Slot]) fails Refusal {
  claim never panics
  claim terminates

  var trial = copy table
  for position, slot in slots {
    object = slot else continue
    edit header = trial.get(object)
      else fail Refusal { problem: :not_in_table(object), position, holder: none }
    header.retain()
  }

  table.copy_from(trial)
}

fn release_collection_singly(
  edit table: [Header],
  slots: [Slot],
  slots_of: SlotsOf,
  edit room: [Int],
) -> Int fails Refusal {
  claim never panics
  claim terminates

  release_sparing_singly(edit table, slots, none, slots_of, edit room)
}

// Turn 0 releases the collection's own slots, and each later turn those of the next listed object.
// The spared object is never listed.
fn release_sparing_singly(
  edit table: [Header],
  slots: [Slot],
  spared: Slot,
  slots_of: SlotsOf,
  edit room: [Int],
) -> Int fails Refusal {
  claim never panics
  claim terminates

  var trial = copy table, listed: Size = 0, turn: Size = 0
  while turn <= listed {
    invariant listed <= room.size and trial.size == table.size
    decreases room.size + 1 - turn

    holder = if turn == 0 { none } else { room[turn - 1] }
    held = if holder is some(object) { slots_of(object, table[object].tag()) } else { slots }
    for position, slot in held {
      object = slot else continue
      if not (0 <= object < table.size) {
        fail Refusal { problem: :not_in_table(object), position, holder }
      }

      verdict = trial[object].release() catch _ {
        count = table[object].count()
        problem = Problem.underflow(object, Underflow { count, requested: count + 1 })
        fail Refusal { problem, position, holder }
      }

      if verdict is :free and spared != object {
        if listed == room.size { fail Refusal { problem: :no_room(object), position, holder } }
        room[listed] = object
        listed += 1
      }
    }

    turn += 1
  }

  table.copy_from(trial)
  listed
}

// The new value is spared, since it has another reference to come.
fn replace_slot_singly(
  edit table: [Header],
  old_value: Slot,
  new_value: Slot,
  slots_of: SlotsOf,
  edit room: [Int],
) -> Int fails ReplaceRefusal {
  claim never panics
  claim terminates

  if new_value is some(number) and table.get(number) is none {
    fail ReplaceRefusal { problem: :not_in_table(number), site: :new_value }
  }

  listed = release_sparing_singly(
    edit table,
    [old_value],
    new_value,
    slots_of,
    edit room,
  ) catch refusal {
    holder = refusal.holder else fail ReplaceRefusal { problem: refusal.problem, site: :old_value }
    fail ReplaceRefusal { problem: refusal.problem, site: :held(holder, refusal.position) }
  }

  if new_value is some(object) { table[object].retain() }
  listed
}
