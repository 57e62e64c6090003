// Retains and releases whole collections, against the runtime's table of headers. Each call does
// all of its job or none of it.

part of refcount

// The number of an object in the table, or none if the slot is empty.
pub type Slot = Int?

pub type Problem = not_in_table(Int)

// Why a call was refused, and at which slot. `holder` is the object that holds the slot, or none if
// it's one of the collection's own.
pub data Refusal { problem: Problem, position: Size, holder: Int? }

Refusal is Shown {
  fn text(self) -> Text {
    owner = if @holder is some(object) { "object {object}" } else { "the collection" }
    reason = match @problem {
      :not_in_table(number) => "{number} isn't in the table"
    }

    "refused at position {@position} of {owner}: {reason}"
  }
}

// Adds a reference to the object in each slot, and none to what those objects hold. Fails, and adds
// none, if a slot's number isn't in the table.
pub fn retain_collection(edit table: [Header], slots: [Slot]) fails Refusal {
  spec before = old table

  claim same as retain_collection_singly
  claim fails == not are_in_table(slots, table.size)
  claim if fails { table == before }
  claim if succeeds {
    every object in 0..table.size {
      has_gained(table[object], before[object], uses_of(object, slots))
    }
  }

  claim never allocates
  claim never frees

  // Saturation can't be undone, so every slot is checked before any count changes.
  for position, slot in slots {
    spec trial = retain_collection_singly.after(position).trial

    invariant trial.size == table.size and every object in 0..table.size {
      has_gained(trial[object], before[object], uses_of(object, slots[..position]))
    }

    if slot is some(number) and not (0 <= number < table.size) {
      fail Refusal { problem: :not_in_table(number), position, holder: none }
    }
  }

  retain_slots(edit table, slots)
}

fn retain_slots(edit table: [Header], slots: [Slot]) {
  spec before = old table

  proved require are_in_table(slots, table.size)
  claim every object in 0..table.size {
    has_gained(table[object], before[object], uses_of(object, slots))
  }

  for position, slot in slots {
    invariant every object in 0..table.size {
      has_gained(table[object], before[object], uses_of(object, slots[..position]))
    }

    if slot is some(object) { table[object].retain() }
  }
}

spec fn are_in_table(slots: [Slot], size: Int) -> Bool {
  every slot in slots {
    if slot is some(number) { 0 <= number < size }
  }
}

// How many of the slots have this object.
spec fn uses_of(object: Int, slots: [Slot]) -> Int {
  slots.count(slot => slot is some(number) and number == object)
}

// Whether a header is the one from before, with n more references.
spec fn has_gained(header: Header, before: Header, n: Int) -> Bool {
  if before.is_saturated() { return header == before }
  header.tag() == before.tag()
    and header.count() == min(before.count() + n, max_count)
    and header.is_saturated() == (header.count() == max_count)
}
