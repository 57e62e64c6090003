// Replaces the value in one slot, as an assignment does. The call does all of its job or none of
// it.

part of refcount

// Where a replacement found a problem. `held` is a slot of an object that was being freed.
pub type Site = old_value | new_value | held(holder: Int, position: Size)

// Why a replacement was refused, and where.
pub data ReplaceRefusal { problem: Problem, site: Site }

ReplaceRefusal is Shown {
  fn text(self) -> Text {
    site = match @site {
      :old_value => "the old value"
      :new_value => "the new value"
      :held(holder, position) => "position {position} of object {holder}"
    }

    "refused at {site}: {@problem.reason()}"
  }
}

// Releases the old value as a collection of that one slot, and adds a reference to the new value,
// which is never freed. Lists the objects to free at the start of `room`, and returns how many
// there are. The caller then writes the slot.
//
// If it fails, every header is as it was, and whatever is in `room` means nothing.
pub fn replace_slot(
  edit table: [Header],
  old_value: Slot,
  new_value: Slot,
  slots_of: SlotsOf,
  edit room: [Int],
) -> Int fails ReplaceRefusal {
  claim never allocates
  claim never frees

  if new_value is some(number) and not (0 <= number < table.size) {
    fail ReplaceRefusal { problem: :not_in_table(number), site: :new_value }
  }

  // The retain comes last. If it came first, it could saturate in a call that's then refused, or
  // make up for a reference that the new object never had.
  listed = release_sparing(edit table, [old_value], new_value, slots_of, edit room) catch refusal {
    site: Site = if refusal.holder is some(holder) {
      :held(holder, refusal.position)
    } else {
      :old_value
    }

    fail ReplaceRefusal { problem: refusal.problem, site }
  }

  if new_value is some(object) { table[object].retain() }
  listed
}
