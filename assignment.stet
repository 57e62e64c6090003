// Replaces the value in one slot, as an assignment does. The call does all of its job or none of
// it.

part of refcount

// Where a replacement found a problem. `held` is a slot of an object that was being freed.
pub type Site = old_value | new_value | held(holder: Int, position: Size)

// Why a replacement was refused, and where.
pub data ReplaceRefusal { problem: Problem, site: Site }

ReplaceRefusal is Shown {
  fn text(self) -> Text {
    site = match @site {
      :old_value => "the old value"
      :new_value => "the new value"
      :held(holder, position) => "position {position} of object {holder}"
    }

    "refused at {site}: {@problem.reason()}"
  }
}

// Releases the old value as a collection of that one slot, and adds a reference to the new value,
// which is never freed. Lists the objects to free at the start of `room`, and returns how many
// there are. The caller then writes the slot. If it's an object's slot, that object must be held
// from outside until then, so retain it first if no variable reaches it.
//
// If it fails, every header is as it was, and whatever is in `room` means nothing.
pub fn replace_slot(
  edit table: [Header],
  old_value: Slot,
  new_value: Slot,
  slots_of: SlotsOf,
  edit room: [Int],
) -> Int fails ReplaceRefusal {
  spec before = old table

  claim same as replace_slot_singly
  claim keeps_tags_and_immortals(table, before)
  claim if fails { table == before }
  claim if succeeds {
    0 <= result <= room.size and lists_the_freed(room[..result], table, before, none)
  }

  claim if succeeds {
    has_replaced(
      table,
      before,
      [old_value] + slots_held_by(room[..result], before, slots_of),
      new_value,
    )
  }

  // The slot is never left holding an object that's freed.
  claim if succeeds and new_value is some(object) {
    0 <= object < table.size
      and not room[..result].has(object)
      and (table[object].is_saturated() or table[object].count() > 0)
  }

  claim if not are_in_table([new_value], table.size) { fails }
  claim if fails refusal {
    (refusal.site is :new_value) == not are_in_table([new_value], table.size)
  }

  claim if succeeds {
    are_freed_in_turn(room[..result], [old_value], before, slots_of)
  }

  claim if fails refusal {
    if refusal.problem is :no_room(_) {
      room.size < table.size
    } else {
      refusal.site is :new_value or asks_too_much([old_value], room, before, slots_of)
    }
  }

  claim never allocates
  claim never frees

  if new_value is some(number) and not (0 <= number < table.size) {
    fail ReplaceRefusal { problem: :not_in_table(number), site: :new_value }
  }

  // The retain comes last. If it came first, it could saturate in a call that's then refused, or
  // make up for a reference that the new object never had.
  listed = release_sparing(edit table, [old_value], new_value, slots_of, edit room) catch refusal {
    site: Site = if refusal.holder is some(holder) {
      :held(holder, refusal.position)
    } else {
      :old_value
    }

    fail ReplaceRefusal { problem: refusal.problem, site }
  }

  if new_value is some(object) { table[object].retain() }
  listed
}
