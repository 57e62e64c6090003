// Laws about several calls together, which say that the harms a runtime fears never happen. The
// package's users can't import this file.

import ./refcount {
  Amount, Header, Slot, SlotsOf, Verdict, are_freed_in_turn, are_in_table, asks_too_much,
  has_references_for, max_count, release_collection, replace_slot, slots_held_by, uses_of,
}

part runtime_laws, proofs/runtime_lemmas

// A runtime that stores a header as a raw word can always read it back.
pub proof fn stored_word_reads_back(header: Header) {
  claim Header.from_word(header.word) == header
}

// Every claim about a bulk call is for an Amount, so a narrower type would shrink them all. A
// proof's Ints are unbounded, which is why this names the largest that a caller can have.
pub proof fn amount_excludes_only_negatives(n: Int) {
  claim (Amount.of(n) is not none) == (0 <= n <= Int.max_value())
}

pub type Step = retain | release | retain_many(Amount) | release_many(Amount)

// Follows a new object through any steps, beside an exact count of the references that are held.
// Returns whether no harm came to it. The steps can stop anywhere, so this covers every point in a
// run. A retain at zero counts as a revival, after which the object may be freed again.
pub fn is_freed_at_the_right_time(tag: u32, steps: [Step]) -> ProofOnly<Bool> {
  claim result

  // `result` says nothing about a run that doesn't return.
  claim never panics
  claim terminates

  var header = Header(tag)
  spec var held = 1
  spec var reached_top = false
  spec var wrongly_freed = false  // It was in use, immortal or already at zero.
  spec var leaked = false         // It lost its last reference while mortal, and was kept.
  spec var misjudged = false      // A fair step was refused, or a release of too many was accepted.
  spec var misreported = false    // An Underflow had the wrong numbers.
  for step in steps {
    invariant header.tag() == tag and header.is_saturated() == reached_top
    invariant reached_top or header.count() == held

    // The header agrees with the exact count, so no harm has happened yet.
    invariant not (wrongly_freed or leaked or misjudged or misreported)

    // The exact count alone says how a step should end. The header has no say in it.
    spec is_too_many = not reached_top and held + change(step) < 0
    spec is_last = not reached_top and held > 0 and held + change(step) == 0
    verdict = apply(edit header, step) catch error {
      spec misjudged = misjudged or not is_too_many
      spec misreported = misreported or error.count != held or error.requested != -change(step)
      continue
    }

    spec misjudged = misjudged or is_too_many
    spec wrongly_freed = wrongly_freed or (verdict is :free and not is_last)
    spec leaked = leaked or (verdict is :keep and is_last)
    spec held += change(step)
    spec reached_top = reached_top or held >= max_count
  }

  proof_only(
    not (wrongly_freed or leaked or misjudged or misreported)
      and header.tag() == tag
      and header.is_saturated() == reached_top
      and (reached_top or header.count() == held),
  )
}

pub fn apply(edit header: Header, step: Step) -> Verdict {
  match step {
    :retain => header.retain()
    :retain_many(n) => header.retain_many(n)
    :release => return header.release()
    :release_many(n) => return header.release_many(n)
  }

  :keep
}

spec fn change(step: Step) -> Int {
  match step {
    :retain => 1
    :retain_many(n) => n
    :release => -1
    :release_many(n) => -n
  }
}
