// Laws about a whole run of calls, which say that the harms a runtime fears never happen. The
// package's users can't import this file.

import ./refcount { Amount, Header, Verdict, max_count }

pub type Step = retain | release | retain_many(Amount) | release_many(Amount)

// Follows a new object through any steps, beside an exact count of the references that are held.
// Returns whether it was never freed while in use, never leaked unless it had saturated, and
// refused just the releases of more than was held, with the true numbers.
pub fn is_freed_at_the_right_time(tag: u32, steps: [Step]) -> ProofOnly<Bool> {
  claim result

  var header = Header(tag)
  spec var held = 1
  spec var reached_top = false
  spec var freed_in_use = false
  spec var leaked = false
  spec var misjudged = false
  spec var misreported = false
  for step in steps {
    invariant header.is_saturated() == reached_top
    invariant reached_top or header.count() == held

    // The header agrees with the exact count, so no harm has happened yet.
    invariant not (freed_in_use or leaked or misjudged or misreported)

    // The exact count alone says whether a step should be refused. The header has no say in it.
    spec is_too_many = not reached_top and held + change(step) < 0
    verdict = apply(edit header, step) catch error {
      spec misjudged = misjudged or not is_too_many
      spec misreported = misreported or error.count != held or error.requested != -change(step)
      continue
    }

    spec misjudged = misjudged or is_too_many
    spec held += change(step)
    spec reached_top = reached_top or held >= max_count
    spec freed_in_use = freed_in_use or (verdict is :free and held != 0)
    spec leaked =
      leaked or (change(step) < 0 and held == 0 and not reached_top and verdict is :keep)
  }

  proof_only(
    not (freed_in_use or leaked or misjudged or misreported)
      and header.is_saturated() == reached_top,
  )
}

pub fn apply(edit header: Header, step: Step) -> Verdict {
  match step {
    :retain => header.retain()
    :retain_many(n) => header.retain_many(n)
    :release => return header.release()
    :release_many(n) => return header.release_many(n)
  }

  :keep
}

spec fn change(step: Step) -> Int {
  match step {
    :retain => 1
    :retain_many(n) => n
    :release => -1
    :release_many(n) => -n
  }
}
