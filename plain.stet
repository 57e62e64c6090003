// The plain versions of the bulk operations, which go one reference at a time. They define what the
// bulk operations mean, and only proofs and tests call them.
//
// `same as` says nothing about a call whose plain version panics or never ends, so each rules that
// out.

part of refcount

fn Header.retain_singly(edit self, n: Amount) {
  claim never panics
  claim terminates

  for _ in 0..n { @retain() }
}

// Works on a copy, so that the header is left as it was if any one of the releases is refused.
fn Header.release_singly(edit self, n: Amount) -> Verdict fails Underflow {
  claim never panics
  claim terminates

  var trial = self, verdict = Verdict.keep
  for _ in 0..n {
    verdict = trial.release() catch _ { fail Underflow { count: @count(), requested: n } }
  }

  self = trial
  verdict
}

// Works on a copy too, so that the table is left as it was if a slot is refused.
fn retain_collection_singly(edit table: [Header], slots: [Slot]) fails Refusal {
  claim never panics
  claim terminates

  var trial = copy table
  for position, slot in slots {
    object = slot else continue
    edit header = trial.get(object)
      else fail Refusal { problem: :not_in_table(object), position, holder: none }
    header.retain()
  }

  table.copy_from(trial)
}
