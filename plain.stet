// The plain versions of the bulk operations, which go one reference at a time. They define what the
// bulk operations mean, and only proofs and tests call them.
//
// `same as` says nothing about a call whose plain version panics or never ends, so each rules that
// out.

part of refcount

fn Header.retain_singly(edit self, n: Amount) {
  claim never panics
  claim terminates

  for _ in 0..n { @retain() }
}

// Works on a copy, so that the header is left as it was if any one of the releases is refused.
fn Header.release_singly(edit self, n: Amount) -> Verdict fails Underflow {
  claim never panics
  claim terminates

  var trial = self, verdict = Verdict.keep
  for _ in 0..n {
    verdict = trial.release() catch _ { fail Underflow { count: @count(), requested: n } }
  }

  self = trial
  verdict
}
