// Walks a count over its whole range, one reference at a time, and compares it with the bulk calls.

import refcount { Header, max_count }

fn check(holds: Bool, rule: Str) {
  if not holds { panic("broken: {rule}") }
}

fn main() {
  tag: u32 = 0xffff_ffff
  var single = Header(tag), bulk = Header(tag)

  // This is the most that a new object can gain and still be mortal.
  climb = max_count - 2
  for _ in 0..climb { single.retain() }
  bulk.retain_many(climb)
  check(single == bulk and single.word == 0xffff_ffff_7fff_fffe, "both stop just below the top")

  var immortal = copy single
  immortal.retain()
  check(immortal.word == 0xffff_ffff_ffff_ffff, "one more retain saturates")

  for _ in 0..climb { check(single.release() is :keep, "an object in use is kept") }
  check(single.release() is :free, "the last release frees")
  check(bulk.release_many(climb + 1) is :free, "the bulk release frees")
  check(single == bulk and single.word == 0xffff_ffff_0000_0000, "both end at zero")
}
