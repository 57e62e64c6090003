// Checks that a bulk call on a single header takes constant time. test/large_table.stet times the
// calls on a table.

import refcount { Header, max_count }

// These calls take milliseconds. If any went one reference at a time, they would take hours, and
// the test would run out of time.
test "a bulk call's time doesn't grow with n" {
  climb = max_count - 2
  for _ in 0..10_000 {
    var header = Header(7)
    header.retain_many(climb)
    expect header.release_many(max_count) fails
    expect header.release_many(climb) == :keep
    expect header == Header(7)

    header.retain_many(Int.max_value())
    expect header.is_saturated()
    header.retain_many(Int.max_value())
    expect header.release_many(Int.max_value()) == :keep
  }
}

// A loop could hide in just one of a call's outcomes, or behind a test of n. If this runs out of
// time, look for such a loop before you raise its limit.
test "every outcome of a bulk call is quick, at every power of two" {
  for _ in 0..10_000 {
    for bits in 1..31 {
      n = 1 << bits
      var mortal = Header(7)
      mortal.retain_many(n)
      expect mortal.release_many(n + 2) fails
      expect mortal.release_many(n) == :keep
      mortal.retain_many(n - 1)
      expect mortal.release_many(n) == :free

      var immortal = Header(7)
      immortal.retain_many(max_count - 1 - n)
      immortal.retain_many(n)
      expect immortal.is_saturated()
      immortal.retain_many(n)
      expect immortal.release_many(n) == :keep
    }
  }
}
