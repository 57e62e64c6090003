import refcount { Header, max_count }

// These calls take milliseconds. If any went one reference at a time, they would take hours, and
// the test would run out of time.
test "a bulk call's time doesn't grow with n" {
  climb = max_count - 2
  for _ in 0..10_000 {
    var header = Header(7)
    header.retain_many(climb)
    expect header.release_many(max_count) fails
    expect header.release_many(climb) == :keep
    expect header == Header(7)

    header.retain_many(Int.max_value())
    expect header.is_saturated()
    header.retain_many(Int.max_value())
    expect header.release_many(Int.max_value()) == :keep
  }
}
