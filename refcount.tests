import ./tests/helpers { header_of }

test "a new object has its tag and one reference" {
  expect Header(7).word == 0x0000_0007_0000_0001
  expect Header(0xffff_ffff).word == 0xffff_ffff_0000_0001
}

test "each field is read from its own bits" {
  mortal = header_of(0xdead_beef_7fff_fffe)
  expect mortal.tag() == 0xdead_beef and mortal.count() == 0x7fff_fffe and not mortal.is_saturated()

  immortal = header_of(0x0000_0000_8000_0005)
  expect immortal.tag() == 0 and immortal.count() == 5 and immortal.is_saturated()
}

test "a count at the top needs its saturation bit" {
  expect Header.from_word(0x0000_0007_7fff_ffff) is none
  expect Header.from_word(0x0000_0007_ffff_ffff) is not none
}

test "only the last release says to free the object" {
  var header = Header(7)
  header.retain()
  expect header.word == 0x0000_0007_0000_0002
  expect header.release() == :keep
  expect header.release() == :free
  expect header.word == 0x0000_0007_0000_0000
}

test "a release at zero is refused, and borrows nothing from the tag" {
  var header = header_of(0x0000_0007_0000_0000)
  expect header.release() fails Underflow { count: 0, requested: 1 }
  expect header.word == 0x0000_0007_0000_0000
}

test "an object at zero can be retained again" {
  var header = header_of(0x0000_0007_0000_0000)
  header.retain()
  expect header == Header(7)
}

test "an object that's retained after its last release is reported free again" {
  n = each(1, 1000)
  var header = Header(7)
  expect header.release() == :free
  header.retain_many(n)
  expect header.release_many(n) == :free
}

test "the retain that reaches the top saturates, and the one before doesn't" {
  var header = header_of(0xffff_ffff_7fff_fffd)
  header.retain()
  expect header.word == 0xffff_ffff_7fff_fffe
  header.retain()
  expect header.word == 0xffff_ffff_ffff_ffff
}

test "a saturated header is frozen, whatever its count" {
  word = 0x0000_0007_8000_0000 | each(u64(0), 1, 0x7fff_fffe, 0x7fff_ffff)
  var header = header_of(word)
  header.retain()
  expect header.word == word
  expect header.release() == :keep
  expect header.word == word

  n = each(0, 1, 0x7fff_ffff, Int.max_value())
  header.retain_many(n)
  expect header.word == word
  expect header.release_many(n) == :keep
  expect header.word == word
}

expect "{Underflow { count: 3, requested: 5 }}" == "can't release 5 from a reference count of 3"

test "an Underflow's message has the largest count and amount in full" {
  var header = header_of(0x0000_0007_7fff_fffe), message = ""
  _ = header.release_many(Int.max_value()) catch error { message = "{error}" }
  expect message == "can't release 9223372036854775807 from a reference count of 2147483646"
}

test "both numbers can be read back from an Underflow's message" (error: Underflow) {
  message = "{error}"
  expect message.words().filter_map(word => word.to_int()) == [error.requested, error.count]
}

test "a bulk retain saturates exactly when it reaches the top" {
  (n, word) = each(
    (0, 0x0000_0007_0000_0001),
    (1000, 0x0000_0007_0000_03e9),
    (0x7fff_fffd, 0x0000_0007_7fff_fffe),
    (0x7fff_fffe, 0x0000_0007_ffff_ffff),
    (0x7fff_ffff, 0x0000_0007_ffff_ffff),
    (0x1_0000_0000, 0x0000_0007_ffff_ffff),
    (Int.max_value(), 0x0000_0007_ffff_ffff),
  )

  var header = Header(7)
  header.retain_many(n)
  expect header.word == word
}

test "a bulk release says to free the object only when it removes the last reference" {
  var header = header_of(0x0000_0007_7fff_fffe)
  expect header.release_many(0x7fff_fffc) == :keep
  expect header.word == 0x0000_0007_0000_0002
  expect header.release_many(2) == :free
  expect header.word == 0x0000_0007_0000_0000
}

test "releasing what a bulk retain added keeps the object, until one more release" {
  var header = Header(3)
  header.retain_many(1000)
  expect header.release_many(1000) == :keep and header.count() == 1
  expect header.release() == :free
}

test "a bulk release of too many removes none" {
  n = each(4, 5, 0x8000_0003, 0x1_0000_0003, Int.max_value())
  var header = header_of(0x0000_0007_0000_0003)
  expect header.release_many(n) fails Underflow { count: 3, requested: n }
  expect header.word == 0x0000_0007_0000_0003
}

test "releasing nothing doesn't free an object a second time" {
  var header = Header(7)
  expect header.release() == :free
  expect header.release_many(0) == :keep
  expect header.word == 0x0000_0007_0000_0000
}

test "a negative number isn't an amount" {
  expect Amount.of(each(-1, Int.min_value())) is none
  expect Amount.of(0) == 0
}
