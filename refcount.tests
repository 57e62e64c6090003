fn header_of(word: u64) -> Header { Header.from_word(word) else panic("not a header") }

test "a new object has its tag and one reference" {
  expect Header(7).word == 0x0000_0007_0000_0001
  expect Header(0xffff_ffff).word == 0xffff_ffff_0000_0001
}

test "each field is read from its own bits" {
  mortal = header_of(0xdead_beef_7fff_fffe)
  expect mortal.tag() == 0xdead_beef and mortal.count() == 0x7fff_fffe and not mortal.is_saturated()

  immortal = header_of(0x0000_0000_8000_0005)
  expect immortal.tag() == 0 and immortal.count() == 5 and immortal.is_saturated()
}

test "a count at the top needs its saturation bit" {
  expect Header.from_word(0x0000_0007_7fff_ffff) is none
  expect Header.from_word(0x0000_0007_ffff_ffff) is not none
}
