// Plays a runtime that keeps no tags of its own, and picks an object's slots by the tag it's given.

import refcount { Header, Refusal, ReplaceRefusal, Slot }
import ./helpers { assign_by, release_by }

const string_tag = 2

// Objects 1 and 3 are strings. Their word isn't in the table, so a call that took it for a slot
// would be refused.
const start: List<Header> = [Header(1), Header(2), Header(4_294_967_295), Header(2)]
const words: List<List<Slot>> = [[1, 2], [99], [3], [99]]

fn slots_of(object: Int, tag: u32) -> [Slot] {
  if tag == string_tag { [] } else { words[object] }
}

test "a release gives each object's tag" {
  var table = copy start
  expect release_by(edit table, [0], slots_of) == [0, 1, 2, 3]
  expect table.map(header => header.count()) == [0, 0, 0, 0]
  expect table.map(header => header.tag()) == [1, 2, 4_294_967_295, 2]
}

test "a replacement gives each object's tag, and so does undoing a call" {
  var table = copy start
  expect release_by(edit table, [0], slots_of, room_size: 3) fails Refusal {
    problem: :no_room(3),
    position: 0,
    holder: 2,
  }

  expect table == start

  expect assign_by(edit table, 0, none, slots_of, room_size: 3) fails ReplaceRefusal {
    problem: :no_room(3),
    site: :held(2, 0),
  }

  expect table == start

  expect assign_by(edit table, 0, 3, slots_of, room_size: 3) == [0, 1, 2]
  expect table.map(header => header.count()) == [0, 0, 0, 1]
}
