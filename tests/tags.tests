// Plays a runtime that keeps no tags of its own, and picks an object's slots by the tag it's given.

import refcount { Header, Refusal, ReplaceRefusal, Slot, release_collection, replace_slot }

const string_tag = 2

fn slots_among(words: [Slot], tag: u32) -> [Slot] {
  if tag == string_tag { [] } else { words }
}

// A string's word isn't in the table, so a call that took it for a slot would be refused.
type Objects {
  table: List<Header> = [Header(1), Header(2), Header(4_294_967_295), Header(2)],
  words: List<List<Slot>> = [[1, 2], [99], [3], [99]],
}

// Each of these returns the objects to free.
fn Objects.release(edit self, slots: [Slot], room_size: Int) -> List<Int> fails Refusal {
  var room = List.filled(room_size, -1)
  listed = release_collection(
    edit @table,
    slots,
    (object, tag) => slots_among(@words[object], tag),
    edit room,
  )
  copy room[..listed]
}

fn Objects.assign(edit self, old_value: Slot, new_value: Slot, room_size: Int) -> List<Int>
    fails ReplaceRefusal {
  var room = List.filled(room_size, -1)
  listed = replace_slot(
    edit @table,
    old_value,
    new_value,
    (object, tag) => slots_among(@words[object], tag),
    edit room,
  )
  copy room[..listed]
}

test "a release gives each object's tag" {
  var objects = Objects {}
  expect objects.release([0], 4) == [0, 1, 2, 3]
  expect objects.table.map(header => header.count()) == [0, 0, 0, 0]
  expect objects.table.map(header => header.tag()) == [1, 2, 4_294_967_295, 2]
}

test "a replacement gives each object's tag, and so does undoing a call" {
  var objects = Objects {}
  start = copy objects.table
  expect objects.release([0], 3) fails Refusal { problem: :no_room(3), position: 0, holder: 2 }
  expect objects.table == start

  expect objects.assign(0, none, 3) fails ReplaceRefusal { problem: :no_room(3), site: :held(2, 0) }
  expect objects.table == start

  expect objects.assign(0, 3, 3) == [0, 1, 2]
  expect objects.table.map(header => header.count()) == [0, 0, 0, 1]
}
