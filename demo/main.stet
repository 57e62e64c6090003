// A corner of a runtime: a string that fills an array, and is freed once nothing refers to it.

import refcount { Header, max_count }

const string_tag = 3

fn report(event: Str, header: Header) {
  count = if header.is_saturated() { "immortal" } else { "count {header.count()}" }
  Console.print("{event}: tag {header.tag()}, {count}")
}

fn main() {
  var greeting = Header(string_tag)
  report("new string", greeting)

  // An array holds the string in every slot, which takes one call however long it is.
  slots = List.filled(1000, "hello")
  greeting.retain_many(slots.size)
  report("stored in {slots.size} slots", greeting)

  // A runtime with a bug releases too many. It's told so, and the count is as it was.
  _ = greeting.release_many(5000) catch e { Console.print("refused: {e}") }

  if greeting.release_many(slots.size) is :keep { report("array freed", greeting) }
  if greeting.release() is :free { report("string freed", greeting) }

  // Another string gets more references than a header can count, so it's never freed.
  var empty = Header(string_tag)
  empty.retain_many(max_count)
  if empty.release_many(max_count) is :keep { report("popular string", empty) }
}
