// Runs the calls on collections, and replacements, against a chain of ten million objects. A call
// that took time for the whole table would need hours here, and one that recursed would run out of
// stack.
//
// It's also the only place that checks the claims that a release and a replacement never allocate
// or free, since those need a program that builds the calls. So keep a call of each.

import refcount {
  Header, Refusal, ReplaceRefusal, Slot, release_collection, replace_slot, retain_collection,
}

const size = 10_000_000
const calls = 1_000_000
const node_tag = 7
const string_tag = 2

type Chain { table: List<Header>, links: List<Slot>, room: List<Int> }

// Each object has one reference, and links to the next. The last one's link isn't in the table.
fn Chain.new() -> Chain {
  Chain {
    table: List.filled(size, Header(node_tag)),
    links: List.filled_by(size, object => some(object + 1)),
    room: List.filled(size, -1),
  }
}

// A chain ends at a string, whose link isn't a slot.
fn link_of(object: Int, tag: u32, links: [Slot]) -> [Slot] {
  // Every object has a link, so no run returns here. But the package's claims are proved with this
  // function, for any links, and they need it never to panic.
  if not (0 <= object < links.size) { return [] }

  if tag == string_tag { [] } else { links[object..object + 1] }
}

fn Chain.is_as_new(self) -> Bool { @table.all(header => header == Header(node_tag)) }

// Whether the list has the first n objects, in order.
fn Chain.lists_the_first(self, n: Int) -> Bool { @room[..n] == List.filled_by(n, object => object) }

fn Chain.release(edit self, slots: [Slot]) -> Int fails Refusal {
  release_collection(edit @table, slots, (object, tag) => link_of(object, tag, @links), edit @room)
}

fn Chain.refusal(edit self, slots: [Slot]) -> Refusal? {
  _ = @release(slots) catch refusal { return refusal }
  none
}

fn Chain.assign(edit self, old_value: Slot, new_value: Slot) -> Int fails ReplaceRefusal {
  replace_slot(
    edit @table,
    old_value,
    new_value,
    (object, tag) => link_of(object, tag, @links),
    edit @room,
  )
}

fn check(holds: Bool, rule: Str) {
  if not holds { panic("broken: {rule}") }
}

fn timed<E>(job: Str, run: fn() fails E) fails E {
  start = Clock.monotonic()
  run()
  elapsed = Clock.monotonic() - start
  Console.print("{job}: {elapsed}")
  check(elapsed < 10s, "{job} takes under 10 seconds")
}

fn run_collections_that_free_nothing() {
  var chain = Chain()

  timed("a million retains and releases", () => {
    for _ in 0..calls {
      retain_collection(edit chain.table, [5])
      check(chain.release([5]) == 0, "an object in use is kept")
    }
  })

  timed("a million small refusals", () => {
    var refused = 0
    for _ in 0..calls {
      retain_collection(edit chain.table, [5, size]) catch _ { refused += 1 }
      refused += Int(chain.refusal([5, 5]) is not none)
      refused += Int(chain.refusal([size - 3]) is not none)
    }

    check(refused == 3 * calls, "each is refused")
  })

  timed("a refusal at the end of the chain", () => {
    expected = Refusal { problem: :not_in_table(size), position: 0, holder: size - 1 }
    check(chain.refusal([0]) == expected, "the last object's slot is refused")
  })

  timed("a collection of every object", () => {
    everything = List.filled_by(size, object => some(object))
    retain_collection(edit chain.table, everything)
    check(chain.refusal(everything + [-1]) is not none, "its last slot is refused")
    check(chain.release(everything) == 0, "every object is kept")
  })

  check(chain.is_as_new(), "every count is still 1")
}

fn run_a_release_of_the_chain() {
  var chain = Chain()
  chain.table[size - 1] = Header(string_tag)

  timed("freeing a chain that ends in a string", () => {
    check(chain.release([0]) == size, "every object is freed")
  })

  check(chain.lists_the_first(size), "they're listed in order")
  check(
    chain.table[..size - 1].all(header => header.word == 0x0000_0007_0000_0000)
      and chain.table[size - 1].word == 0x0000_0002_0000_0000,
    "every count is 0, and every tag is as it was",
  )
}

fn run_replacements_of_the_chain() {
  var chain = Chain()

  timed("a million small refused replacements", () => {
    var refused = 0
    for _ in 0..calls {
      _ = chain.assign(5, size) catch _ { refused += 1 }
      _ = chain.assign(size - 3, 5) catch _ { refused += 1 }
    }

    check(refused == 2 * calls, "each is refused")
  })

  timed("a replacement that's refused at the end of the chain", () => {
    var actual: ReplaceRefusal? = none
    _ = chain.assign(0, none) catch refusal { actual = refusal }
    expected = ReplaceRefusal { problem: :not_in_table(size), site: :held(size - 1, 0) }
    check(actual == expected, "the last object's slot is refused")
  })

  check(chain.is_as_new(), "every count is still 1")

  timed("replacing the chain with its last object", () => {
    check(chain.assign(0, size - 1) == size - 1, "every other object is freed")
  })

  check(chain.lists_the_first(size - 1), "they're listed in order")
  check(chain.table[size - 1] == Header(node_tag), "the last object has one reference")
}

fn run_replacements_that_free_nothing() {
  var chain = Chain()
  for edit header in chain.table { header.retain() }

  timed("a million replacements, there and back", () => {
    for _ in 0..calls {
      check(chain.assign(5, 6) == 0 and chain.assign(6, 5) == 0, "nothing is freed")
    }
  })

  check(chain.table.all(header => header.count() == 2), "every count is still 2")
}

fn main() {
  run_collections_that_free_nothing()
  run_a_release_of_the_chain()
  run_replacements_of_the_chain()
  run_replacements_that_free_nothing()
}
