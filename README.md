# refcount
This package keeps reference counts for the runtime of a managed language. The runtime *retains* an
object when something gains a reference to it, and *releases* it when that reference goes. The package
says when an object has lost its last reference, and the runtime then frees it.

Each object's count is kept in its *header*, a 64-bit word that also holds a *tag* for the object's
type. A count never overflows. If it reaches the top of its field, the header is *saturated* and never
changes again. The object is then *immortal*, so it's never freed. Until then, it's *mortal*.

You can count references to one object, to everything in a [collection](#collections), or for an
[assignment](#assignment). The counting rules are proved, while the speed and the messages are only
tested. [What's proved](#whats-proved) has the details, and the limits.

## Counting references to one object
Add the package with `stet add DIR runtime/refcount`, where DIR is this folder. Give each new object a
`Header`, and free the object when a release returns `:free`.

```stet
import runtime/refcount { Header }

fn main() {
  var header = Header(3)  // A new object, with tag 3 and one reference.
  header.retain_many(1000)  // An array now holds it in 1,000 slots.

  if header.release_many(1000) is :keep { Console.print("{header.count()} left") }
  if header.release() is :free { Console.print("free the object") }
}
```

```text
1 left
free the object
```

| Call | What it does |
|-|-|
| `Header(tag)` | Makes a header with a count of 1. |
| `retain()`, `retain_many(n)` | Add one reference or n, and saturate if the count reaches `max_count`. |
| `release()`, `release_many(n)` | Remove one reference or n. They return `:free` if they removed the last, or else `:keep`. If there are too few, they fail with `Underflow` and remove none. |
| `tag()`, `count()`, `is_saturated()` | Read the fields. |
| `word`, `Header.from_word(word)` | Convert to and from a raw u64. A word with `max_count` but no saturation bit gives none. |

A header's word is laid out like this:

| Bits 63 to 32 | Bit 31 | Bits 30 to 0 |
|-|-|-|
| The tag, which can be any u32 | The saturation bit | The count, up to `max_count` (2^31 - 1) |

Each call takes constant time, which was 1 to 2 ns for a header in the cache (bench/main.stet). A
header is a plain value and isn't atomic, so edit it where it's stored, and from one thread at a time.
demo/main.stet is a longer example. Build it with `stet build demo/main.stet -o tmp/demo`.

## Collections
Two calls retain or release everything in a collection, such as an array that's copied or dropped. You
keep the objects, and pass the calls what they need to know of them:
- The *table* is a slice of every object's header. An object's number is its index there.
- A `Slot` holds an object's number, or none if it's empty. A *collection* is a slice of slots.
- `slots_of` is your function that's given an object's number and the tag in its header. It *lends* that
  object's slots, which means that it returns a slice of your own storage, and not a copy.
- The *room* is a slice of Ints where a release lists the objects to free, so that it needn't allocate.

```stet
import runtime/refcount { Header, Slot, release_collection, retain_collection }

fn main() {
  // An array holds objects 0 and 2. Object 0 is an inner array, which holds object 1 twice.
  array: List<Slot> = [0, none, 2]
  holdings: List<List<Slot>> = [[1, 1], [], []]  // Each object's slots.
  var table = [Header(5), Header(3), Header(3)]
  table[1].retain()
  var room = List.filled(table.size, 0)

  // The array is copied, and then the copy and the original are each dropped.
  retain_collection(edit table, array)
  for name in ["copy", "original"] {
    listed = release_collection(edit table, array, (object, _) => holdings[object], edit room)
    Console.print("dropping the {name} frees {room[..listed]}")
  }

  // A runtime with a bug drops it again.
  _ = release_collection(edit table, array, (object, _) => holdings[object], edit room) catch refusal {
    Console.print("{refusal}")
  }
}
```

```text
dropping the copy frees []
dropping the original frees [0, 2, 1]
refused at position 0 of the collection: object 0 has a count of 0, and 1 was asked
```

| Call | What it does |
|-|-|
| `retain_collection(table, slots)` | Adds a reference to the object in each slot, and none to what those objects hold. |
| `release_collection(table, slots, slots_of, room)` | Removes a reference from the object in each slot. An object that loses its last joins a list at the start of `room`, and its own slots, which `slots_of` lends, are released in their turn. Returns the list's size, so free the objects in `room[..result]`. |

Room for as many objects as the table has is always enough. `slots_of` is only asked about listed
objects, and again if the call has to be undone. It mustn't panic, since that would leave the release
half done. Cycles aren't collected.

To clear an object, release its slots as a collection and then empty them. The object must be held from
outside until they're empty (see [Breaking a cycle](#breaking-a-cycle)).

A call that's refused changes no header, and leaves nothing to free. It fails with a `Refusal` for the
first slot that has a problem. That has the slot's `position`, its `holder` (none for the collection's
own slots) and the `problem`:

| Problem | What it means |
|-|-|
| `:not_in_table(number)` | The table has no such object. |
| `:underflow(object, Underflow)` | The object had `count` references before the call, and `requested` were asked of it, this slot included. |
| `:no_room(object)` | The object has to be freed, and the list is full. |

A call takes time in proportion to the slots that it visits, even if it's refused, and doesn't
recurse. Freeing a chain of ten million objects took about 0.1 s (test/large_table.stet).

## Assignment
`replace_slot(table, old_value, new_value, slots_of, room)` counts an assignment in one call. Either
value may be none. Write the slot yourself, once the call is accepted. If the slot is an object's, that
object must be held from outside until then (see [Breaking a cycle](#breaking-a-cycle)).

```stet
import runtime/refcount { Header, Slot, replace_slot }

fn main() {
  // A variable holds object 0, the head of a linked list. Its next node is object 1.
  var node: Slot = 0
  holdings: List<List<Slot>> = [[1], [none]]
  var table = [Header(4), Header(4)]
  var room = List.filled(table.size, 0)

  // node = node.next
  next = holdings[0][0]
  listed = replace_slot(edit table, node, next, (object, _) => holdings[object], edit room)
  node = next
  Console.print("that frees {room[..listed]}, and object 1 has a count of {table[1].count()}")

  // A runtime with a bug assigns an object that doesn't exist.
  _ = replace_slot(edit table, node, 9, (object, _) => holdings[object], edit room) catch refusal {
    Console.print("{refusal}")
  }
}
```

```text
that frees [0], and object 1 has a count of 1
refused at the new value: 9 isn't in the table
```

The old value is released as a collection of that one slot, with the same `slots_of`, `room` and
result. The new object then gains a reference, and what it holds gains none. It's never freed, even if
it's the old object too, or only the old object held it. So `x = x` changes nothing.

A call that's refused changes no header, and leaves nothing to free. It fails with a `ReplaceRefusal`,
which has one of the three problems above, and its `site`:

| Site | Where the problem is |
|-|-|
| `:new_value` | The new value isn't in the table. This comes before any other refusal. |
| `:old_value` | At the old value. |
| `:held(holder, position)` | At a slot of an object that was being freed. |

The new reference doesn't count toward an `:underflow`, so `x = x` is refused at a count of 0. Time
and stack are as for a collection. A call that frees nothing took about 10 ns in a table of ten million
objects (test/large_table.stet).

## Slots by tag
`slots_of` can't read the table, since the call is changing it. It's given the tag instead, so a runtime
that uses the tag as an object's type needs no second copy of it.

```stet
import runtime/refcount { Header, Slot, release_collection }

const array_tag = 1
const string_tag = 2

// An array's words are slots, and a string's aren't.
fn slots_among(words: [Slot], tag: u32) -> [Slot] { if tag == array_tag { words } else { [] } }

fn main() {
  // Object 0 is an array that holds object 1. That's a string, whose one word happens to be 2.
  words: List<List<Slot>> = [[1], [2], []]
  var table = [Header(array_tag), Header(string_tag), Header(array_tag)]
  var room = List.filled(table.size, 0)

  listed = release_collection(
    edit table,
    [0],
    (object, tag) => slots_among(words[object], tag),
    edit room,
  )
  Console.print("that frees {room[..listed]}, and object 2 has a count of {table[2].count()}")
}
```

```text
that frees [0, 1], and object 2 has a count of 1
```

## Breaking a cycle
**An object whose slots are being assigned or cleared must be held from outside until those slots are
written.** It already is if a variable reaches it, through references that are counted. If you found it
by a weak reference or in a cycle collector, and no variable reaches it or you can't tell:
1. Retain the object.
2. Call `replace_slot` to assign to a slot, or `release_collection` to clear its slots.
3. Write the slots, and free what was listed.
4. Release the object with `release_collection`, so that what it holds is released too, and free what
   that lists. Do this even if step 2 was refused.

```stet
import runtime/refcount { Header, Slot, release_collection, replace_slot }

fn main() {
  // Objects 0 and 1 hold each other, and nothing else holds either.
  var holdings: List<List<Slot>> = [[1], [0]]
  var table = [Header(4), Header(4)]
  var room = List.filled(table.size, 0)

  // Emptying object 0's slot is refused while only the cycle holds it.
  _ = replace_slot(edit table, 1, none, (object, _) => holdings[object], edit room) catch refusal {
    Console.print("{refusal}")
  }

  table[0].retain()
  var listed = replace_slot(edit table, 1, none, (object, _) => holdings[object], edit room)
  holdings[0][0] = none
  Console.print("emptying the slot frees {room[..listed]}")

  listed = release_collection(edit table, [0], (object, _) => holdings[object], edit room)
  Console.print("dropping object 0 frees {room[..listed]}")
}
```

```text
refused at position 0 of object 0: object 1 has a count of 1, and 2 were asked
emptying the slot frees [1]
dropping object 0 frees [0]
```

Without the retain, the call can take the object's last reference, and then it meets the old values in
its slots a second time. So both an assignment and a clearing can be refused with an `:underflow`, as
above, though every count is right. The package can't tell that from a release of a reference that the
runtime doesn't own. Writing the slot first isn't a cure.

The retain counts like any other, so it makes an object that's one below the top immortal.

## What's proved
No call changes a tag or an immortal header, and a call that's refused changes no header at all. No
call panics or runs forever, and no retain, release or replacement allocates or frees memory.

For every header, and every n of 0 or more:
- `retain_many(n)` leaves the same header as n retains.
- `release_many(n)` is refused exactly when one of n releases would be. Otherwise it leaves the same
  header as they do, and says `:free` exactly when one of them would.
- A retain saturates exactly when the count reaches the top. After that, no release is refused or says
  `:free`.
- A release is refused exactly when it would take a mortal object's count below zero. Its `Underflow`
  holds the header's count and the amount that was asked for.
- Over any run of these calls on a new object, the count is the number of references that are held,
  until that reaches the top. Up to then, a call is refused exactly when it releases more than are
  held, and says `:free` exactly when it releases the last (proved.stet).
- The fields are in the bits shown above. `from_word` refuses only a word that has `max_count` without
  the saturation bit, and a header's own `word` always reads back as the same header.

For every collection and replacement, with any table, room and `slots_of`:
- The call leaves the same headers, and gives the same list or refusal, as a plain version that goes
  one reference at a time on a copy of the table (plain.stet).
- A collection's retain is refused exactly when a number isn't in the table. Otherwise each mortal
  object gains a reference for each slot that has it, until it saturates.
- An accepted release takes a reference from each mortal object for each slot that has it, in the
  collection or in a listed object. An accepted replacement does the same with its old value as the
  collection, and its new object gains a reference, which may saturate it. A listed object's slots are
  what `slots_of` gives for its number and the tag in its header.
- The list has exactly the objects that had references before the call and have none after it, each
  once. Room for as many objects as the table has is always enough.
- A replacement is refused at the new value exactly when that isn't in the table. If it's accepted, the
  new object isn't listed, and is left immortal or with at least one reference.

For a runtime whose counts are right, whose `slots_of` gives each live object's real slots for the tag
in its header, and that gives room for the whole table (runtime_laws.stet):
- It's never refused when it drops references that it holds from outside, or assigns none or a live
  object to a variable. Nor is it when it makes such an assignment to an object's slot, or clears an
  object, that it has retained or that a variable reaches. So it can break any cycle by the steps above.
- After each of those steps, and after retaining a live object, every mortal object's count is still
  the number of references from outside and from live objects' slots. So the list has exactly the
  objects that the step left with nothing holding them.

### Where the proofs stop
- They don't show that a runtime makes one call for each reference that it gains or drops, frees what
  it's told to, keeps to one thread at a time, or never overwrites a header with another.
- They don't cover your `slots_of`. It could panic, run forever, use the heap or give the wrong slots.
- They don't stop a retain of an object that was freed. That revives it, so its next last release
  frees it a second time. In a collection or a replacement, its slots are then released again too,
  which can free an object that's still in use.
- A negative n panics in the caller, unless the compiler rejects it first. It's proved that no other n
  is stopped.
- The heap rule is checked in this package's own native build, and not in your program or for
  JavaScript. For a collection's release or a replacement, it's checked with the `slots_of` in
  test/large_table.stet.

### What's only tested
- The wording of each refusal's message, and the numbers as they're printed in it.
- That a call on a header takes constant time, by bulk calls that would take hours if they went one
  reference at a time.
- The time and stack of a collection or a replacement, on ten million objects.
- Which objects `slots_of` is asked about, and that it's never also asked with another tag.

The tests also check much of what's proved, in other ways:
- They compare random runs of calls with models that are written separately from the package.
- They play a runtime that assigns and clears at random, even in cycles, and check every count after
  each step.
- They take a count from 1 up to the top, and from just below the top down to 0, one reference at a time.
- They run each example on this page, and compare what it prints with the output that's shown.

## Where things are
| Files | What they have |
|-|-|
| refcount.stet, collections.stet, assignment.stet | The calls, each with its claims. |
| plain.stet | The slow versions that the calls are proved to equal. |
| vocabulary.stet | The terms that the claims on collections and replacements use. |
| proved.stet, runtime_laws.stet | The laws about several calls together. |
| proofs/ | The lemmas, and the proofs that Stet has saved. |
| refcount.tests, tests/ | The tests. |
| test/, slow/ | The scripts, which run whole programs. |

To check a change, run `stet prove --thorough` and then `stet test --thorough --scripts`. If you changed a
claim or a proof, run slow/caller.sh too, which proves a program that uses the package.
