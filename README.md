# refcount
Reference counts for a language runtime, packed into each object's 64-bit header beside its type tag.
A count never overflows. When it reaches the top of its field, a sticky bit is set and the object is
immortal.

| Bits 63 to 32 | Bit 31 | Bits 30 to 0 |
|-|-|-|
| The tag, which can be any u32 | The saturation bit | The count, up to `max_count` (2^31 - 1) |

## Using it
Add the package with `stet add DIR runtime/refcount`, where DIR is this folder.

```stet
import runtime/refcount { Header }

fn main() {
  var header = Header(3)  // A new object, with tag 3 and one reference.
  header.retain_many(1000)  // An array now holds it in 1,000 slots.

  if header.release_many(1000) is :keep { Console.print("{header.count()} left") }
  if header.release() is :free { Console.print("free the object") }
}
```

| Call | What it does |
|-|-|
| `Header(tag)` | Makes a header with a count of 1. |
| `retain()`, `retain_many(n)` | Add references, and saturate if the count reaches `max_count`. |
| `release()`, `release_many(n)` | Remove references. They return `:free` if they removed the last, or else `:keep`. If there are too few, they fail with `Underflow` and remove none. |
| `tag()`, `count()`, `is_saturated()` | Read the fields. |
| `word`, `Header.from_word(word)` | Convert to and from a raw u64. A word with `max_count` but no saturation bit gives none. |

Each call takes constant time, which was 1 to 2 ns for a header in the cache (bench/main.stet). A
header is a plain value and isn't atomic, so edit it where it's stored, and from one thread at a time.
demo/main.stet is a longer example. Build it with `stet build demo/main.stet -o tmp/demo`.

## What's proved
For every header, and every n of 0 or more:
- No retain or release changes the tag.
- `retain_many(n)` leaves the same header as n retains.
- `release_many(n)` is refused exactly when one of n releases would be. Otherwise it leaves the same
  header as they do, and says `:free` exactly when one of them would.
- A retain saturates exactly when the count reaches the top. Once a header is saturated, no retain or
  release changes it, fails or says `:free`.
- A release is refused exactly when it would take an unsaturated count below zero, and the header is
  then unchanged. Its `Underflow` holds the header's count and the amount that was asked for.
- Over any run of calls on a new object, the count is the number of references that are held, until
  that reaches the top. Up to then, a call is refused exactly when it releases more than are held,
  and says `:free` exactly when it releases the last. From then on, no call is refused or says
  `:free` (proved.stet).
- The fields are in the bits shown above, and `from_word` accepts every word but those described. A
  header's own `word` always reads back as the same header.
- The calls never panic, and retains and releases never allocate or free memory. The compiler checks
  the heap rule in this package's native build, and not for JavaScript.

The proofs stop at the header. They don't show that a runtime makes one call for each reference that
it gains or drops, acts on `:free`, keeps to one thread at a time, or never overwrites a header with
another. Nor do they stop a retain after `:free`. That revives the object, so its next last release
says `:free` a second time.

A negative n is stopped in the caller, and it's proved that no other n is. Where the compiler can't
rule one out, it's checked at run time, and panics.

The wording of an `Underflow`'s message, and the numbers as they're printed in it, are only tested.
So is constant time, by bulk calls that would take hours if they went one reference at a time. Tests
also compare runs of calls with an independent model, and walk a count from 1 to the top and from
just below it down to 0.
