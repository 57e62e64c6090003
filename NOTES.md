# Notes

## Open questions
**What should removing more references than an object has do?** SPEC.md gives two answers. Take a
count of 3, and remove 5. Five single decrements leave 0, since only the last two are refused. But a
release that would go below zero has to be refused with the header unchanged, which leaves 3.

The package refuses the whole call, and leaves 3. Such a call is a bug in the runtime, and going to
zero would drop references that others may still hold. So rule 3 holds where no decrement is refused.

**Should an object whose count is 0 accept a retain?** SPEC.md doesn't say. The package accepts it, so
that a finalizer can revive an object. But it can't tell that from a retain through a stale pointer:
release, retain, release says `:free` twice, and a runtime that acts on both frees the object twice.

The alternative is to refuse a retain at 0. That would catch the bug for as long as the old header is
intact, but it would rule out revival, and every caller of a retain would have a failure to handle.

## Rules that must always hold
1. Counting references never changes an object's tag.
2. Adding n references at once leaves the same header as adding them one at a time.
3. Removing n at once leaves the same header as removing them one at a time, and is refused exactly
   when one of those would be.
4. A count that reaches the top of its field is saturated. From then on its header never changes,
   and the object is never reported as ready to free.
5. A count never goes below zero. A release that would take it there is refused, and changes nothing.
   No other release is refused. A refusal reports the count and the amount that was asked for.
6. A release says to free an object exactly when it removed the last reference.
7. Retaining and releasing never touch the heap, and take constant time.

## Other rules
- Adding or removing 0 references changes nothing, and never says to free, even at a count of 0.
- An object whose count is 0 can be retained again, as when a finalizer revives it. Its next last
  release says to free it again.
- A raw word may have the saturation bit set with any count, as a runtime's static objects might. It's
  frozen at that count.
- A negative n is the caller's bug. `Amount` rules it out, so passing one panics in the caller.
