# Notes

## Open questions
None.

## Rules that must always hold
1. Counting references never changes an object's tag.
2. Adding n references at once leaves the same header as adding them one at a time.
3. Removing n at once leaves the same header as removing them one at a time, and is refused exactly
   when one of those would be. Removing more than an object has refuses the whole call.
4. A count that reaches the top of its field is saturated. From then on its header never changes,
   and the object is never reported as ready to free.
5. A count never goes below zero. A release that would take it there is refused, and changes nothing.
   No other release of a header is refused. A refusal reports the count and the amount that was asked
   for.
6. A release says to free an object exactly when it removed the last reference.
7. Retaining and releasing never touch the heap. A call on a header takes constant time. A call on a
   collection, or a replacement, takes time in proportion to the slots that it visits, even if it's
   refused, and needs no more stack for deeper nesting.
8. A retain at a count of 0 is accepted and revives the object, in a collection or as a slot's new
   value too. Its next last release says to free it again.
9. Retaining a collection leaves the same headers as a single retain for each slot that isn't empty.
   It adds nothing to what those objects hold.
10. Releasing a collection leaves the same headers as a single release for each slot that isn't
    empty: first its own, and then those of each object to free, in the list's order. It never looks
    at the slots of an object that stays.
11. That list has exactly the objects whose last reference the call removed, each once, in the order
    that they lost it. Room for as many objects as the table has is always enough.
12. A call on a collection is refused at the first slot whose number isn't in the table, whose release
    would go below zero, or whose object has to be freed when the list is full. The refusal says
    which, and where the slot is. Every header is then as it was, and there's nothing to free.
13. Replacing a slot's value releases the old value as a collection of that one slot, by rules 10 and
    11, and then retains the new object, but not what it holds. An empty value loses or gains nothing.
14. A replacement never frees its new object, even if the release takes every reference that it had.
    That object stays, so it needs no room, and its slots aren't looked at.
15. A replacement is refused if its new value isn't in the table, and otherwise by rule 12, with the
    counts from before the call. The refusal says whether it's at the old value, the new value or a
    position of an object that was being freed. Every header is then as it was, the new object's too.
16. Whenever a release or a replacement asks for an object's slots, it gives the object's number and
    the tag that's in its header. That includes when it asks again to undo a refused call.
17. A runtime whose counts are right, that gives enough room and follows the README, is never refused,
    even inside a cycle that no variable reaches. Its counts stay right, and it frees exactly the
    objects that nothing holds, each once. For that, an object whose slots are being assigned or cleared
    must be held from outside until they're written. Rule 4 comes first, so a retain that holds an
    object can saturate it.

## Other rules
- Adding or removing 0 references changes nothing, and never says to free, even at a count of 0.
- A raw word may have the saturation bit set with any count, as a runtime's static objects might. It's
  frozen at that count.
- A negative n is the caller's bug. `Amount` rules it out, so passing one panics in the caller.
- A negative number in a slot isn't in the table, so it's refused like any other that isn't.
- A new object that's one below the top doesn't saturate if the same replacement takes a reference
  from it.
