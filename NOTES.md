# Notes

## Open questions
None.

## Rules that must always hold
1. Counting references never changes an object's tag.
2. Many at once leaves the same headers as one at a time.
   - Adding or removing n references is n single retains or releases.
   - Retaining a collection is a single retain for each slot that isn't empty. It adds nothing to what
     those objects hold.
   - Releasing a collection is a single release for each slot that isn't empty: first its own, and then
     those of each object to free, in the list's order.
   - Replacing a slot's value releases the old value as a collection of that one slot, and then retains
     the new value in the same way.
3. A count that reaches the top of its field is saturated. From then on its header never changes,
   and the object is never reported as ready to free.
4. A count never goes below zero, and a call is refused only for these reasons.
   - A release of a header asks for more references than a mortal object has.
   - A slot's number isn't in the table, its release would go below zero, or its object has to be freed
     when the list is full. The first such slot is the one that's refused. Room for as many objects as
     the table has is always enough.
   - A replacement's new value isn't in the table. That comes before any other refusal. The new
     reference doesn't count toward what the release may take.
5. A refused call changes no header, and leaves nothing to free. The refusal gives its reason, where the
   slot is if there's one, and for a release of too many, the count and the amount that was asked for.
6. A call says to free exactly the objects whose last reference it removed. A list has each once, in the
   order that they lost it. But a replacement never frees its new object, even if the release takes
   every reference that it had, so that object needs no room.
7. A retain at a count of 0 is accepted and revives the object, in a collection or as a slot's new
   value too. Its next last release says to free it again.
8. A call never looks at the slots of an object that stays. Whenever it asks for an object's slots, even
   to undo its work, it gives the object's number and the tag that's in its header.
9. Retaining and releasing never touch the heap. A call on a header takes constant time. A call on a
   collection, or a replacement, takes time in proportion to the slots that it visits, even if it's
   refused, and needs no more stack for deeper nesting.
10. A runtime whose counts are right, that gives enough room and follows the README, is never refused,
    even inside a cycle that no variable reaches. Its counts stay right, and it frees exactly the
    objects that nothing holds, each once. For that, an object whose slots are being assigned or cleared
    must be held from outside until they're written. Rule 3 comes first, so a retain that holds an
    object can saturate it.

## Other rules
- Adding or removing 0 references changes nothing, and never says to free, even at a count of 0.
- A raw word may have the saturation bit set with any count, as a runtime's static objects might. It's
  frozen at that count.
- A negative number in a slot isn't in the table, so it's refused like any other that isn't.
- A new object that's one below the top doesn't saturate if the same replacement takes a reference
  from it.
