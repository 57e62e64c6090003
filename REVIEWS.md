# Reviews

## 2027-01-07, at f51f7be: no bug found

### What I tried
My callers were in a separate project that added the package with `stet add`. It built and released.
- 400,000 random retains, releases and replacements, against a model in Python. They had counts of 0
  and just below the top, immortal headers, cycles, repeated slots, numbers outside the table out to
  both ends of Int, and too little room. Every header, list and message matched.
- Bulk calls with n at 0, at the top, at 2^31, at 2^32 and at the largest Int. A negative n panics in
  the caller, and a caller can't build a `Header` with braces or write its `word`.
- A chain of ten million objects, and ten million slots that are refused at the last, both distinct
  and all the same. No call took much over 0.2 s, and each refusal was undone. A replacement took no
  longer among ten million objects than among a thousand.
- The README's three examples, and the demo.

### For the owner to decide
Each of these follows the rules in NOTES.md, so I don't count it as a bug.
1. **Retaining a freed object can later free a live one, with no warning.** The counts are 1, 2.
   Object 0 holds [1], and a variable holds 1 too. Replacing 0 with empty frees [0]. A runtime with a
   stale reference then replaces empty with 0, which is accepted. Replacing 0 with empty again frees
   [0, 1], while the variable still holds 1. Rule 8 accepts the revival and the second free, but
   doesn't mention the harm to what the object held. Should a retain at 0 be refused?
2. **Breaking a cycle by assignment is refused if nothing else holds the cycle.** The counts are 1, 1,
   and objects 0 and 1 hold each other. To empty object 0's slot, replace 1 with empty. That gives
   "refused at position 0 of object 0: object 1 has a count of 1, and 2 were asked", though every count
   is right. The README says to write the slot after the call, so the release meets the old value
   again. Writing it first frees [1, 0], and retaining object 0 first avoids the refusal too. This
   could hurt a runtime that has weak references or its own cycle collector. Should the README say
   that the slot's holder needs a reference from outside for the length of the call?
3. **`slots_of` can't read an object's tag from the table.** A closure that reads `table[object].tag()`
   doesn't compile, since the call is editing the table. So a runtime that finds an object's slots by
   its type has to keep the tags twice. Should `slots_of` be given the tag?
