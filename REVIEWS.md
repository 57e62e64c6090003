# Reviews

## 2027-01-07, at f51f7be: no bug found

### What I tried
My callers were in a separate project that added the package with `stet add`. It built and released.
- 400,000 random retains, releases and replacements, against a model in Python. They had counts of 0
  and just below the top, immortal headers, cycles, repeated slots, numbers outside the table out to
  both ends of Int, and too little room. Every header, list and message matched.
- Bulk calls with n at 0, at the top, at 2^31, at 2^32 and at the largest Int. A negative n panics in
  the caller, and a caller can't build a `Header` with braces or write its `word`.
- A chain of ten million objects, and ten million slots that are refused at the last, both distinct
  and all the same. No call took much over 0.2 s, and each refusal was undone. A replacement took no
  longer among ten million objects than among a thousand.
- The README's three examples, and the demo.

### For the owner to decide
Each of these follows the rules in NOTES.md, so I don't count it as a bug.
1. **Retaining a freed object can later free a live one, with no warning.** The counts are 1, 2.
   Object 0 holds [1], and a variable holds 1 too. Replacing 0 with empty frees [0]. A runtime with a
   stale reference then replaces empty with 0, which is accepted. Replacing 0 with empty again frees
   [0, 1], while the variable still holds 1. Rule 8 accepts the revival and the second free, but
   doesn't mention the harm to what the object held. Should a retain at 0 be refused?
2. **Breaking a cycle by assignment is refused if nothing else holds the cycle.** The counts are 1, 1,
   and objects 0 and 1 hold each other. To empty object 0's slot, replace 1 with empty. That gives
   "refused at position 0 of object 0: object 1 has a count of 1, and 2 were asked", though every count
   is right. The README says to write the slot after the call, so the release meets the old value
   again. Writing it first frees [1, 0], and retaining object 0 first avoids the refusal too. This
   could hurt a runtime that has weak references or its own cycle collector. Should the README say
   that the slot's holder needs a reference from outside for the length of the call?
3. **`slots_of` can't read an object's tag from the table.** A closure that reads `table[object].tag()`
   doesn't compile, since the call is editing the table. So a runtime that finds an object's slots by
   its type has to keep the tags twice. Should `slots_of` be given the tag?

## 2027-01-07, at acf19a3: no bug found

### What I tried
I looked where the first review didn't, again from separate projects that added the package.
- **Other builds.** About 160,000 calls matched a model in Python, and printed the same in the plain,
  development, `--min`, JavaScript and Wasm builds. They had tags on both sides of 2^21 (where a word
  passes 2^53) and 2^31, and amounts and slots on both sides of 2^53. The table and the room were
  slices of longer lists, and nothing outside them changed.
- **Ten million objects in JavaScript and Wasm.** test/large_table.stet passes in both. JavaScript was
  8 to 30 times slower than native, and its slowest job took 4.8 s. The Wasm build crashed node
  22's own WASI, but passed with `--no-turbo-fast-api-calls`, and under a small host of my own.
- **The ticket's "keep their speed".** The calls on collections took the same time at 0ee1aab and now,
  to within 2% on the best of four runs, for a wide collection, a chain and a single slot.
- **A release that takes 2,147,483,646 references from one object,** and then asks for another. It was
  refused with the right slot and numbers, and undone without saturating.
- **Threads.** Four cores ran two million rounds of calls on one table in a locked type, and every
  count came back to 1. Editing a table from several cores without a lock doesn't compile.
- **A `slots_of` that panics.** I found no way to see the half-done table afterward. Inside
  `tasks.isolated`, editing an outer table doesn't compile. In a shared type the panic ends the
  program, and behind a JavaScript handle it closes the handle.
- **Misuse.** These don't compile: a `slots_of` that reads the room, counts its calls or lends a
  temporary, a release whose answer is dropped, and a `Header` in a JSON record.
- **A caller's own proofs.** `stet prove deps` passes without the saved proofs, which `stet add` doesn't
  copy. A caller with `must not panic`, `must terminate` and `claim never allocates` was released.

### For the owner to decide
The three points above are still open. This adds to point 2, and follows the rules in NOTES.md too.
- **Writing the slot first doesn't always avoid the refusal.** The counts are 1, 1, 1. Object 0 holds
  [1, 2], and object 1 holds [0]. To store 2 in object 0's first slot, write the slot and then replace
  1 with 2. That gives "refused at position 1 of object 0: object 2 has a count of 1, and 2 were
  asked", though every count was right. Writing it afterward is refused as well. Retaining object 0
  first does work: the replacement frees [1], and releasing object 0 then frees [0, 2]. So if the
  README gains advice, it should be to hold the slot's holder, and not to change the order.
- **Clearing an array in such a cycle is refused in the same way.** The counts are 1, 1, and objects 0
  and 1 hold each other. Releasing object 0's slots as a collection, before they're emptied, gives
  "refused at position 0 of object 0: object 1 has a count of 1, and 2 were asked". So the advice
  would apply to `release_collection` too.
