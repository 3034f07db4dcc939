# Reviews

## 2027-01-08, at c43d9fe
No bug was found.

### What was tried
All of it was through built programs that added the package with `stet add`.
- The README's three examples, and a release of a program that translates.
- 20,000 random lists of Text histories, with many repeats, against a separate model that lists every reordering. That covered rounds, common prefixes and extensions, merging, clashes, settling, and a translation from Text to variants that renames one key to another. All agreed.
- `rounds_by` and `translate` on shuffled rounds of 2 to 5,000 actions, with 14 sort keys: NaNs and both zeros, alone or in tuples, lists and records, extreme integers, and text that differs only in trailing NULs. The order never mattered, and just the real ties failed.
- Empty and non-ASCII actions, and many tasks translating one trace at once.
- Time. A million Text actions of ten kinds took at most 1.6 s a call, in agreement or in conflict, and 2,000 short histories at most 1.5 s.

### Gaps for the owner to decide
README.md or NOTES.md allows each of these, but they could hurt a user. `store` is the declaration in the README's second example.

1. **`translate` makes up an order without warning, and that can make replicas conflict.** This is the open question in NOTES.md. Rename x to y under `store`:
   - [x=old y=new] gives [y=new y=old], so "old" wins because of how it's spelled.
   - [x=1 x=2] is a prefix of [x=1 x=2 y=3], but they give [y=1 y=2] and [y=1 y=3 y=2]. Merging those keeps only y=1, and settling rejects y=3 and y=2.

   Should it fail there, unless the caller asks for an order? Passing the key `_ => 0` makes both cases fail, but it only catches ties within a round. [x=1 x=2 y=1] still gives [y=1 y=1 y=2].
2. **Declarations that let different actions swap can count as the same.** README.md names 0.0 and -0.0, but the order of a stored Map does it too. Let `kind_of` give the kind of the first prefix in a Map that matches, and let different kinds swap. Declare d1 with ("ab", "one"), ("a", "two"), and d2 with those entries reversed. "ab" and "ac" swap under d1 only, yet `d1 == d2`. With p = `d1.trace(["ab", "ac"])` and q = `d2.trace(["ac", "ab"])`, `p == q` is true and `q == p` is false. Merging them doesn't panic: d1 keeps everything, and d2 holds everything back. Should such a mix be refused?
3. **Many kinds can take longer than the README's ten seconds.** With 100,000 Text actions that are each their own kind, `rounds()` took 14 s under `store`, and 30 s under the first example's two pairs. `translate` with the key `_ => 0` took 31 s. Merging two logs of 100,000 writes, all to different keys, took 78 s. That's within "actions times kinds", but a real store can have that many keys. Is it fast enough?
4. **A translation that keeps state isn't noticed.** Numbering the actions of [x=1 x=2 y=3] with a counter gives y=3 the number 2, since they're visited round by round. The ticket makes this the caller's duty.
