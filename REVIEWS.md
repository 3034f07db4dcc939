# Reviews

## 2027-01-08, at c43d9fe
No bug was found.

### What was tried
All of it was through built programs that added the package with `stet add`.
- The README's three examples, and a release of a program that translates.
- 20,000 random lists of Text histories, with many repeats, against a separate model that lists every reordering. That covered rounds, common prefixes and extensions, merging, clashes, settling, and a translation from Text to variants that renames one key to another. All agreed.
- `rounds_by` and `translate` on shuffled rounds of 2 to 5,000 actions, with 14 sort keys: NaNs and both zeros, alone or in tuples, lists and records, extreme integers, and text that differs only in trailing NULs. The order never mattered, and just the real ties failed.
- Empty and non-ASCII actions, and many tasks translating one trace at once.
- Time. A million Text actions of ten kinds took at most 1.6 s a call, in agreement or in conflict, and 2,000 short histories at most 1.5 s.

### Gaps for the owner to decide
README.md or NOTES.md allows each of these, but they could hurt a user. `store` is the declaration in the README's second example.

1. **`translate` makes up an order without warning, and that can make replicas conflict.** This is the open question in NOTES.md. Rename x to y under `store`:
   - [x=old y=new] gives [y=new y=old], so "old" wins because of how it's spelled.
   - [x=1 x=2] is a prefix of [x=1 x=2 y=3], but they give [y=1 y=2] and [y=1 y=3 y=2]. Merging those keeps only y=1, and settling rejects y=3 and y=2.

   Should it fail there, unless the caller asks for an order? Passing the key `_ => 0` makes both cases fail, but it only catches ties within a round. [x=1 x=2 y=1] still gives [y=1 y=1 y=2].
2. **Declarations that let different actions swap can count as the same.** README.md names 0.0 and -0.0, but the order of a stored Map does it too. Let `kind_of` give the kind of the first prefix in a Map that matches, and let different kinds swap. Declare d1 with ("ab", "one"), ("a", "two"), and d2 with those entries reversed. "ab" and "ac" swap under d1 only, yet `d1 == d2`. With p = `d1.trace(["ab", "ac"])` and q = `d2.trace(["ac", "ab"])`, `p == q` is true and `q == p` is false. Merging them doesn't panic: d1 keeps everything, and d2 holds everything back. Should such a mix be refused?
3. **Many kinds can take longer than the README's ten seconds.** With 100,000 Text actions that are each their own kind, `rounds()` took 14 s under `store`, and 30 s under the first example's two pairs. `translate` with the key `_ => 0` took 31 s. Merging two logs of 100,000 writes, all to different keys, took 78 s. That's within "actions times kinds", but a real store can have that many keys. Is it fast enough?
4. **A translation that keeps state isn't noticed.** Numbering the actions of [x=1 x=2 y=3] with a counter gives y=3 the number 2, since they're visited round by round. The ticket makes this the caller's duty.

## 2027-01-08, again, at 3c05116
One bug was found, in speed. No answer was wrong.

### What was tried
This looked where the review above didn't, mostly through built programs that added the package.
- 23 choices of action and kind types, such as optionals, `()`, i128, Decimals, arrays, Frozen, Box and recursive variants. Each had 3,000 random lists of histories, and its rounds, prefixes, extensions, merges, clashes, settlements and translations all agreed with those of Ints.
- A smaller run of that, and the package's own tests, as JavaScript and as Wasm. All passed, though Wasm can't run eight of the tests.
- Declarations that differ only in a function's module, size parameter or argument position, that store other declarations or traces, that outlive the task that made them, or whose rule has panicked.
- Time, on a million actions chosen to hash badly, on large stored tables, and on up to 100 long histories. Memory grew with the actions, up to ten million, and not with the kinds.

### Bugs
1. **One NaN in a declaration makes settling or merging take minutes.** A workshop has a table of distances between 1,000 machines, and one distance isn't known. It settles 300 histories of three actions each, none of which uses that distance:

   ```stet
   import local/traces { Independence, itself }

   fn are_far(distances: [List<F64>], a: Int, b: Int) -> Bool { distances[a][b] > 0.5 }

   fn main() {
     var distances = List.filled_by(1000, a => List.filled_by(1000, b => F64((a - b).abs())))
     distances[999][998] = 0.0 / 0.0
     workshop = Independence<Int, Int>.of_rule(itself, are_far(distances, _, _))
     histories = List.filled_by(300, i => workshop.trace([0, 1, 2 + i % 8]))
     Console.print("{workshop.settle(histories).settled.size()}")
   }
   ```

   - **Right answer:** 10, within seconds. With 0.0 in place of the NaN it takes 0.3 s. NOTES.md says that the traces of a declaration that stores a NaN "work as usual", and these all come from one declaration. README.md warns that a table of floats is compared in full, but the 0.3 s already includes that.
   - **What it did:** it gave 10 after 185 s. With the NaN in row 500, `merge` took 82 s.
   - It doesn't need a large table. Take 60 histories that each begin the same log of 100,000 Text writes to ten keys, and lack its last 0 to 59. With a rule that stores one float, they settled in 1.8 s if that was 0.0, and in 50 s if it was a NaN.

### Gaps for the owner to decide
Nothing in README.md or NOTES.md rules these out. In the first two, actions are Ints, a kind is the last digit, and different kinds swap.

1. **One empty history makes a merge a hundred times slower.** 100 histories, each the numbers below 100,000 without the last 0 to 99, merge in 0.7 s. Add an empty one, as a new replica would, and `merge` takes 84 s and `clashes` 83 s, though nothing is in dispute. `settle` still takes 0.9 s. That's within the time allowed "for each two" histories. Is it fast enough?
2. **Removing a short prefix costs as much as the whole trace.** Emptying a trace of 100,000 actions with `strip_prefix`, one action at a time as a scheduler would, took 109 s. Building it in the same way with `concat` took 1 ms. Should there be a quick way to remove one action?
3. **The README's advice to freeze a table can silently do nothing.** The function's parameter has to be Frozen too. With `Frozen.of(names)` for a million names, `==` on two short traces took 1.6 ms if the parameter was `[Text]`, and under a microsecond if it was `Frozen<List<Text>>`.
4. **Equal traces can differ after the same `push`, if two declarations store NaNs.** Let machines swap if their positions are more than 1 apart. Give d1 the positions [0, 5, 9, NaN], and d2 [0, 5, 5, NaN]. Their traces of [1] are equal. After `push(2)` they aren't, and have the rounds [[1, 2]] and [[1], [2]]. So a mix-up can pass unnoticed until a later action.
5. **A declaration can't be a constant.** `const d = Independence<Int, Int>.of_pairs(itself, [(0, 1)])` doesn't compile, and the error says to remove a `Frozen` that's private to the package.
