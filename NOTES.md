# Notes

## Open questions
- **May a kind be independent of itself?** The textbook says no, and SPEC.md doesn't say. Here it may, since "reads swap with reads" is what many users will declare first. Two such actions, even equal ones, can then share a round. A kind that isn't declared so depends on itself.
- **What extends two histories that conflict?** Nothing does, as when one begins with `a`, the other with `b`, and those can't swap. The answer is then none.
- **In what order are a round's actions?** SPEC.md asks for a canonical form, and gives no order. Here they're sorted, by their own order or by a key that the caller gives.
- **What if that key ties?** Two different actions of one round then have no order but the log's, which rule 7 forbids, and Stet has no order for variants to fall back on. So the call fails with `TiedKeys`.
- **Must logs with very many kinds be fast?** If every action is its own kind, as with `itself` on lines that never repeat, time is quadratic: `rounds()` of 100,000 takes about 10 s. A rule may really have to be asked about every two kinds. For pairs, a second algorithm could avoid it.
- **May a sort key keep state?** Here it may. One that numbers actions as it meets them, afresh for each trace, gives the log's order and breaks rule 7. Asking for a `pure fn` would stop that, but would also refuse a numbering that all traces share, which is sound.
- **Should declarations be compared by what they store, or by what they let swap?** Here it's by what they store, unless both store a NaN. So a stored Map, Set or list of floats is compared on each call (0.1 ms for a Map of 10,000). And rules that store 0.0 and -0.0 count as the same, so if they tell those apart, `a == b` can differ from `b == a`. Comparing what they let swap would cure both, but would ask about every two kinds on each call, and would notice a mix-up only on some logs.

## Rules that must always hold
1. Two traces are equal exactly when swaps of independent neighbors turn one sequence into the other.
2. Each action goes in the earliest round that its dependencies allow, and never shares a round with one that it depends on.
3. Equal traces have the same rounds, and running the rounds gives the same trace again, with nothing lost or added.
4. A prefix can be removed exactly when some reordering begins with it, and putting it back restores an equal trace.
5. The common prefix begins both traces, and whatever else begins both begins it too.
6. The common extension is found whenever any history extends both traces, and it begins every such history.
7. No answer depends on which of a trace's orders it was made from.

## Other rules
- Two declarations are the same if they have the same `kind_of`, and the same pairs in any order or the same rule with equal stored arguments. A rule never equals a list of pairs, even if they agree on every kind.
- A declaration whose rule or `kind_of` stores a NaN isn't `==` to itself, but its traces work as usual. If traces of two such declarations are combined, the answer has the first one's.
- Sort keys that hold a NaN go last in their round, and all tie with each other.
- An empty trace has no rounds.
