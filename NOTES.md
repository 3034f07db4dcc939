# Notes

## Open questions
- May two declarations that store NaNs be checked less strictly? Traces of one such declaration should cost only a few times more, and mixing two should be refused just as it is. Both can't always hold, because Stet can't tell one such declaration from two, except by calling their functions. For now the refusals win, so rule 17 has these exceptions. Trusting any two that have the same functions would remove them all, but would miss a mix-up.
  - A rule that stores anything is asked about each two kinds, for each history. That takes seconds a history with 10,000 kinds.
  - A `kind_of` that stores anything is asked about each different action in the whole list, for each history.
  - `concat` goes through both traces, so only `push` adds to a long one in constant time.

## Rules that must always hold
1. Two traces are equal exactly when swaps of independent neighbors turn one sequence into the other.
2. Each action goes in the earliest round that its dependencies allow, and never shares a round with one that it depends on.
3. Equal traces have the same rounds, and running the rounds gives the same trace again, with nothing lost or added.
4. A prefix can be removed exactly when some reordering begins with it, and putting it back restores an equal trace.
5. The common prefix begins both traces, and whatever else begins both begins it too.
6. The common extension is found whenever any history extends both traces, and it begins every such history.
7. No answer or failure depends on which of a trace's orders it was made from.
8. Merging and settling lose nothing and invent nothing, and each history keeps the greatest beginning that's allowed.
9. The merged history followed by a held-back part equals the common extension of the merged history and that part's own history.
10. Reordering a list of histories, or repeating one, changes neither the merged history nor any history's held-back part.
11. The settled history starts with the first history, and with the merged one.
12. Every action in the first round of a held-back part has a clash.
13. A translated trace has exactly one translation for each action of the original, and nothing else.
14. Two actions that couldn't swap, and whose translations can't either, keep their order.
15. Translating each action to itself, under the trace's own declaration, gives an equal trace.
16. Where all the histories agree, or all but one, merging and listing the clashes take a few times as long as settling, wherever the odd one stands.
17. For traces of one declaration, a call takes a few times as long with a NaN in it as without, at most.
18. An action can be removed from the front exactly when some reordering begins with it, and putting it back restores an equal trace. Otherwise the trace is left as it was.

## Other rules
- Two declarations are the same if they have the same `kind_of`, and the same pairs in any order or the same rule with equal stored arguments. A rule never equals a list of pairs, even if they agree on every kind.
- A declaration whose rule or `kind_of` stores a NaN isn't `==` to itself, but its traces work as usual. If traces of two such declarations are combined, the answer has the first one's.
- The traces that merging and settling give have the declaration that the call was made on. If that and a history's own both store a NaN, they have to treat alike the actions of that history together with those of any one other.
- A kind depends on itself unless it's declared independent of itself. If it is, even two equal actions can share a round.
- Sort keys that hold a NaN go last in their round, and all tie with each other.
- An empty trace has no rounds.
