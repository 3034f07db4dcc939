# Notes

## Rules that must always hold
1. Two traces are equal exactly when swaps of independent neighbors turn one sequence into the other.
2. No answer or failure depends on which of a trace's orders it was made from, so equal traces have the same rounds.
3. Each action goes in the earliest round that its dependencies allow, and never shares a round with one that it depends on. Running the rounds gives the same trace again, with nothing lost or added.
4. A prefix, or a single action, can be removed from the front exactly when some reordering begins with it. Putting it back restores an equal trace, and a removal that's refused removes nothing.
5. The common prefix begins both traces, and whatever else begins both begins it too.
6. The common extension is found whenever any history extends both traces, and it begins every such history.
7. Merging and settling lose nothing and invent nothing, and each history keeps the greatest beginning that's allowed.
8. The merged history followed by a held-back part equals the common extension of the merged history and that part's own history.
9. Reordering a list of histories, or repeating one, changes neither the merged history nor any history's held-back part.
10. The settled history starts with the first history, and with the merged one.
11. Every action in the first round of a held-back part has a clash.
12. A translated trace has exactly one translation for each action of the original, and nothing else. Two actions that couldn't swap, and whose translations can't either, keep their order.
13. Translating each action to itself, under the trace's own declaration, gives an equal trace.
14. Where all the histories agree, or all but one, merging and listing the clashes take a few times as long as settling, wherever the odd one stands. If settling can reject nearly everything at once, they may take about ten times as long.
15. For traces of one declaration, a call takes at most a few times as long with a NaN in it as without, apart from these three costs:
    - A rule that stores anything is asked about each two kinds, for each history.
    - A `kind_of` that stores anything is asked about each different action in the whole list, for each history.
    - `concat` goes through both traces.

## Other rules
- Two lists of pairs make the same declaration if they have the same pairs, in any order. A rule never equals a list of pairs, even if they agree on every kind.
- If traces of two declarations that store NaNs are combined, the answer has the first one's. Only the actions that they hold at that call count, and not those that were removed.
- The traces that merging and settling give have the declaration that the call was made on. If that and a history's own both store a NaN, they have to treat alike the actions of that history together with those of any one other.
- If a kind is independent of itself, even two equal actions can share a round.
- Sort keys that hold a NaN go last in their round, and all tie with each other.
- An empty trace has no rounds.
