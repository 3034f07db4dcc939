# traces
Two logs can list their events in different orders and still describe the same run. With this Stet package, you declare which actions are *independent*, meaning that they can swap places when they're next to each other. It then turns each sequence of actions into a *trace*, which is a value that ignores those swaps. (These are known as Mazurkiewicz traces.) Use it to tell whether two logs describe the same run, to see where they part, to merge them, or to find what can run in parallel.

Add it to your program with `stet add PATH_TO_THIS_FOLDER local/traces`. Each example below is a whole program.

## Comparing and combining sequences
First declare what can swap, and then make your traces from that declaration.

```stet
import local/traces { Independence, itself }

fn main() {
  // Toasting is independent of boiling and of brewing. Nothing else can swap.
  kitchen = Independence<Text, Text>.of_pairs(itself, [("boil", "toast"), ("brew", "toast")])
  breakfast = kitchen.trace(["boil", "brew", "toast", "eat"])
  Console.print("{breakfast == kitchen.trace(["toast", "boil", "brew", "eat"])}")  // true

  // The actions of a round can run together.
  Console.print("{breakfast.rounds()}")  // [["boil", "toast"], ["brew"], ["eat"]]

  // Toasting could have come first, so it can be removed from the front, and put back.
  toast = kitchen.trace(["toast"])
  if breakfast.strip_prefix(toast) is some(rest) {
    Console.print("{rest.actions()}")  // ["boil", "brew", "eat"]
    Console.print("{toast.concat(rest) == breakfast}")  // true
  }

  // These find what two traces both start with, and the shortest one that starts with both.
  tea = kitchen.trace(["boil", "brew"])
  snack = kitchen.trace(["toast", "boil"])
  Console.print("{tea.common_prefix(snack).actions()}")  // ["boil"]
  if tea.common_extension(snack) is some(both) {
    Console.print("{both.actions()}")  // ["boil", "toast", "brew"]
  }
}
```

An action can be any value that could be a Map's key. Each action has a *kind*, and the kinds decide what can swap. In `Independence<Text, Text>`, the first type is that of the actions, and the second is that of the kinds.

A declaration's first argument is a function, `kind_of`, that gives an action's kind. Pass `itself` if each action is a kind of its own. The second argument is a list of the independent pairs of kinds, or a function that serves as a rule, as in the next example. A kind depends on itself unless you declare otherwise. These functions are stored, so they have to be named functions and not closures.

## Merging histories that conflict
A *history* is just a trace of what has happened so far. Two histories conflict if no history starts with both. You can still merge all that isn't in dispute, see why the rest is held back, or settle it by rank.

```stet
import local/traces { Independence }

fn key_of(write: Text) -> Text { write.cut('=').0 }

fn are_different(a: Text, b: Text) -> Bool { a != b }

fn main() {
  store = Independence<Text, Text>.of_rule(key_of, are_different)
  replicas = [store.trace(["z=0", "x=1", "y=1"]), store.trace(["x=2", "z=0"])]

  merge = store.merge(replicas)
  Console.print("{merge.merged.actions()}")  // ["y=1", "z=0"]
  Console.print("{merge.held_back.map(part => part.actions())}")  // [["x=1"], ["x=2"]]

  for clash in store.clashes(replicas) {
    Console.print("{clash.action} against {clash.other_action}")  // x=1 against x=2, and the reverse
  }

  settlement = store.settle(replicas)
  Console.print("{settlement.settled.actions()}")  // ["x=1", "y=1", "z=0"]
  Console.print("{settlement.rejected.map(part => part.actions())}")  // [[], ["x=2"]]
}
```

demo/main.stet goes on to compare, merge and settle a bank's logs, whose events carry data.

## Translating actions
To compare two logs without their timestamps, translate them first.

```stet
import local/traces { Independence }

fn without_time(line: Text) -> Text { line.cut('@').0 }

fn main() {
  kitchen = Independence<Text, Text>.of_pairs(without_time, [("boil", "toast")])
  monday = kitchen.trace(["boil@7:00", "toast@7:02", "eat@7:10"])
  sunday = kitchen.trace(["toast@9:30", "boil@9:31", "eat@9:45"])
  Console.print("{monday == sunday}")  // false

  routine = monday.translate(without_time, kitchen)
  Console.print("{routine == sunday.translate(without_time, kitchen)}")  // true
}
```

In a translation, actions that had to come in a certain order stay in it, unless the new declaration lets swaps change it. Two that had no order are given one if their translations can't swap. The one in the earlier round goes first, and within a round, the one whose translation sorts first. There's no warning, so the spelling of two writes can decide which of them wins.

Equal traces have equal translations. But where an order was given, the translation of a trace may not start with that of its prefix, and replicas that agreed can then conflict. So **merge before you translate.**

```stet
import local/traces { Independence }

fn key_of(write: Text) -> Text { write.cut('=').0 }

fn are_different(a: Text, b: Text) -> Bool { a != b }

fn x_as_y(write: Text) -> Text { write.replace("x", "y") }

fn main() {
  store = Independence<Text, Text>.of_rule(key_of, are_different)
  behind = store.trace(["x=1", "x=2"])
  ahead = store.trace(["x=1", "x=2", "y=3"])

  // These become y=1 y=2 and y=1 y=3 y=2, which conflict.
  translated = [behind.translate(x_as_y, store), ahead.translate(x_as_y, store)]
  Console.print("{store.merge(translated).merged.actions()}")  // ["y=1"]

  // If they're merged first, nothing is held back.
  merged = store.merge([behind, ahead]).merged
  Console.print("{merged.translate(x_as_y, store).actions()}")  // ["y=1", "y=3", "y=2"]
}
```

`translate` only fails, with `TiedKeys`, if you give it a sort key that ties two different translations of one round that can't swap. So if all that could swap still can, `_ => 0` will do as a key. That key won't warn you of every new order, since it misses those between different rounds.

## All the calls
| Call | What it does |
|-|-|
| `Independence.of_pairs(kind_of, pairs)` | Makes these pairs of kinds independent, in either order. A kind may be paired with itself. |
| `Independence.of_rule(kind_of, rule)` | Makes two kinds independent if `rule` holds of them in **both** orders. |
| `independence.can_swap(x, y)` | Says whether two actions are independent. |
| `independence.trace(actions)` | Makes a `Trace`. |
| `a == b` | Says whether swaps turn one trace into the other. |
| `a.size()`, `a.is_empty()` | Count the actions, or say whether there are none. |
| `a.concat(b)`, `a.push(action)` | Return `a` followed by `b`, or add one action in place. |
| `a.starts_with(b)`, `a.strip_prefix(b)` | Test for a prefix, or return what follows it. That's none if it isn't a prefix. |
| `a.remove_first(action)` | Removes one action in place, if it's a prefix, and says whether it did. Otherwise `a` stays as it was. |
| `a.common_prefix(b)` | Returns the greatest shared beginning. |
| `a.common_extension(b)` | Returns the shortest history that starts with both, or none if they conflict. |
| `a.rounds()` | Returns the canonical form: sorted rounds of actions that can run together. |
| `a.actions()` | Returns those rounds as one list, which can stand for the trace in a Map or a Set. |
| `a.rounds_by(key)`, `a.actions_by(key)` | Do the same for actions that have no `<`, such as variants. The key must depend only on the action. They fail with `TiedKeys` if two different actions in one round have the same key. |
| `a.translate(translation, independence)` | Returns a trace of that declaration, with each action replaced by its translation, which may be of another type. The translation must depend only on the action. If the translations have no `<`, add a sort key for them, as a third argument. |
| `independence.merge(histories)` | Keeps each history's greatest beginning that conflicts with none of the others, each taken whole. A majority counts for nothing. Returns `merged`, the shortest history that starts with all those beginnings, and `held_back`, the rest of each history. |
| `independence.clashes(histories)` | Says why work is held back. Returns a `Clash { position, action, other_position, other_action }` for each different action in the first round of a held-back part, and each other part that doesn't start with it but has an action that it can't swap with. `other_action` is the first of those in that part's `actions()`. Entries are sorted by their first three fields. |
| `independence.clashes_by(histories, key)` | Does the same in the order of a key. It fails with `TiedKeys` if `rounds_by(key)` does for any held-back part. |
| `independence.settle(histories)` | Lets earlier histories outrank later ones. Each in turn adds its greatest beginning that doesn't conflict with what's settled so far. Returns `settled`, and `rejected`, the rest of each history, which blocks nobody. |

Parts are traces, in the list's order, and positions count from 0. An empty list gives the empty history, no parts and no clashes.

## What it costs
For n actions of k different kinds, a call takes O(n k) time and O(n) memory, apart from sorting the rounds. For `translate`, k counts the new kinds too. A million actions of ten kinds take about a tenth of a second.

**Many kinds are slow,** so keep amounts and timestamps out of a kind. With 100,000 text actions that were each their own kind, `rounds` took 15 seconds, the common extension of two such logs took 41 seconds, and their merge took 154 seconds. A declaration by pairs can be slower still: under one, `rounds` took 30 seconds.

A call on a list takes at most O(n k) time for each two of its histories, however much is held back. `settle` takes that once for each history, counting what's settled so far among the actions. If all the histories agree, or all but one, `merge` and `clashes` take a few times as long as `settle`, or about ten times if that can reject nearly everything at once. A hundred histories of 100,000 numbers of ten kinds merge in about two seconds, even beside one that's empty or in conflict.

To work through a trace as a scheduler does, call `remove_first` for each finished action, in any order that's allowed. Don't use `strip_prefix`, which goes through the whole trace each time. The first removal indexes the trace, in O(n) time and memory. From then on one takes O(k) time on average, even if it's refused or you `push` in between. Emptying 100,000 actions of ten kinds takes about 30 ms. `rounds()` still goes through all that's left, so call it once and not after each removal.

## Limits that you may meet
### Declarations
A declaration can't be a `const`. Make it in a function, and pass it to the code that needs it.

Make the traces that you combine from one `Independence`, and make a call on a list through that one. Traces of different declarations are never equal, and combining them panics.

Two declarations count as the same if they have the same functions, and what those store is `==`. That misses any difference that `==` ignores, such as 0.0 against -0.0, or the order of a Map's entries. If your functions depend on such a difference, traces of the two declarations combine with no warning. The proved rules may then not hold, and `a == b` can even differ from `b == a`.

### Keys and translations
Nothing checks that a sort key or a translation depends only on the action. One that keeps a count, for example, sees the actions round by round, and not in your log's order.

### Large tables
Traces share their declaration, however large it is. But a call on two traces also compares what their `kind_of` and `rule` store. To have it skip a large table, freeze the list **and declare the function's parameter as `Frozen` too.**

```stet
import local/traces { Independence }

// With `names: [Text]` or `List<Text>`, it would store a plain copy, which is compared in full.
fn name_in(names: Frozen<List<Text>>, action: Int) -> Text { names[action] }

fn are_different(a: Text, b: Text) -> Bool { a != b }

fn main() {
  names = Frozen.of(List.filled_by(1_000_000, n => "name {n}"))
  by_name = Independence<Int, Text>.of_rule(name_in(names, _), are_different)
  Console.print("{by_name.trace([0, 1]) == by_name.trace([1, 0])}")  // true, at once
}
```

Freeze the table once, since two that were frozen separately are compared in full. So is a Map, a Set, or a list that holds those or floats, even if it's frozen.

### NaNs
A declaration whose `kind_of` or `rule` stores a NaN isn't `==` to any, even itself. So two that both store one count as the same if they treat the actions of both traces alike. A mix-up can therefore go unnoticed until a later action, and two traces that were equal can differ after the same `push`.

A NaN in a declaration makes most calls take up to three times as long, since its functions have to be compared by their answers. It costs more in three cases:
- If the rule stores anything, it's asked about each two kinds, for each history. With 10,000 kinds that takes seconds a history.
- If `kind_of` stores anything, it's asked about each different action in the whole list, for each history. That shows when you settle many histories that conflict.
- `concat` goes through both traces, so use `push` to build a long one.

## What's proved
These rules are proved of traces that were made from one `Independence`:
- What can swap is just what the pairs or the rule say.
- Two traces are equal exactly when swaps of independent neighbors turn one into the other.
- Each action is in a later round than every earlier action that it depends on, and in the earliest such round. No round is empty, or has two actions that depend on each other.
- Two traces have the same `rounds()`, and the same `actions()`, exactly when they're equal. Each round is sorted, and running the rounds, each in any order, gives the same trace again.
- The same holds of `rounds_by` and `actions_by`, with each round sorted by the key, unless they fail. They fail exactly when two different actions of one round have keys that tie.
- A prefix can be removed exactly when some reordering begins with it, and putting it back restores an equal trace. Joining two traces and removing the first leaves the second.
- `remove_first` succeeds exactly when its action is a prefix, and then leaves what `strip_prefix` would. Otherwise the trace is unchanged. Later calls go by just the actions that are left.
- The common prefix begins both traces, and whatever else begins both begins it too.
- The common extension starts with both traces. It's found whenever any history does, and begins every such history.
- Merging keeps each history's greatest beginning that conflicts with no other history. Settling keeps its greatest beginning that doesn't conflict with what's settled so far.
- Neither loses or invents anything. What's kept of a history, followed by its held-back or rejected part, is that history again. The merged or settled history is the shortest that starts with all that's kept.
- The merged history conflicts with no history in the list. Adding a held-back part to it gives its common extension with that part's history.
- Reordering the list, or repeating a history, changes neither the merged history nor any held-back part. The settled history starts with the first history, and with the merged one.
- The clashes are just the entries described above, listed by position, then in the order of that part's first round, then by the other position. `clashes` has at least one for every action in the first round of a held-back part. `clashes_by` fails exactly when two different actions in one round of a held-back part have keys that tie.
- A translated trace has the declaration that was given, and exactly one translation for each action. It's made from the original's rounds in turn, with each round's translations sorted. So two actions that couldn't swap, and whose translations can't either, keep their order.
- Translating each action to itself, under the trace's own declaration, gives an equal trace, with any key or none.
- `translate` never fails without a key. With one, it fails exactly when two different translations of one round tie and can't swap.
- `size()` counts every action, and `is_empty()` says whether there are none.
- Every call gives an equal answer, or the same failure, whichever of a trace's orders it was made from.
- No index or sum in the package goes out of range, and no call loops forever unless your own function does.

Each call that combines traces checks that their declarations are the same, as described above, and panics if they aren't. It's proved that two which store NaNs only pass if they let the same ones of the traces' actions swap. That proof takes one rule of Stet as given: two equal functions that store nothing are the same function.

The proofs cover any length, any declaration, and any key or translation that depends only on the action. They're about calls that don't panic, since your own functions could. They're checked with Int actions, kinds and translations, and Int or F64 keys. Some are also checked with the types in the demo and the scripts. Other types run the same code, but no proof here is checked with them.

src/meaning.stet defines the proofs' terms, proved.stet has the laws about several calls, and proofs/ has the lemmas.

## What's only tested
- tests/declarations.tests and tests/mixing.tests check which declarations are equal, and that traces of one declaration, or of equal ones, combine without a panic.
- tests/nan_mixing.tests checks exactly which declarations that store NaNs can be mixed, and tests/exactness.tests tries those whose other functions are equal but answer differently.
- tests/translate.tests translates actions into another type.
- The scripts in test/ check speed. None of them measures a long trace's memory, or how time grows with the number of kinds in a trace.
  - test/large.stet gives calls on a million actions a CPU limit, with repeated actions, a kind that's independent of itself, and conflicts that hold back up to a million actions of each history.
  - test/large_declarations.stet limits the time and memory of many short traces of one large declaration.
  - test/built/many_replicas.stet and test/replica_shapes.stet time up to 10,000 histories with one odd one.
  - test/built/nan_declarations.stet times calls with and without a NaN.
  - test/built/joining.stet builds a long trace with `concat`, and test/scheduler.stet empties long traces.

The tests also compare the package with two models, for declarations by pairs and by a rule. One lists every reordering of up to seven actions, and the other handles 200 actions of 40 kinds. The second also merges up to twelve shorter histories, settles up to five and finds their clashes, and follows a trace through removals and additions. Both check translations from one random declaration to another.
