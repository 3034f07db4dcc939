part of traces

// The claims are written in terms of these definitions, which are never compiled.

// The order that a trace happens to keep, for proofs outside this module.
pub spec fn Trace.some_order(self) -> [Action] {
  index = @index else return @log
  index.remaining() + @log[index.given_count()..]
}

// What `can_swap` answers. The caller's own functions may panic, and a definition needs a value
// even then, so such an action has no kind, and such a pair isn't independent.
pub spec fn Independence.independent(self, a: Action, b: Action) -> Bool {
  @independent_kinds(@kind(a), @kind(b))
}

spec fn Independence.kind(self, action: Action) -> Kind? {
  if @kind_of(action) returns _ { @kind_of(action) } else { none }
}

spec fn Independence.independent_kinds(self, first: Kind?, second: Kind?) -> Bool {
  first is some(a)
    and second is some(b)
    and @are_independent(a, b) returns _
    and @are_independent(a, b)
}

// Some swaps, each given by the position of its left action.
pub spec data Swaps { positions: List<Int> }

// Whether swaps of independent neighbors turn one sequence into the other.
pub spec fn Independence.equivalent(self, from: [Action], to: [Action]) -> Bool {
  opaque
  any swaps: Swaps { @after_swaps(from, swaps.positions) == to }
}

pub spec fn Independence.after_swaps(self, sequence: [Action], positions: [Int]) -> [Action] {
  claim result.size == sequence.size

  last = positions.last() else return sequence
  @after_swap(@after_swaps(sequence, positions[..positions.size - 1]), last)
}

// A swap that isn't allowed changes nothing.
pub spec fn Independence.after_swap(self, sequence: [Action], at: Int) -> [Action] {
  if 0 <= at < sequence.size - 1 and @independent(sequence[at], sequence[at + 1]) {
    sequence[..at] + [sequence[at + 1], sequence[at]] + sequence[at + 2..]
  } else {
    sequence
  }
}

pub spec data Sequence<Action: Key + Copy + Owned> { actions: List<Action> }

// Whether swaps can make `whole` begin with `prefix`.
pub spec fn Independence.is_prefix(self, prefix: [Action], whole: [Action]) -> Bool {
  opaque
  any rest: Sequence<Action> { @equivalent(whole, prefix + rest.actions) }
}

pub spec fn Independence.begins_both(self, prefix: [Action], u: [Action], v: [Action]) -> Bool {
  @is_prefix(prefix, u) and @is_prefix(prefix, v)
}

pub spec fn Independence.extends_both(self, whole: [Action], u: [Action], v: [Action]) -> Bool {
  @is_prefix(u, whole) and @is_prefix(v, whole)
}

// The round of the action at a position, counting from 0. `round_is_earliest` says what that means.
pub spec fn Independence.round_of(self, sequence: [Action], at: Int) -> Int {
  require 0 <= at < sequence.size

  @round_after(sequence[..at], @kind(sequence[at]))
}

// The first round that's later than those of all the earlier actions that a kind depends on.
spec fn Independence.round_after(self, earlier: [Action], kind: Kind?) -> Int {
  claim result >= 0

  last = earlier.last() else return 0
  before = earlier[..earlier.size - 1]
  if @independent_kinds(@kind(last), kind) { return @round_after(before, kind) }
  max(@round_after(before, kind), @round_after(before, @kind(last)) + 1)
}

// The actions whose `round_of` is this round.
pub spec fn Independence.in_round(self, sequence: [Action], round: Int) -> [Action] {
  last = sequence.last() else return []
  earlier = @in_round(sequence[..sequence.size - 1], round)
  if @round_of(sequence, sequence.size - 1) == round { earlier + [last] } else { earlier }
}

// Whether each round has just its own actions, in any order, and no round is empty or missing.
pub spec fn Independence.are_rounds(self, sequence: [Action], rounds: [List<Action>]) -> Bool {
  (every round, actions in rounds {
    actions.size > 0 and is_permutation(actions, @in_round(sequence, round))
  }) and every at in 0..sequence.size { @round_of(sequence, at) < rounds.size }
}

pub spec fn Independence.can_run_together(self, actions: [Action]) -> Bool {
  every j in 0..actions.size {
    every i in 0..j { @independent(actions[i], actions[j]) }
  }
}

// Whether these are the rounds, and the key alone decides the order of each.
pub spec fn Independence.are_sorted_rounds<Action: Key + Copy + Owned, Kind: Key + Copy + Owned, SortKey: Ordered>(
  self,
  sequence: [Action],
  rounds: [List<Action>],
  key: fn(Action) -> SortKey,
) -> Bool {
  @are_rounds(sequence, rounds)
    and every round in rounds { is_sorted_by(round, key) and not any_tie(round, key) }
}

// Whether two different actions, anywhere in one round, have keys that tie.
pub spec fn Independence.has_tie<Action: Key + Copy + Owned, Kind: Key + Copy + Owned, SortKey: Ordered>(
  self,
  sequence: [Action],
  key: fn(Action) -> SortKey,
) -> Bool {
  any round: Size { any_tie(@in_round(sequence, round), key) }
}

pub spec fn any_tie<Action: Key + Copy + Owned, SortKey: Ordered>(
  actions: [Action],
  key: fn(Action) -> SortKey,
) -> Bool {
  any a in actions {
    any b in actions { are_tied(a, b, key) }
  }
}

pub spec fn are_tied<Action: Key + Copy + Owned, SortKey: Ordered>(
  a: Action,
  b: Action,
  key: fn(Action) -> SortKey,
) -> Bool {
  opaque
  a != b and not sorts_before(key(a), key(b)) and not sorts_before(key(b), key(a))
}

pub spec fn is_sorted_by<Action: Key + Copy + Owned, SortKey: Ordered>(
  actions: [Action],
  key: fn(Action) -> SortKey,
) -> Bool {
  every j in 0..actions.size {
    every i in 0..j { not sorts_before(key(actions[j]), key(actions[i])) }
  }
}

// The order of a sort, where a key that holds a NaN, and so isn't equal to itself, goes last.
pub spec fn sorts_before<SortKey: Ordered>(a: SortKey, b: SortKey) -> Bool {
  a == a and (b != b or a < b)
}

pub spec fn flattened<Action: Key + Copy + Owned>(rounds: [List<Action>]) -> [Action] {
  claim result == rounds.flat_map(round => round)

  last = rounds.last() else return []
  flattened(rounds[..rounds.size - 1]) + last
}

// Whether two sequences don't conflict.
pub spec fn Independence.compatible(self, u: [Action], v: [Action]) -> Bool {
  opaque
  any whole: Sequence<Action> { @extends_both(whole.actions, u, v) }
}

// Whether `whole` starts with both sequences, and begins every other that does.
pub spec fn Independence.is_common_extension(
  self,
  whole: [Action],
  u: [Action],
  v: [Action],
) -> Bool {
  opaque
  @extends_both(whole, u, v) and every rival: Sequence<Action> {
    if @extends_both(rival.actions, u, v) { @is_prefix(whole, rival.actions) }
  }
}

pub spec fn logs_of<Action: Key + Copy + Owned, Kind: Key + Copy + Owned>(
  histories: [Trace<Action, Kind>],
) -> [List<Action>] {
  opaque

  claim result.size == histories.size
  claim every at, history in histories { result[at] == history.some_order() }

  last = histories.last() else return []
  logs_of(histories[..histories.size - 1]) + [last.some_order()]
}

pub spec fn Independence.is_undisputed(self, sequence: [Action], others: [List<Action>]) -> Bool {
  every other in others { @compatible(sequence, other) }
}

// Whether `beginning` is the greatest of a log's that conflicts with none of the others, and `rest`
// is what follows it.
pub spec fn Independence.keeps(
  self,
  log: [Action],
  others: [List<Action>],
  beginning: [Action],
  rest: [Action],
) -> Bool {
  opaque
  @equivalent(log, beginning + rest)
    and @is_undisputed(beginning, others)
    and every rival: Sequence<Action> {
      if @is_prefix(rival.actions, log) and @is_undisputed(rival.actions, others) {
        @is_prefix(rival.actions, beginning)
      }
    }
}

pub spec fn Independence.extends_all(self, whole: [Action], logs: [List<Action>]) -> Bool {
  every log in logs { @is_prefix(log, whole) }
}

pub spec fn Independence.is_least_extension(self, whole: [Action], logs: [List<Action>]) -> Bool {
  opaque
  @extends_all(whole, logs) and every rival: Sequence<Action> {
    if @extends_all(rival.actions, logs) { @is_prefix(whole, rival.actions) }
  }
}

// A beginning never conflicts with its own log, so that can be counted among the others.
pub spec fn Independence.merges_by_keeping(
  self,
  logs: [List<Action>],
  beginnings: [List<Action>],
  merged: [Action],
  held_back: [List<Action>],
) -> Bool {
  beginnings.size == logs.size
    and held_back.size == logs.size
    and @is_least_extension(merged, beginnings)
    and every at, log in logs { @keeps(log, logs, beginnings[at], held_back[at]) }
}

pub spec data Kept<Action: Key + Copy + Owned> { beginnings: List<List<Action>> }

pub spec fn Independence.is_merge(
  self,
  logs: [List<Action>],
  merged: [Action],
  held_back: [List<Action>],
) -> Bool {
  any chosen: Kept<Action> {
    @merges_by_keeping(logs, chosen.beginnings, merged, held_back)
  }
}

pub spec fn Independence.are_sorted_parts<Action: Key + Copy + Owned, Kind: Key + Copy + Owned, SortKey: Ordered>(
  self,
  logs: [List<Action>],
  parts: [List<List<Action>>],
  key: fn(Action) -> SortKey,
) -> Bool {
  parts.size == logs.size and every at, log in logs { @are_sorted_rounds(log, parts[at], key) }
}

pub spec fn first_round<Action: Key + Copy + Owned>(rounds: [List<Action>]) -> [Action] {
  if rounds.size == 0 { [] } else { rounds[0] }
}

// A part's first action that this one can't swap with, unless the part starts with this one.
// `first_round_leads` says that a part starts with just the actions of its first round.
pub spec fn Independence.obstacle(self, rounds: [List<Action>], action: Action) -> Action? {
  if first_round(rounds).has(action) { return none }
  canonical = flattened(rounds)
  canonical[try canonical.find_where(other => not @independent(other, action))]
}

// A Clash whose positions have no limit.
pub spec data Entry<Action: Key + Copy + Owned> {
  position: Int,
  action: Action,
  other_position: Int,
  other_action: Action,
}

pub spec fn as_entries<Action: Key + Copy + Owned>(clashes: [Clash<Action>]) -> [Entry<Action>] {
  clashes.map(clash => {
    Clash { position, action, other_position, other_action } = clash
    Entry { position, action, other_position, other_action }
  })
}

pub spec fn has_entry<Action: Key + Copy + Owned>(
  entries: [Entry<Action>],
  position: Int,
  action: Action,
) -> Bool {
  any entry in entries { entry.position == position and entry.action == action }
}

// The clashes of the first `count` held-back parts, in order. Each is given by its sorted rounds.
pub spec fn Independence.entries(self, parts: [List<List<Action>>], count: Int) -> [Entry<Action>] {
  rounds = parts.get(count - 1) else return []
  @entries(parts, count - 1) + @entries_of_actions(parts, count - 1, first_round(rounds).deduped())
}

spec fn Independence.entries_of_actions(
  self,
  parts: [List<List<Action>>],
  position: Int,
  actions: [Action],
) -> [Entry<Action>] {
  last = actions.last() else return []
  @entries_of_actions(parts, position, actions[..actions.size - 1])
    + @entries_of_action(parts, position, last)
}

spec fn Independence.entries_of_action(
  self,
  parts: [List<List<Action>>],
  position: Int,
  action: Action,
) -> [Entry<Action>] {
  last = parts.last() else return []
  earlier = @entries_of_action(parts[..parts.size - 1], position, action)
  other_action = @obstacle(last, action) else return earlier
  earlier + [Entry { position, action, other_position: parts.size - 1, other_action }]
}

// How settling went: the beginning that was accepted of each log, and what was settled before each
// log's turn and after the last.
pub spec data Turns<Action: Key + Copy + Owned> {
  accepted: List<List<Action>>,
  settled: List<List<Action>>,
}

pub spec fn Independence.are_turns(
  self,
  logs: [List<Action>],
  turns: Turns<Action>,
  rejected: [List<Action>],
) -> Bool {
  Turns { accepted, settled } = turns
  accepted.size == logs.size
    and rejected.size == logs.size
    and settled.size == logs.size + 1
    and settled[0].size == 0
    and every at, log in logs {
      @keeps(log, [settled[at]], accepted[at], rejected[at])
        and @is_common_extension(settled[at + 1], settled[at], accepted[at])
    }
}

pub spec fn Independence.is_settlement(
  self,
  logs: [List<Action>],
  settled: [Action],
  rejected: [List<Action>],
) -> Bool {
  any turns: Turns<Action> {
    @are_turns(logs, turns, rejected) and turns.settled[logs.size] == settled
  }
}

spec fn Independence.declares_all(self, histories: [Trace<Action, Kind>]) -> Bool {
  every history in histories { @declares(history, histories) }
}

// Whether a history's declaration counts as this one, when it's combined with some others.
spec fn Independence.declares(
  self,
  history: Trace<Action, Kind>,
  others: [Trace<Action, Kind>],
) -> Bool {
  theirs = history.independence
  self == theirs
    or (self != self and theirs != theirs and every other in others {
      @swaps_alike(theirs, other.some_order() + history.some_order())
    })
}

spec fn Independence.swaps_alike(
  self,
  other: Independence<Action, Kind>,
  actions: [Action],
) -> Bool {
  not @bare_functions_agree(other) or every a in actions {
    every b in actions { @independent(a, b) == other.independent(a, b) }
  }
}

// Whether a function that prints like this stores no arguments.
spec fn is_bare(shown: Str) -> Bool { not shown.contains("…") }

spec data Rule<Kind: Key + Copy + Owned> { holds: fn(Kind, Kind) -> Bool }

// Whether every rule that's `==` to this one gives the same answers.
spec fn is_exact<Kind: Key + Copy + Owned>(rule: Rule<Kind>) -> Bool {
  every other: Rule<Kind> {
    every pair: (Kind, Kind) {
      if rule.holds == other.holds { rule.holds(pair.0, pair.1) == other.holds(pair.0, pair.1) }
    }
  }
}

// Two equal functions that store no arguments are the same function. That's a rule of Stet, so this
// holds whatever the package does. But the prover doesn't know it, so the claims take it as given.
spec fn Independence.bare_functions_agree(self, other: Independence<Action, Kind>) -> Bool {
  opaque
  (ours, theirs) = (@functions, other.functions)
  (if is_bare("{ours.kind_of}") and ours.kind_of == theirs.kind_of {
    identical(ours.kind_of, theirs.kind_of)
  })
    and (if is_bare("{ours.rule}") and ours.rule == theirs.rule {
      identical(ours.rule, theirs.rule)
    })
}

spec fn Independence.made_all(self, parts: [Trace<Action, Kind>]) -> Bool {
  every part in parts { identical(part.independence, self) }
}

// Whether each log of either list is in the other, in some order that swaps can give it.
pub spec fn Independence.have_same_histories(self, u: [List<Action>], v: [List<Action>]) -> Bool {
  (every log in u {
    any other in v { @equivalent(log, other) }
  })
    and every log in v {
      any other in u { @equivalent(other, log) }
    }
}

pub spec fn Independence.each_equivalent(self, u: [List<Action>], v: [List<Action>]) -> Bool {
  u.size == v.size and every at, log in u { @equivalent(log, v[at]) }
}

// Whether these are the sequence's rounds, each translated and then sorted by the key.
pub spec fn Independence.are_translated_rounds<Action: Key + Copy + Owned, Kind: Key + Copy + Owned, NewAction: Key + Copy + Owned, SortKey: Ordered>(
  self,
  sequence: [Action],
  translation: fn(Action) -> NewAction,
  rounds: [List<NewAction>],
  key: fn(NewAction) -> SortKey,
) -> Bool {
  (every n, round in rounds {
    round.size > 0
      and is_permutation(round, @in_round(sequence, n).map(translation))
      and is_sorted_by(round, key)
  }) and every at in 0..sequence.size { @round_of(sequence, at) < rounds.size }
}

// Whether two different actions that can't swap have keys that tie.
pub spec fn Independence.any_dependent_tie<Action: Key + Copy + Owned, Kind: Key + Copy + Owned, SortKey: Ordered>(
  self,
  actions: [Action],
  key: fn(Action) -> SortKey,
) -> Bool {
  any a in actions {
    any b in actions { are_tied(a, b, key) and not @independent(a, b) }
  }
}

// Whether swaps can give the sequence an order that translates to this one, action by action.
pub spec fn Independence.is_translation<Action: Key + Copy + Owned, Kind: Key + Copy + Owned, NewAction: Key + Copy + Owned>(
  self,
  sequence: [Action],
  translation: fn(Action) -> NewAction,
  translated: [NewAction],
) -> Bool {
  any order: Sequence<Action> {
    @equivalent(sequence, order.actions) and order.actions.map(translation) == translated
  }
}

pub spec fn Independence.has_translated_tie<Action: Key + Copy + Owned, Kind: Key + Copy + Owned, NewAction: Key + Copy + Owned, NewKind: Key + Copy + Owned, SortKey: Ordered>(
  self,
  sequence: [Action],
  translation: fn(Action) -> NewAction,
  to: Independence<NewAction, NewKind>,
  key: fn(NewAction) -> SortKey,
) -> Bool {
  any n: Size {
    to.any_dependent_tie(@in_round(sequence, n).map(translation), key)
  }
}

// Whether no action that translates to x can swap with one that translates to y.
pub spec fn Independence.originals_depend<Action: Key + Copy + Owned, Kind: Key + Copy + Owned, NewAction: Key + Copy + Owned>(
  self,
  actions: [Action],
  translation: fn(Action) -> NewAction,
  x: NewAction,
  y: NewAction,
) -> Bool {
  every a in actions {
    every b in actions {
      if translation(a) == x and translation(b) == y { not @independent(a, b) }
    }
  }
}

pub spec fn copies_of<Action: Key + Copy + Owned>(
  actions: [Action],
  x: Action,
  y: Action,
) -> [Action] {
  actions.filter(action => action == x or action == y)
}
