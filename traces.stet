// Sequences of actions that count as equal when independent neighbors are swapped. They're known
// as Mazurkiewicz traces.
//
// This file has the calls that compare traces, combine two of them or give their rounds.
// src/contents.stet has the type itself, and the calls that make or change one.
//
// Comparing traces of n actions and k different kinds takes O(n k) time and O(n) memory.

pub module

must only panic explicitly

part src/meaning, src/independence, src/pairs, src/mixing, src/doubts, src/exactness
part src/contents, src/remainder, src/overlap, src/rounds, src/translate
part src/split, src/merge, src/branches, src/camps, src/clashes, src/settle
part proofs/swaps, proofs/leading, proofs/remainder, proofs/overlap, proofs/mixing
part proofs/prefixes, proofs/extensions, proofs/rounds, proofs/canonical, proofs/ties
part proofs/conflicts, proofs/split, proofs/merge, proofs/merge_laws, proofs/settle_laws
part proofs/copies, proofs/in_both, proofs/camps, proofs/clashes
part proofs/translate, proofs/translate_laws

Trace<Action, Kind> is Equal {
  fn equals(self, other: Self) -> Bool {
    // Traces are equal exactly when swaps of independent neighbors turn one into the other.
    claim result
      == (@has_same_independence(other)
        and @independence.equivalent(@some_order(), other.some_order()))

    if not @has_same_independence(other) { return false }
    overlap = @independence.overlap_of(self, other)
    proof @independence.equivalent_if_all_shared(@some_order(), other.some_order(), overlap)
    overlap.left_rest.is_empty() and overlap.right_rest.is_empty()
  }
}

// Returns this trace followed by another.
pub fn Trace.concat(self, next: Trace<Action, Kind>) -> Trace<Action, Kind> {
  claim result.some_order() == @some_order() + next.some_order(),
    identical(result.independence, @independence)
  claim @has_same_independence(next)

  @check_same_independence(next)

  // allow(repeated-copy): a build drops it from `a = a.concat(b)`. See test/built/joining.stet.
  var joined = self
  joined.extend(next)
  joined
}

// Whether this trace is `prefix` followed by something, which may be empty.
pub fn Trace.starts_with(self, prefix: Trace<Action, Kind>) -> Bool {
  claim result == @independence.is_prefix(prefix.some_order(), @some_order())
  claim @has_same_independence(prefix)

  @check_same_independence(prefix)
  overlap = @independence.overlap_of(prefix, self)
  proof @independence.prefix_if_all_shared(prefix.some_order(), @some_order(), overlap)
  overlap.left_rest.is_empty()
}

// Returns what follows a prefix, or none if this trace doesn't start with it.
pub fn Trace.strip_prefix(self, prefix: Trace<Action, Kind>) -> Trace<Action, Kind>? {
  claim (result is not none) == @independence.is_prefix(prefix.some_order(), @some_order())
  claim if result is some(rest) {
    @independence.equivalent(prefix.some_order() + rest.some_order(), @some_order())
  }

  claim if result is some(rest) { identical(rest.independence, @independence) }
  claim @has_same_independence(prefix)

  @check_same_independence(prefix)
  overlap = @independence.overlap_of(prefix, self)
  proof @independence.prefix_if_all_shared(prefix.some_order(), @some_order(), overlap)
  if not overlap.left_rest.is_empty() { return none }
  @independence.trace(overlap.right_rest)
}

// Returns the greatest trace that both start with.
pub fn Trace.common_prefix(self, other: Trace<Action, Kind>) -> Trace<Action, Kind> {
  claim identical(result.independence, @independence)
  claim @independence.begins_both(result.some_order(), @some_order(), other.some_order())
  claim every rival: Sequence<Action> {
    if @independence.begins_both(rival.actions, @some_order(), other.some_order()) {
      @independence.is_prefix(rival.actions, result.some_order())
    }
  }

  claim @has_same_independence(other)

  @check_same_independence(other)
  overlap = @independence.overlap_of(self, other)
  proof @independence.shared_is_greatest(@some_order(), other.some_order(), overlap)
  @independence.trace(overlap.shared)
}

// Returns the shortest trace that starts with both, or none if they conflict and no trace does.
pub fn Trace.common_extension(self, other: Trace<Action, Kind>) -> Trace<Action, Kind>? {
  claim (result is not none) == @independence.compatible(@some_order(), other.some_order())
  claim if result is some(found) {
    @independence.is_common_extension(found.some_order(), @some_order(), other.some_order())
  }

  claim if result is some(found) {
    identical(found.independence, @independence)
      and @independence.extends_both(found.some_order(), @some_order(), other.some_order())
  }

  claim every rival: Sequence<Action> {
    if @independence.extends_both(rival.actions, @some_order(), other.some_order()) {
      result is some(found) and @independence.is_prefix(found.some_order(), rival.actions)
    }
  }

  claim @has_same_independence(other)

  @check_same_independence(other)
  order = @order()
  missing = try @independence.missing_from(order.slice(), other.order().slice())
  @independence.trace(order.slice() + missing)
}

// Groups the actions into rounds that can each run together, with every action as early as its
// dependencies allow. Each round is sorted, so this is a canonical form (Foata's normal form).
pub fn Trace.rounds<Action: Key + Copy + Owned + Ordered, Kind: Key + Copy + Owned>(
  self,
) -> List<List<Action>> {
  claim @independence.are_rounds(@some_order(), result)
  claim every round in result { round.is_sorted() }

  // Nothing runs at the same time as an action that it depends on.
  claim every round in result { @independence.can_run_together(round) }

  @sorted_rounds(itself)
}

// A key didn't tell two different actions of one round apart, so they have no canonical order.
pub data TiedKeys {}

TiedKeys is Shown {
  fn text(self) -> LogLine { "two different actions in one round have the same sort key" }
}

// Like `rounds`, for actions that have no order of their own, such as variants. It fails if the
// keys of two different actions in one round tie, since equal traces could then give different
// answers. For the same reason, the key must depend only on the action, which isn't checked.
pub fn Trace.rounds_by<Action: Key + Copy + Owned, Kind: Key + Copy + Owned, SortKey: Ordered>(
  self,
  key: fn(Action) -> SortKey,
) -> List<List<Action>> fails TiedKeys {
  claim fails == @independence.has_tie(@some_order(), key)
  claim if succeeds { @independence.are_sorted_rounds(@some_order(), result, key) }
  claim if succeeds {
    every round in result { @independence.can_run_together(round) }
  }

  rounds = @sorted_rounds(key)
  proof @independence.ties_are_found(@some_order(), rounds, key)
  if rounds.any(round => has_tied_neighbors(round, key)) { fail TiedKeys {} }
  rounds
}

// Returns the actions of `rounds` in one list. Use it as a trace's key in a Map or a Set.
pub fn Trace.actions<Action: Key + Copy + Owned + Ordered, Kind: Key + Copy + Owned>(
  self,
) -> List<Action> {
  claim @independence.equivalent(@some_order(), result)

  rounds = @rounds()
  proof @independence.rounds_replay(@some_order(), rounds)
  rounds.flat_map(round => round)
}

// Returns the actions of `rounds_by` in one list, and fails when that does.
pub fn Trace.actions_by<Action: Key + Copy + Owned, Kind: Key + Copy + Owned, SortKey: Ordered>(
  self,
  key: fn(Action) -> SortKey,
) -> List<Action> fails TiedKeys {
  claim fails == @independence.has_tie(@some_order(), key)
  claim if succeeds { @independence.equivalent(@some_order(), result) }
  claim if succeeds {
    every sorted: List<List<Action>> {
      if @independence.are_sorted_rounds(@some_order(), sorted, key) { result == flattened(sorted) }
    }
  }

  rounds = @rounds_by(key)
  prove every sorted: List<List<Action>> {
    if @independence.are_sorted_rounds(@some_order(), sorted, key) { sorted == rounds }
  } by {
    @independence.reflexive(@some_order())
    @independence.same_sorted_rounds(@some_order(), @some_order(), sorted, rounds, key)
  }

  proof @independence.rounds_replay(@some_order(), rounds)
  rounds.flat_map(round => round)
}
