part of traces

// What holds of prefixes, and what happens to one when an action is added or removed.

// Removes each action of a prefix in turn. It names the rest that `is_prefix` says exists.
spec fn without_each<Action: Key + Copy + Owned>(whole: [Action], prefix: [Action]) -> [Action] {
  decreases prefix.size

  first = prefix.first() else return whole
  without_each(without_first(whole, first), prefix[1..])
}

proof fn Independence.rest_is_unique(self, whole: [Action], prefix: [Action], rest: [Action]) {
  require @equivalent(whole, prefix + rest)
  decreases prefix.size
  claim @equivalent(rest, without_each(whole, prefix))

  @symmetric(whole, prefix + rest)
  if prefix.size > 0 {
    @same_leaders(whole, prefix + rest, prefix[0])
    @rest_is_unique(without_first(whole, prefix[0]), prefix[1..], rest)
  }
}

pub proof fn Independence.prefix_by(self, whole: [Action], prefix: [Action], rest: [Action]) {
  require @equivalent(whole, prefix + rest)
  claim @is_prefix(prefix, whole)

  witness = Sequence { actions: rest }
  prove @equivalent(whole, prefix + witness.actions)
  unfold @is_prefix(prefix, whole)
}

proof fn Independence.split_at_prefix(self, prefix: [Action], whole: [Action]) {
  require @is_prefix(prefix, whole)
  claim @equivalent(whole, prefix + without_each(whole, prefix)), prefix.size <= whole.size

  named = without_each(whole, prefix)
  prove every rest: Sequence<Action> {
    if @equivalent(whole, prefix + rest.actions) { @equivalent(whole, prefix + named) }
  } by {
    @rest_is_unique(whole, prefix, rest.actions)
    @replace_rest(whole, prefix, rest.actions, named)
  }
}

// Being a prefix doesn't depend on the order that either sequence is given in.
pub proof fn Independence.reorder_prefix(self, u: [Action], v: [Action], whole: [Action]) {
  require @equivalent(u, v), @is_prefix(u, whole)
  claim @is_prefix(v, whole)

  rest = without_each(whole, u)
  @split_at_prefix(u, whole)
  @append(u, v, rest)
  @transitive(whole, u + rest, v + rest)
  @prefix_by(whole, v, rest)
}

pub proof fn Independence.reorder_whole(self, prefix: [Action], u: [Action], v: [Action]) {
  require @equivalent(u, v), @is_prefix(prefix, u)
  claim @is_prefix(prefix, v)

  @split_at_prefix(prefix, u)
}

proof fn Independence.prefix_after(self, shared: [Action], prefix: [Action], whole: [Action]) {
  claim @is_prefix(shared + prefix, shared + whole) == @is_prefix(prefix, whole)

  if @is_prefix(prefix, whole) {
    rest = without_each(whole, prefix)
    @split_at_prefix(prefix, whole)
    @prepend(shared, whole, prefix + rest)
  } else if @is_prefix(shared + prefix, shared + whole) {
    rest = without_each(shared + whole, shared + prefix)
    @cancel(shared, whole, prefix + rest)
  }
}

proof fn Independence.empty_prefix(self, whole: [Action]) {
  claim @is_prefix([], whole)

  @prefix_by(whole, [], whole)
}

// A prefix can be matched one action at a time.
proof fn Independence.prefix_by_leader(self, x: Action, rest: [Action], whole: [Action]) {
  claim @is_prefix([x] + rest, whole)
    == (@can_lead(whole, x) and @is_prefix(rest, without_first(whole, x)))

  if @is_prefix([x] + rest, whole) {
    @split_at_prefix([x] + rest, whole)
    @same_leaders(whole, [x] + rest + without_each(whole, [x] + rest), x)
  }

  if @can_lead(whole, x) {
    moved = [x] + without_first(whole, x)
    @move_to_front(whole, x)
    @symmetric(whole, moved)
    @prefix_after([x], rest, without_first(whole, x))

    // Moving x to the front neither loses a prefix nor gains one.
    prove @is_prefix([x] + rest, whole) == @is_prefix([x] + rest, moved) by {
      if @is_prefix([x] + rest, whole) { @reorder_whole([x] + rest, whole, moved) }
      if @is_prefix([x] + rest, moved) { @reorder_whole([x] + rest, moved, whole) }
    }
  }
}

proof fn Independence.grow_prefix(
  self,
  whole: [Action],
  prefix: [Action],
  rest: [Action],
  x: Action,
) {
  require @equivalent(whole, prefix + rest)
  claim @is_prefix(prefix + [x], whole) == @can_lead(rest, x)

  @prefix_after(prefix, [x], rest)
  @prefix_by_leader(x, [], rest)
  @empty_prefix(without_first(rest, x))
}

proof fn Independence.removing_leader(self, log: [Action], x: Action) {
  rest = without_first(log, x)
  claim @is_prefix([x], log) == @can_lead(log, x)
  claim if @can_lead(log, x) { @equivalent([x] + rest, log) and rest.size == log.size - 1 }

  @grow_prefix(log, [], log, x)
  if @can_lead(log, x) {
    @move_to_front(log, x)
    @symmetric(log, [x] + rest)
  }
}

// Equivalent sequences have the same prefixes, and are prefixes of the same sequences.
pub proof fn Independence.same_prefixes(self, u: [Action], v: [Action], other: [Action]) {
  require @equivalent(u, v)
  claim @is_prefix(other, u) == @is_prefix(other, v), @is_prefix(u, other) == @is_prefix(v, other)

  // Swaps can be undone, so each lemma applies in both directions.
  @symmetric(u, v)
  if @is_prefix(other, u) { @reorder_whole(other, u, v) }
  if @is_prefix(other, v) { @reorder_whole(other, v, u) }
  if @is_prefix(u, other) { @reorder_prefix(u, v, other) }
  if @is_prefix(v, other) { @reorder_prefix(v, u, other) }
}

// Two sequences that are prefixes of each other are equivalent.
pub proof fn Independence.antisymmetric(self, u: [Action], v: [Action]) {
  require @is_prefix(u, v), @is_prefix(v, u)
  claim @equivalent(u, v)

  // Neither is longer than the other, so nothing follows the prefix.
  prove u.size == v.size by {
    @split_at_prefix(u, v)
    @split_at_prefix(v, u)
  }
}

pub proof fn Independence.prefix_of_joined(self, u: [Action], v: [Action]) {
  claim @is_prefix(u, u + v), @is_prefix(u, u)

  @prefix_by(u + v, u, v)
}

pub proof fn Independence.prefix_of_prefix(self, u: [Action], v: [Action], w: [Action]) {
  require @is_prefix(u, v), @is_prefix(v, w)
  claim @is_prefix(u, w)

  middle = without_each(v, u)
  @split_at_prefix(u, v)
  @reorder_prefix(v, u + middle, w)
  @prefix_by(w, u, middle + without_each(w, u + middle))
}

proof fn Independence.cancel_shared(
  self,
  prefix: [Action],
  shared: [Action],
  rest: [Action],
  whole: [Action],
) {
  require @equivalent(prefix, shared + rest), @is_prefix(prefix, whole)

  after_shared = without_each(whole, shared)
  claim @equivalent(shared + after_shared, whole), @is_prefix(rest, after_shared)

  @reorder_prefix(prefix, shared + rest, whole)
  @split_at_prefix(shared + rest, whole)
  @prefix_by(whole, shared, rest + without_each(whole, shared + rest))
  @symmetric(whole, shared + after_shared)
  @reorder_whole(shared + rest, whole, shared + after_shared)
  @prefix_after(shared, rest, after_shared)
}

// Whether a single action is compatible with a sequence.
spec fn Independence.admits(self, u: [Action], x: Action) -> Bool {
  @can_lead(u, x) or @can_pass(u, x)
}

proof fn Independence.prefix_past_leader(self, u: [Action], whole: [Action], x: Action) {
  require @can_lead(whole, x)
  claim @is_prefix(u, whole)
    == (@admits(u, x) and @is_prefix(without_first(u, x), without_first(whole, x)))

  if @is_prefix(u, whole) {
    rest = without_each(whole, u)
    @split_at_prefix(u, whole)
    @same_leaders(whole, u + rest, x)
    @leads_joined(u, rest, x)
    @prefix_without(u, whole, x)
  } else if @admits(u, x) and @is_prefix(without_first(u, x), without_first(whole, x)) {
    @prefix_by_leader(x, without_first(u, x), whole)
    @prefix_of_admitted(u, x)
    @prefix_of_prefix(u, [x] + without_first(u, x), whole)
  }
}

proof fn Independence.prefix_without(self, u: [Action], whole: [Action], x: Action) {
  require @is_prefix(u, whole)
  claim @is_prefix(without_first(u, x), without_first(whole, x))

  rest = without_each(whole, u)
  @split_at_prefix(u, whole)
  @same_leaders(whole, u + rest, x)
  without_first_joined(u, rest, x)
  if u.has(x) {
    @prefix_by(without_first(whole, x), without_first(u, x), rest)
  } else {
    without_first_joined(u, [], x)
    @prefix_by(without_first(whole, x), u, without_first(rest, x))
  }
}

proof fn Independence.prefix_of_admitted(self, u: [Action], x: Action) {
  require @admits(u, x)
  claim @is_prefix(u, [x] + without_first(u, x))

  if @can_lead(u, x) {
    @move_to_front(u, x)
    @symmetric(u, [x] + without_first(u, x))
    @prefix_by([x] + without_first(u, x), u, [])
  } else {
    without_first_joined(u, [], x)
    @move_past(u, x)
  }
}

proof fn Independence.prefix_lacks(self, prefix: [Action], whole: [Action], x: Action) {
  require @is_prefix(prefix, whole), not whole.has(x)
  claim without_first(whole, x) == whole, without_first(prefix, x) == prefix

  rest = without_each(whole, prefix)
  @split_at_prefix(prefix, whole)
  @same_leaders(whole, prefix + rest, x)
  @symmetric(whole, prefix + rest)
  one_copy_fewer(whole, x, x)
  one_copy_fewer(prefix, x, x)
}
