part of traces

// An overlap's shared part is the greatest common prefix.

// Removes each action of a prefix in turn. It names the rest that `is_prefix` says exists.
spec fn without_each<Action: Key + Copy + Owned>(whole: [Action], prefix: [Action]) -> [Action] {
  decreases prefix.size

  first = prefix.first() else return whole
  without_each(without_first(whole, first), prefix[1..])
}

proof fn Independence.rest_is_unique(self, whole: [Action], prefix: [Action], rest: [Action]) {
  require @equivalent(whole, prefix + rest)
  decreases prefix.size
  claim @equivalent(rest, without_each(whole, prefix))

  @symmetric(whole, prefix + rest)
  if prefix.size > 0 {
    @same_leaders(whole, prefix + rest, prefix[0])
    @rest_is_unique(without_first(whole, prefix[0]), prefix[1..], rest)
  }
}

pub proof fn Independence.prefix_by(self, whole: [Action], prefix: [Action], rest: [Action]) {
  require @equivalent(whole, prefix + rest)
  claim @is_prefix(prefix, whole)

  witness = Sequence { actions: rest }
  prove @equivalent(whole, prefix + witness.actions)
  unfold @is_prefix(prefix, whole)
}

proof fn Independence.split_at_prefix(self, prefix: [Action], whole: [Action]) {
  require @is_prefix(prefix, whole)
  claim @equivalent(whole, prefix + without_each(whole, prefix)), prefix.size <= whole.size

  named = without_each(whole, prefix)
  prove every rest: Sequence<Action> {
    if @equivalent(whole, prefix + rest.actions) { @equivalent(whole, prefix + named) }
  } by {
    @rest_is_unique(whole, prefix, rest.actions)
    @replace_rest(whole, prefix, rest.actions, named)
  }
}

proof fn Independence.replace_rest(
  self,
  whole: [Action],
  prefix: [Action],
  u: [Action],
  v: [Action],
) {
  require @equivalent(whole, prefix + u), @equivalent(u, v)
  claim @equivalent(whole, prefix + v)

  @prepend(prefix, u, v)
  @transitive(whole, prefix + u, prefix + v)
}

// Being a prefix doesn't depend on the order that either sequence is given in.
pub proof fn Independence.reorder_prefix(self, u: [Action], v: [Action], whole: [Action]) {
  require @equivalent(u, v), @is_prefix(u, whole)
  claim @is_prefix(v, whole)

  rest = without_each(whole, u)
  @split_at_prefix(u, whole)
  @append(u, v, rest)
  @transitive(whole, u + rest, v + rest)
  @prefix_by(whole, v, rest)
}

pub proof fn Independence.reorder_whole(self, prefix: [Action], u: [Action], v: [Action]) {
  require @equivalent(u, v), @is_prefix(prefix, u)
  claim @is_prefix(prefix, v)

  @split_at_prefix(prefix, u)
}

proof fn Independence.prefix_after(self, shared: [Action], prefix: [Action], whole: [Action]) {
  claim @is_prefix(shared + prefix, shared + whole) == @is_prefix(prefix, whole)

  if @is_prefix(prefix, whole) {
    rest = without_each(whole, prefix)
    @split_at_prefix(prefix, whole)
    @prepend(shared, whole, prefix + rest)
  } else if @is_prefix(shared + prefix, shared + whole) {
    rest = without_each(shared + whole, shared + prefix)
    @cancel(shared, whole, prefix + rest)
  }
}

proof fn Independence.empty_prefix(self, whole: [Action]) {
  claim @is_prefix([], whole)

  @prefix_by(whole, [], whole)
}

// A prefix can be matched one action at a time.
proof fn Independence.prefix_by_leader(self, x: Action, rest: [Action], whole: [Action]) {
  claim @is_prefix([x] + rest, whole)
    == (@can_lead(whole, x) and @is_prefix(rest, without_first(whole, x)))

  if @is_prefix([x] + rest, whole) {
    @split_at_prefix([x] + rest, whole)
    @same_leaders(whole, [x] + rest + without_each(whole, [x] + rest), x)
  }

  if @can_lead(whole, x) {
    moved = [x] + without_first(whole, x)
    @move_to_front(whole, x)
    @symmetric(whole, moved)
    @prefix_after([x], rest, without_first(whole, x))

    // Moving x to the front neither loses a prefix nor gains one.
    prove @is_prefix([x] + rest, whole) == @is_prefix([x] + rest, moved) by {
      if @is_prefix([x] + rest, whole) { @reorder_whole([x] + rest, whole, moved) }
      if @is_prefix([x] + rest, moved) { @reorder_whole([x] + rest, moved, whole) }
    }
  }
}

// The first action of a common prefix can't lead both rests, so it leads the shared part.
proof fn Independence.prefix_is_shared(
  self,
  prefix: [Action],
  shared: [Action],
  u: [Action],
  v: [Action],
) {
  require @diverge(u, v), @begins_both(prefix, shared + u, shared + v)
  decreases prefix.size
  claim @is_prefix(prefix, shared)

  @empty_prefix(shared)
  if prefix.first() is some(x) {
    @prefix_by_leader(x, prefix[1..], shared + u)
    @prefix_by_leader(x, prefix[1..], shared + v)
    @leads_joined(shared, u, x)
    @leads_joined(shared, v, x)
    without_first_joined(shared, u, x)
    without_first_joined(shared, v, x)
    @prefix_is_shared(prefix[1..], without_first(shared, x), u, v)
    @prefix_by_leader(x, prefix[1..], shared)
  }
}

proof fn Independence.shared_is_greatest(
  self,
  left: [Action],
  right: [Action],
  overlap: Overlap<Action>,
) {
  require @is_overlap(left, right, overlap)
  claim @begins_both(overlap.shared, left, right)
  claim every rival: Sequence<Action> {
    if @begins_both(rival.actions, left, right) { @is_prefix(rival.actions, overlap.shared) }
  } by {
    @reorder_whole(rival.actions, left, overlap.shared + overlap.left_rest)

    // The rival has to begin both reordered sequences.
    @reorder_whole(rival.actions, right, overlap.shared + overlap.right_rest)
    @prefix_is_shared(rival.actions, overlap.shared, overlap.left_rest, overlap.right_rest)
  }

  @prefix_by(left, overlap.shared, overlap.left_rest)
  @prefix_by(right, overlap.shared, overlap.right_rest)  // Each rest is its side's witness.
}

proof fn Independence.prefix_if_all_shared(
  self,
  left: [Action],
  right: [Action],
  overlap: Overlap<Action>,
) {
  require @is_overlap(left, right, overlap)
  claim @is_prefix(left, right) == (overlap.left_rest.size == 0)
  claim if overlap.left_rest.size == 0 { @equivalent(left + overlap.right_rest, right) }

  Overlap { shared, left_rest, right_rest } = overlap
  if left_rest.size == 0 {
    @append(left, shared, right_rest)
    @symmetric(right, shared + right_rest)
    @prefix_by(right, left, right_rest)
  } else if @is_prefix(left, right) {
    @reorder_prefix(left, shared + left_rest, right)
    @reorder_whole(shared + left_rest, right, shared + right_rest)
    @prefix_after(shared, left_rest, right_rest)
    @prefix_by_leader(left_rest[0], left_rest[1..], right_rest)
  }
}

// Equivalent sequences have the same prefixes, and are prefixes of the same sequences.
pub proof fn Independence.same_prefixes(self, u: [Action], v: [Action], other: [Action]) {
  require @equivalent(u, v)
  claim @is_prefix(other, u) == @is_prefix(other, v), @is_prefix(u, other) == @is_prefix(v, other)

  // Swaps can be undone, so each lemma applies in both directions.
  @symmetric(u, v)
  if @is_prefix(other, u) { @reorder_whole(other, u, v) }
  if @is_prefix(other, v) { @reorder_whole(other, v, u) }
  if @is_prefix(u, other) { @reorder_prefix(u, v, other) }
  if @is_prefix(v, other) { @reorder_prefix(v, u, other) }
}

// Two sequences that are prefixes of each other are equivalent.
pub proof fn Independence.antisymmetric(self, u: [Action], v: [Action]) {
  require @is_prefix(u, v), @is_prefix(v, u)
  claim @equivalent(u, v)

  // Neither is longer than the other, so nothing follows the prefix.
  prove u.size == v.size by {
    @split_at_prefix(u, v)
    @split_at_prefix(v, u)
  }
}

pub proof fn Independence.prefix_of_joined(self, u: [Action], v: [Action]) {
  claim @is_prefix(u, u + v), @is_prefix(u, u)

  @prefix_by(u + v, u, v)
}

pub proof fn Independence.prefix_of_prefix(self, u: [Action], v: [Action], w: [Action]) {
  require @is_prefix(u, v), @is_prefix(v, w)
  claim @is_prefix(u, w)

  middle = without_each(v, u)
  @split_at_prefix(u, v)
  @reorder_prefix(v, u + middle, w)
  @prefix_by(w, u, middle + without_each(w, u + middle))
}
