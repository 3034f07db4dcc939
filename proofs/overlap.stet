part of traces

// Whether no action can lead both sequences.
spec fn Independence.diverge(self, u: [Action], v: [Action]) -> Bool {
  every x: Action { not (@can_lead(u, x) and @can_lead(v, x)) }
}

// The next action on the left joins the shared ones.
proof fn Independence.share_left(
  self,
  done: [Action],
  shared: [Action],
  rest: [Action],
  x: Action,
) {
  require @equivalent(done, shared + rest), @can_pass(rest, x)
  claim @equivalent(done + [x], shared + [x] + rest)

  @append(done, shared + rest, [x])
  @move_past(rest, x)
  @prepend(shared, rest + [x], [x] + rest)
  @transitive(done + [x], shared + rest + [x], shared + [x] + rest)
}

// An action that can lead the rest of a sequence joins the shared ones.
proof fn Independence.share_right(
  self,
  whole: [Action],
  shared: [Action],
  rest: [Action],
  x: Action,
) {
  require @equivalent(whole, shared + rest), @can_lead(rest, x)
  claim @equivalent(whole, shared + [x] + without_first(rest, x))

  @move_to_front(rest, x)
  @prepend(shared, rest, [x] + without_first(rest, x))
  @transitive(whole, shared + rest, shared + [x] + without_first(rest, x))
}

// Sharing x doesn't unblock anything that was left behind, since x was independent of it.
proof fn Independence.still_diverge(self, u: [Action], v: [Action], x: Action) {
  require @diverge(u, v), @can_pass(u, x), @can_lead(v, x)
  claim @diverge(u, without_first(v, x))

  rest = without_first(v, x)
  @move_to_front(v, x)
  prove every y: Action { not (@can_lead(u, y) and @can_lead(rest, y)) } by {
    @same_leaders(v, [x] + rest, y)
  }
}

proof fn Independence.leave_behind(self, u: [Action], v: [Action], x: Action) {
  require @diverge(u, v), not (@can_pass(u, x) and @can_lead(v, x))
  claim @diverge(u + [x], v)

  prove every y: Action { not (@can_lead(u + [x], y) and @can_lead(v, y)) } by {
    @leads_joined(u, [x], y)
  }
}

proof fn Independence.equivalent_if_all_shared(
  self,
  left: [Action],
  right: [Action],
  overlap: Overlap<Action>,
) {
  require @is_overlap(left, right, overlap)
  claim @equivalent(left, right) == (overlap.left_rest.size == 0 and overlap.right_rest.size == 0)

  Overlap { shared, left_rest, right_rest } = overlap
  @symmetric(left, shared + left_rest)
  if @equivalent(left, right) {
    @transitive(shared + left_rest, left, right)

    // Both sides now begin with the shared part, which cancels.
    @transitive(shared + left_rest, right, shared + right_rest)
    @cancel(shared, left_rest, right_rest)
    if left_rest.size > 0 { @same_leaders(left_rest, right_rest, left_rest[0]) }
  }
}

// An overlap's shared part is the greatest common prefix.
proof fn Independence.shared_is_greatest(
  self,
  left: [Action],
  right: [Action],
  overlap: Overlap<Action>,
) {
  require @is_overlap(left, right, overlap)
  claim @begins_both(overlap.shared, left, right)
  claim every rival: Sequence<Action> {
    if @begins_both(rival.actions, left, right) { @is_prefix(rival.actions, overlap.shared) }
  } by {
    @reorder_whole(rival.actions, left, overlap.shared + overlap.left_rest)

    // The rival has to begin both reordered sequences.
    @reorder_whole(rival.actions, right, overlap.shared + overlap.right_rest)
    @prefix_is_shared(rival.actions, overlap.shared, overlap.left_rest, overlap.right_rest)
  }

  @prefix_by(left, overlap.shared, overlap.left_rest)
  @prefix_by(right, overlap.shared, overlap.right_rest)  // Each rest is its side's witness.
}

// The first action of a common prefix can't lead both rests, so it leads the shared part.
proof fn Independence.prefix_is_shared(
  self,
  prefix: [Action],
  shared: [Action],
  u: [Action],
  v: [Action],
) {
  require @diverge(u, v), @begins_both(prefix, shared + u, shared + v)
  decreases prefix.size
  claim @is_prefix(prefix, shared)

  @empty_prefix(shared)
  if prefix.first() is some(x) {
    @prefix_by_leader(x, prefix[1..], shared + u)
    @prefix_by_leader(x, prefix[1..], shared + v)
    @leads_joined(shared, u, x)
    @leads_joined(shared, v, x)
    without_first_joined(shared, u, x)
    without_first_joined(shared, v, x)
    @prefix_is_shared(prefix[1..], without_first(shared, x), u, v)
    @prefix_by_leader(x, prefix[1..], shared)
  }
}

proof fn Independence.prefix_if_all_shared(
  self,
  left: [Action],
  right: [Action],
  overlap: Overlap<Action>,
) {
  require @is_overlap(left, right, overlap)
  claim @is_prefix(left, right) == (overlap.left_rest.size == 0)
  claim if overlap.left_rest.size == 0 { @equivalent(left + overlap.right_rest, right) }

  Overlap { shared, left_rest, right_rest } = overlap
  if left_rest.size == 0 {
    @append(left, shared, right_rest)
    @symmetric(right, shared + right_rest)
    @prefix_by(right, left, right_rest)
  } else if @is_prefix(left, right) {
    @reorder_prefix(left, shared + left_rest, right)
    @reorder_whole(shared + left_rest, right, shared + right_rest)
    @prefix_after(shared, left_rest, right_rest)
    @prefix_by_leader(left_rest[0], left_rest[1..], right_rest)
  }
}

proof fn Independence.prefix_diverges(self, prefix: [Action], u: [Action], v: [Action]) {
  require @is_prefix(prefix, u), @diverge(u, v)
  claim @diverge(v, prefix), @diverge(prefix, v)

  @split_at_prefix(prefix, u)
  prove every x: Action {
    if @can_lead(prefix, x) { @can_lead(u, x) }
  } by {
    @same_leaders(u, prefix + without_each(u, prefix), x)
    @leads_joined(prefix, without_each(u, prefix), x)
  }
}
