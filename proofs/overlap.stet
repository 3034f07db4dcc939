part of traces

// Whether no action can lead both sequences.
spec fn Independence.diverge(self, u: [Action], v: [Action]) -> Bool {
  every x: Action { not (@can_lead(u, x) and @can_lead(v, x)) }
}

// The next action on the left joins the shared ones.
proof fn Independence.share_left(
  self,
  done: [Action],
  shared: [Action],
  rest: [Action],
  x: Action,
) {
  require @equivalent(done, shared + rest), @can_pass(rest, x)
  claim @equivalent(done + [x], shared + [x] + rest)

  @append(done, shared + rest, [x])
  @move_past(rest, x)
  @prepend(shared, rest + [x], [x] + rest)
  @transitive(done + [x], shared + rest + [x], shared + [x] + rest)
}

// An action that can lead the rest of a sequence joins the shared ones.
proof fn Independence.share_right(
  self,
  whole: [Action],
  shared: [Action],
  rest: [Action],
  x: Action,
) {
  require @equivalent(whole, shared + rest), @can_lead(rest, x)
  claim @equivalent(whole, shared + [x] + without_first(rest, x))

  @move_to_front(rest, x)
  @prepend(shared, rest, [x] + without_first(rest, x))
  @transitive(whole, shared + rest, shared + [x] + without_first(rest, x))
}

// Sharing x doesn't unblock anything that was left behind, since x was independent of it.
proof fn Independence.still_diverge(self, u: [Action], v: [Action], x: Action) {
  require @diverge(u, v), @can_pass(u, x), @can_lead(v, x)
  claim @diverge(u, without_first(v, x))

  rest = without_first(v, x)
  @move_to_front(v, x)
  prove every y: Action { not (@can_lead(u, y) and @can_lead(rest, y)) } by {
    @same_leaders(v, [x] + rest, y)
  }
}

proof fn Independence.leave_behind(self, u: [Action], v: [Action], x: Action) {
  require @diverge(u, v), not (@can_pass(u, x) and @can_lead(v, x))
  claim @diverge(u + [x], v)

  prove every y: Action { not (@can_lead(u + [x], y) and @can_lead(v, y)) } by {
    @leads_joined(u, [x], y)
  }
}

proof fn Independence.equivalent_if_all_shared(
  self,
  left: [Action],
  right: [Action],
  overlap: Overlap<Action>,
) {
  require @is_overlap(left, right, overlap)
  claim @equivalent(left, right) == (overlap.left_rest.size == 0 and overlap.right_rest.size == 0)

  Overlap { shared, left_rest, right_rest } = overlap
  @symmetric(left, shared + left_rest)
  if @equivalent(left, right) {
    @transitive(shared + left_rest, left, right)

    // Both sides now begin with the shared part, which cancels.
    @transitive(shared + left_rest, right, shared + right_rest)
    @cancel(shared, left_rest, right_rest)
    if left_rest.size > 0 { @same_leaders(left_rest, right_rest, left_rest[0]) }
  }
}
