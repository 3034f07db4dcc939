part of traces

// Two sequences have a common extension exactly when the rests of their overlap are independent.

spec fn Independence.all_independent(self, u: [Action], v: [Action]) -> Bool {
  every x in u { @can_pass(v, x) }
}

proof fn Independence.blocks_swap(self, u: [Action], v: [Action]) {
  require @all_independent(u, v)
  claim @equivalent(v + u, u + v)

  if u.first() is some(x) {
    @move_past(v, x)
    @append(v + [x], [x] + v, u[1..])
    @blocks_swap(u[1..], v)
    @replace_rest(v + u, [x], v + u[1..], u[1..] + v)
  }
}

proof fn Independence.extension_exists(
  self,
  left: [Action],
  right: [Action],
  shared: [Action],
  left_rest: [Action],
  right_rest: [Action],
) {
  require @equivalent(left, shared + left_rest), @equivalent(right, shared + right_rest)
  require @diverge(left_rest, right_rest)
  claim if @all_independent(left_rest, right_rest) { @extends_both(left + right_rest, left, right) }

  whole = left + right_rest
  if @all_independent(left_rest, right_rest) {
    @prefix_by(whole, left, right_rest)

    @append(left, shared + left_rest, right_rest)
    @blocks_swap(right_rest, left_rest)
    @replace_rest(whole, shared, left_rest + right_rest, right_rest + left_rest)
    @symmetric(right, shared + right_rest)
    @reorder_prefix(shared + right_rest, right, whole)
  }
}

// The first action of u leads the whole. It doesn't lead v, so it has to pass all of v.
proof fn Independence.diverging_prefixes(self, u: [Action], v: [Action], whole: [Action]) {
  require @diverge(u, v), @extends_both(whole, u, v)
  decreases u.size
  claim @all_independent(u, v), @is_prefix(u + v, whole)

  if u.first() is some(x) {
    rest = without_each(whole, v)
    @prefix_by_leader(x, u[1..], whole)
    @split_at_prefix(v, whole)
    @same_leaders(whole, v + rest, x)
    @leads_joined(v, rest, x)

    // Otherwise x would lead v as well as u.
    prove @can_pass(v, x), not v.has(x)

    without_first_joined(v, rest, x)
    @prefix_by(without_first(whole, x), v, without_first(rest, x))
    @still_diverge(v, u, x)  // So the same argument applies to the rest of u.
    @diverging_prefixes(u[1..], v, without_first(whole, x))
    @prefix_by_leader(x, u[1..] + v, whole)
  }
}

proof fn Independence.extension_is_least(
  self,
  left: [Action],
  right: [Action],
  shared: [Action],
  left_rest: [Action],
  right_rest: [Action],
) {
  require @equivalent(left, shared + left_rest), @equivalent(right, shared + right_rest)
  require @diverge(left_rest, right_rest)
  claim every rival: Sequence<Action> {
    if @extends_both(rival.actions, left, right) {
      @all_independent(left_rest, right_rest) and @is_prefix(left + right_rest, rival.actions)
    }
  } by {
    whole = rival.actions
    rest = without_each(whole, shared)
    @cancel_shared(left, shared, left_rest, whole)
    @cancel_shared(right, shared, right_rest, whole)  // Both rests now begin `rest`.
    @diverging_prefixes(left_rest, right_rest, rest)

    @prefix_after(shared, left_rest + right_rest, rest)
    @reorder_whole(shared + left_rest + right_rest, shared + rest, whole)
    @symmetric(left, shared + left_rest)
    @append(shared + left_rest, left, right_rest)
    @reorder_prefix(shared + left_rest + right_rest, left + right_rest, whole)
  }
}

proof fn Independence.rests_decide_extension(
  self,
  left: [Action],
  right: [Action],
  shared: [Action],
  left_rest: [Action],
  right_rest: [Action],
) {
  require @equivalent(left, shared + left_rest), @equivalent(right, shared + right_rest)
  require @diverge(left_rest, right_rest)
  claim @compatible(left, right) == @all_independent(left_rest, right_rest)
  claim if @compatible(left, right) { @is_common_extension(left + right_rest, left, right) }

  @extension_exists(left, right, shared, left_rest, right_rest)
  @extension_is_least(left, right, shared, left_rest, right_rest)
}

pub proof fn Independence.extension_begins(
  self,
  whole: [Action],
  u: [Action],
  v: [Action],
  rival: [Action],
) {
  require @is_common_extension(whole, u, v)
  claim @extends_both(whole, u, v), @is_prefix(whole, rival) == @extends_both(rival, u, v)

  if @is_prefix(whole, rival) { @prefix_of_prefix(u, whole, rival) }
}

pub proof fn Independence.same_extension(
  self,
  first: [Action],
  u: [Action],
  v: [Action],
  second: [Action],
  same_u: [Action],
  same_v: [Action],
) {
  require @is_common_extension(first, u, v), @is_common_extension(second, same_u, same_v)
  require @equivalent(u, same_u), @equivalent(v, same_v)
  claim @equivalent(first, second)

  @extension_begins(first, u, v, second)
  @extension_begins(second, same_u, same_v, first)
  @same_prefixes(u, same_u, first)
  @same_prefixes(v, same_v, first)
  @same_prefixes(u, same_u, second)
  @same_prefixes(v, same_v, second)
  @antisymmetric(first, second)  // Each is the least, so it begins the other.
}

proof fn Independence.extension_past_leader(
  self,
  joined: [Action],
  u: [Action],
  v: [Action],
  x: Action,
) {
  require @is_common_extension(joined, u, v), @can_lead(joined, x)
  claim @is_common_extension(without_first(joined, x), without_first(u, x), without_first(v, x))
  claim u.has(x) or v.has(x)

  later = without_first(joined, x)
  @prefix_past_leader(u, joined, x)
  @prefix_past_leader(v, joined, x)
  prove every rival: Sequence<Action> {
    if @extends_both(rival.actions, without_first(u, x), without_first(v, x)) {
      @is_prefix(later, rival.actions)
    }
  } by {
    @prefix_past_leader(u, [x] + rival.actions, x)
    @prefix_past_leader(v, [x] + rival.actions, x)
    @prefix_without(joined, [x] + rival.actions, x)
  }

  // If neither had x, a shorter sequence would extend both.
  if not u.has(x) and not v.has(x) {
    one_copy_fewer(u, x, x)
    one_copy_fewer(v, x, x)
    one_copy_fewer(joined, x, x)
    @split_at_prefix(joined, later)
  }
}
