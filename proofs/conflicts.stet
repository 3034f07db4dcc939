part of traces

// Conflicts are always between two sequences: if each two of three are compatible, then one is
// compatible with the common extension of the others.

// This is the common extension, if there is one.
spec fn combined<Action: Key + Copy + Owned>(u: [Action], v: [Action]) -> [Action] {
  u + without_each(v, u)
}

pub proof fn Independence.compatible_by(self, whole: [Action], u: [Action], v: [Action]) {
  require @extends_both(whole, u, v)
  claim @compatible(u, v), @compatible(v, u)
}

proof fn Independence.combined_is_between(self, u: [Action], v: [Action], whole: [Action]) {
  require @extends_both(whole, u, v)
  decreases u.size
  claim @is_prefix(v, combined(u, v)), @is_prefix(combined(u, v), whole)

  if u.first() is some(x) {
    rest = combined(u[1..], without_first(v, x))
    @prefix_by_leader(x, u[1..], whole)
    @prefix_past_leader(v, whole, x)
    @combined_is_between(u[1..], without_first(v, x), without_first(whole, x))
    @prefix_past_leader(v, [x] + rest, x)
  } else {
    @prefix_of_joined(v, [])
  }
}

proof fn Independence.combined_extends_both(self, u: [Action], v: [Action]) {
  require @compatible(u, v)
  claim @extends_both(combined(u, v), u, v), @compatible(v, u)

  @prefix_of_joined(u, without_each(v, u))
  prove every whole: Sequence<Action> {
    if @extends_both(whole.actions, u, v) { @is_prefix(v, combined(u, v)) }
  } by {
    @combined_is_between(u, v, whole.actions)
  }
}

proof fn Independence.prefix_is_compatible(self, prefix: [Action], u: [Action], v: [Action]) {
  require @is_prefix(prefix, u), @compatible(u, v)
  claim @compatible(prefix, v), @compatible(v, prefix)

  @combined_extends_both(u, v)
  @prefix_of_prefix(prefix, u, combined(u, v))
}

proof fn Independence.prefix_is_undisputed(
  self,
  prefix: [Action],
  whole: [Action],
  others: [List<Action>],
) {
  require @is_prefix(prefix, whole), @is_undisputed(whole, others)
  claim every other in others { @compatible(prefix, other) } by {
    @prefix_is_compatible(prefix, whole, other)
  }
}

// Compatibility can be tested one action at a time.
proof fn Independence.compatible_by_leader(self, x: Action, u: [Action], v: [Action]) {
  claim @compatible([x] + u, v) == (@admits(v, x) and @compatible(u, without_first(v, x)))

  rest = combined(u, without_first(v, x))
  @prefix_after([x], u, rest)
  @prefix_past_leader(v, [x] + rest, x)
  if @compatible([x] + u, v) {
    @combined_extends_both([x] + u, v)
  } else if @admits(v, x) and @compatible(u, without_first(v, x)) {
    // With x in front, what extends the shorter two extends these.
    @combined_extends_both(u, without_first(v, x))
  }
}

proof fn Independence.admits_if_compatible(self, log: [Action], x: Action) {
  claim @admits(log, x) == @compatible([x], log)

  rest = without_first(log, x)
  @compatible_by_leader(x, [], log)
  @empty_prefix(rest)
}

proof fn Independence.combined_is_compatible(self, u: [Action], v: [Action], w: [Action]) {
  require @compatible(u, v), @compatible(u, w), @compatible(v, w)
  decreases u.size
  claim @compatible(combined(u, v), w)

  if u.first() is some(x) {
    @compatible_by_leader(x, u[1..], v)
    @compatible_by_leader(x, u[1..], w)
    prove @compatible(without_first(v, x), without_first(w, x)) by {
      @combined_extends_both(v, w)
      @prefix_without(v, combined(v, w), x)
      @prefix_without(w, combined(v, w), x)
    }

    @combined_is_compatible(u[1..], without_first(v, x), without_first(w, x))
  }
}

pub proof fn Independence.extension_is_compatible(
  self,
  whole: [Action],
  u: [Action],
  v: [Action],
  w: [Action],
) {
  require @is_common_extension(whole, u, v), @compatible(u, w), @compatible(v, w)
  claim @compatible(whole, w), @compatible(w, whole)

  @combined_extends_both(u, v)
  @combined_is_compatible(u, v, w)
  @prefix_is_compatible(whole, combined(u, v), w)
}

// A conflict doesn't depend on the order that a sequence is given in.
pub proof fn Independence.same_conflicts(self, u: [Action], v: [Action], other: [Action]) {
  require @equivalent(u, v)
  claim @compatible(u, other) == @compatible(v, other),
    @compatible(other, u) == @compatible(other, v)

  @prefix_of_joined(u, [])
  @same_prefixes(u, v, u)
}

pub proof fn Independence.compatible_after(self, shared: [Action], u: [Action], v: [Action]) {
  decreases shared.size
  claim @compatible(shared + u, shared + v) == @compatible(u, v)

  if shared.first() is some(x) {
    @compatible_by_leader(x, shared[1..] + u, shared + v)
    @compatible_after(shared[1..], u, v)
  }
}
