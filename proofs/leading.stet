part of traces

// An action can lead a sequence if swaps can bring it to the front. Equivalent sequences have the
// same leaders, and stay equivalent when one is removed. That's why prefixes cancel.

spec fn Independence.can_pass(self, sequence: [Action], x: Action) -> Bool {
  every other in sequence { @independent(other, x) }
}

spec fn Independence.can_lead(self, sequence: [Action], x: Action) -> Bool {
  claim if result { sequence.has(x) }
  claim if sequence.has(x) and @can_pass(sequence, x) { result }

  first = sequence.first() else return false
  first == x or (@independent(first, x) and @can_lead(sequence[1..], x))
}

spec fn without_first<Action: Key + Copy + Owned>(sequence: [Action], x: Action) -> [Action] {
  first = sequence.first() else return []
  if first == x { sequence[1..] } else { [first] + without_first(sequence[1..], x) }
}

proof fn Independence.leads_joined(self, u: [Action], v: [Action], x: Action) {
  claim @can_lead(u + v, x) == (@can_lead(u, x) or (@can_pass(u, x) and @can_lead(v, x)))

  if u.size > 0 { @leads_joined(u[1..], v, x) }
}

proof fn without_first_joined<Action: Key + Copy + Owned>(u: [Action], v: [Action], x: Action) {
  claim without_first(u + v, x)
    == if u.has(x) { without_first(u, x) + v } else { u + without_first(v, x) }

  if u.size > 0 { without_first_joined(u[1..], v, x) }
}

proof fn Independence.pair_swaps(self, a: Action, b: Action) {
  require @independent(a, b)
  claim @equivalent([a, b], [b, a])

  @one_more_swap([a, b], [a, b], 0)
}

proof fn Independence.move_past(self, u: [Action], x: Action) {
  require @can_pass(u, x)
  claim @equivalent(u + [x], [x] + u)

  if u.size > 0 {
    @move_past(u[1..], x)
    @pass_one_more(u[0], u[1..] + [x], x, u[1..])
  }
}

proof fn Independence.pass_one_more(self, first: Action, u: [Action], x: Action, rest: [Action]) {
  require @equivalent(u, [x] + rest), @independent(first, x)
  claim @equivalent([first] + u, [x, first] + rest)

  @prepend([first], u, [x] + rest)
  @pair_swaps(first, x)
  @append([first, x], [x, first], rest)
  @transitive([first] + u, [first, x] + rest, [x, first] + rest)
}

proof fn Independence.move_to_front(self, u: [Action], x: Action) {
  require @can_lead(u, x)
  claim @equivalent(u, [x] + without_first(u, x))

  if u[0] != x {
    @move_to_front(u[1..], x)
    @pass_one_more(u[0], u[1..], x, without_first(u[1..], x))
  }
}

proof fn Independence.swap_keeps_leader(
  self,
  before: [Action],
  a: Action,
  b: Action,
  after: [Action],
  x: Action,
) {
  require @independent(a, b)
  claim @can_lead(before + [a, b] + after, x) == @can_lead(before + [b, a] + after, x)

  @leads_joined(before, [a, b] + after, x)
  @leads_joined(before, [b, a] + after, x)
  unfold @can_lead([a, b] + after, x) 2
  unfold @can_lead([b, a] + after, x) 2
}

proof fn Independence.swap_keeps_rest(
  self,
  before: [Action],
  a: Action,
  b: Action,
  after: [Action],
  x: Action,
) {
  require @independent(a, b)
  claim @equivalent(
    without_first(before + [a, b] + after, x),
    without_first(before + [b, a] + after, x),
  )

  without_first_joined(before, [a, b] + after, x)
  without_first_joined(before, [b, a] + after, x)
  unfold without_first([a, b] + after, x) 2
  unfold without_first([b, a] + after, x) 2
  @pair_swaps(a, b)
  if before.has(x) {
    @surround(without_first(before, x), [a, b], [b, a], after)
  } else if a == x or b == x {
    prove without_first([a, b] + after, x) == without_first([b, a] + after, x)
    @reflexive(without_first(before + [a, b] + after, x))
  } else {
    @surround(before, [a, b], [b, a], without_first(after, x))
  }
}

proof fn Independence.swaps_keep_leader(self, u: [Action], positions: [Int], x: Action) {
  end = @after_swaps(u, positions)
  claim @can_lead(u, x) == @can_lead(end, x)
  claim @equivalent(without_first(u, x), without_first(end, x))

  @reflexive(without_first(u, x))
  if positions.last() is some(at) {
    earlier = positions[..positions.size - 1]
    v = @after_swaps(u, earlier)
    @swaps_keep_leader(u, earlier, x)
    if 0 <= at < v.size - 1 and @independent(v[at], v[at + 1]) {
      @swap_keeps_leader(v[..at], v[at], v[at + 1], v[at + 2..], x)
      @swap_keeps_rest(v[..at], v[at], v[at + 1], v[at + 2..], x)
      @transitive(without_first(u, x), without_first(v, x), without_first(end, x))
    }
  }
}

proof fn Independence.same_leaders(self, u: [Action], v: [Action], x: Action) {
  require @equivalent(u, v)
  claim @can_lead(u, x) == @can_lead(v, x)
  claim @equivalent(without_first(u, x), without_first(v, x))

  prove every swaps: Swaps {
    if @after_swaps(u, swaps.positions) == v {
      @can_lead(u, x) == @can_lead(v, x) and @equivalent(without_first(u, x), without_first(v, x))
    }
  } by {
    @swaps_keep_leader(u, swaps.positions, x)
  }
}

// A prefix can be canceled from both sides.
pub proof fn Independence.cancel(self, prefix: [Action], u: [Action], v: [Action]) {
  require @equivalent(prefix + u, prefix + v)
  claim @equivalent(u, v)

  if prefix.size > 0 {
    @same_leaders(prefix + u, prefix + v, prefix[0])
    @cancel(prefix[1..], u, v)
  }
}

proof fn Independence.same_rest(
  self,
  u: [Action],
  u_kept: [Action],
  u_rest: [Action],
  v: [Action],
  v_kept: [Action],
  v_rest: [Action],
) {
  require @equivalent(u, u_kept + u_rest), @equivalent(v, v_kept + v_rest)
  require @equivalent(u, v), @equivalent(u_kept, v_kept)
  claim @equivalent(u_rest, v_rest)

  @symmetric(u, u_kept + u_rest)
  @transitive(u_kept + u_rest, u, v)
  @append(v_kept, u_kept, v_rest)
  @cancel(u_kept, u_rest, v_rest)
}
