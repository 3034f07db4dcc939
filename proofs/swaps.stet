part of traces

// Being equivalent is reflexive, symmetric and transitive, and joining sequences preserves it.
// Equivalent sequences have the same actions.

proof fn Independence.reached_by(self, u: [Action], positions: [Int]) {
  claim @equivalent(u, @after_swaps(u, positions))
}

pub proof fn Independence.reflexive(self, u: [Action]) { claim @equivalent(u, u) }

proof fn Independence.one_more_swap(self, u: [Action], v: [Action], at: Int) {
  require @equivalent(u, v)
  claim @equivalent(u, @after_swap(v, at))

  prove every swaps: Swaps {
    if @after_swaps(u, swaps.positions) == v { @equivalent(u, @after_swap(v, at)) }
  } by {
    @reached_by(u, swaps.positions + [at])
  }
}

proof fn Independence.more_swaps(self, u: [Action], v: [Action], positions: [Int]) {
  require @equivalent(u, v)
  claim @equivalent(u, @after_swaps(v, positions))

  if positions.last() is some(last) {
    earlier = positions[..positions.size - 1]
    @more_swaps(u, v, earlier)
    @one_more_swap(u, @after_swaps(v, earlier), last)
  }
}

pub proof fn Independence.transitive(self, u: [Action], v: [Action], w: [Action]) {
  require @equivalent(u, v), @equivalent(v, w)
  claim @equivalent(u, w)

  prove every swaps: Swaps {
    if @after_swaps(v, swaps.positions) == w { @equivalent(u, w) }
  } by {
    @more_swaps(u, v, swaps.positions)
  }
}

proof fn Independence.swaps_can_be_undone(self, u: [Action], positions: [Int]) {
  claim @equivalent(@after_swaps(u, positions), u)

  end = @after_swaps(u, positions)
  @reflexive(end)
  if positions.last() is some(last) {
    earlier = positions[..positions.size - 1]
    @swaps_can_be_undone(u, earlier)
    @one_more_swap(end, end, last)
    @transitive(end, @after_swaps(u, earlier), u)
  }
}

pub proof fn Independence.symmetric(self, u: [Action], v: [Action]) {
  require @equivalent(u, v)
  claim @equivalent(v, u), u.size == v.size

  prove every swaps: Swaps {
    if @after_swaps(u, swaps.positions) == v { @equivalent(v, u) }
  } by {
    @swaps_can_be_undone(u, swaps.positions)
  }
}

proof fn Independence.swaps_inside(
  self,
  before: [Action],
  u: [Action],
  after: [Action],
  positions: [Int],
) {
  claim @equivalent(before + u + after, before + @after_swaps(u, positions) + after)

  if positions.last() is some(last) {
    earlier = positions[..positions.size - 1]
    v = @after_swaps(u, earlier)
    @swaps_inside(before, u, after, earlier)
    if 0 <= last < v.size - 1 {
      @one_more_swap(before + u + after, before + v + after, before.size + last)
    }
  }
}

proof fn Independence.surround(self, before: [Action], u: [Action], v: [Action], after: [Action]) {
  require @equivalent(u, v)
  claim @equivalent(before + u + after, before + v + after)

  prove every swaps: Swaps {
    if @after_swaps(u, swaps.positions) == v { @equivalent(before + u + after, before + v + after) }
  } by {
    @swaps_inside(before, u, after, swaps.positions)
  }
}

pub proof fn Independence.prepend(self, before: [Action], u: [Action], v: [Action]) {
  require @equivalent(u, v)
  claim @equivalent(before + u, before + v)

  @surround(before, u, v, [])
}

pub proof fn Independence.append(self, u: [Action], v: [Action], after: [Action]) {
  require @equivalent(u, v)
  claim @equivalent(u + after, v + after)

  @surround([], u, v, after)
}

proof fn Independence.replace_rest(
  self,
  whole: [Action],
  prefix: [Action],
  u: [Action],
  v: [Action],
) {
  require @equivalent(whole, prefix + u), @equivalent(u, v)
  claim @equivalent(whole, prefix + v)

  @prepend(prefix, u, v)
  @transitive(whole, prefix + u, prefix + v)
}

proof fn Independence.join_equivalent(self, u: [List<Action>], v: [List<Action>]) {
  require @each_equivalent(u, v)
  claim @equivalent(flattened(u), flattened(v))

  last = u.size - 1
  if last >= 0 {
    @join_equivalent(u[..last], v[..last])
    @append(flattened(u[..last]), flattened(v[..last]), u[last])
    @replace_rest(flattened(u), flattened(v[..last]), u[last], v[last])
  }
}

proof fn Independence.swaps_keep_actions(self, u: [Action], positions: [Int]) {
  claim is_permutation(@after_swaps(u, positions), u)

  if positions.size > 0 { @swaps_keep_actions(u, positions[..positions.size - 1]) }
}

proof fn Independence.same_actions(self, u: [Action], v: [Action]) {
  require @equivalent(u, v)
  claim is_permutation(v, u)

  prove every swaps: Swaps {
    if @after_swaps(u, swaps.positions) == v { is_permutation(v, u) }
  } by {
    @swaps_keep_actions(u, swaps.positions)
  }
}
