part of traces

// The rounds are a canonical form: joined up they're equivalent to the sequence, and swaps don't
// change what's in them.

spec fn Independence.first_rounds(self, sequence: [Action], count: Int) -> [Action] {
  if count <= 0 {
    []
  } else {
    @first_rounds(sequence, count - 1) + @in_round(sequence, count - 1)
  }
}

// A new action moves back to its own round, past all the later ones.
proof fn Independence.move_to_round(self, earlier: [Action], x: Action, count: Int) {
  before = @first_rounds(earlier, count)
  after = @first_rounds(earlier + [x], count)
  round = @round_after(earlier, @kind(x))
  claim if round < count { @equivalent(before + [x], after) } else { before == after }

  @reflexive(after)
  if count > 0 {
    @move_to_round(earlier, x, count - 1)
    if round < count - 1 {
      front = @first_rounds(earlier, count - 1)
      last = @in_round(earlier, count - 1)
      @passes_later_round(earlier, x, count - 1)
      @move_past(last, x)
      @prepend(front, last + [x], [x] + last)
      @append(front + [x], @first_rounds(earlier + [x], count - 1), last)
      @transitive(before + [x], front + [x] + last, after)
    }
  }
}

proof fn Independence.sort_into_rounds(self, sequence: [Action], end: Int, count: Int) {
  require 0 <= end <= sequence.size, every at in 0..end { @round_of(sequence, at) < count }
  claim @equivalent(sequence[..end], @first_rounds(sequence[..end], count))

  if end > 0 {
    earlier = sequence[..end - 1]
    x = sequence[end - 1]
    @sort_into_rounds(sequence, end - 1, count)
    @append(earlier, @first_rounds(earlier, count), [x])
    @move_to_round(earlier, x, count)
    @transitive(
      earlier + [x],
      @first_rounds(earlier, count) + [x],
      @first_rounds(earlier + [x], count),
    )
  }
}

// Actions that can run together can run in any order.
proof fn Independence.reorder_round(self, u: [Action], v: [Action]) {
  require @can_run_together(u), is_permutation(u, v)
  decreases v.size
  claim @equivalent(u, v)

  if v.first() is some(x) and u.find(x) is some(at) {
    @move_past(u[..at], x)
    @append(u[..at] + [x], [x] + u[..at], u[at + 1..])
    @reorder_round(u.without(at), v[1..])
    @replace_rest(u, [x], u.without(at), v[1..])
  }
}

proof fn Independence.reorder_rounds(self, sequence: [Action], rounds: [List<Action>], count: Int) {
  require @are_rounds(sequence, rounds), 0 <= count <= rounds.size
  claim @equivalent(@first_rounds(sequence, count), flattened(rounds[..count]))

  if count > 0 {
    joined = flattened(rounds[..count - 1])
    last = @in_round(sequence, count - 1)
    @reorder_rounds(sequence, rounds, count - 1)
    @append(@first_rounds(sequence, count - 1), joined, last)
    @round_runs_together(sequence, count - 1)
    @reorder_round(last, rounds[count - 1])
    @replace_rest(@first_rounds(sequence, count), joined, last, rounds[count - 1])
  }
}

// Running the rounds one after another, each in any order, is equivalent to the sequence.
pub proof fn Independence.rounds_replay(self, sequence: [Action], rounds: [List<Action>]) {
  require @are_rounds(sequence, rounds)
  claim @equivalent(sequence, flattened(rounds))

  @sort_into_rounds(sequence, sequence.size, rounds.size)
  @reorder_rounds(sequence, rounds, rounds.size)
  @transitive(sequence, @first_rounds(sequence, rounds.size), flattened(rounds))
}

proof fn Independence.swap_keeps_rounds(self, u: [Action], at: Int, round: Int) {
  v = @after_swap(u, at)
  claim every kind: Kind? { @round_after(u, kind) == @round_after(v, kind) }
  claim is_permutation(@in_round(u, round), @in_round(v, round))

  if 0 <= at < u.size - 1 and @independent(u[at], u[at + 1]) {
    if at < u.size - 2 {
      @swap_keeps_rounds(u[..u.size - 1], at, round)
      prove v[..v.size - 1] == @after_swap(u[..u.size - 1], at)
    } else {
      @last_swap_keeps_rounds(u[..at], u[at], u[at + 1], round)
      prove u == u[..at] + [u[at], u[at + 1]]
    }
  }
}

proof fn Independence.last_swap_keeps_rounds(
  self,
  earlier: [Action],
  a: Action,
  b: Action,
  round: Int,
) {
  require @independent(a, b)

  u = earlier + [a, b]
  v = earlier + [b, a]
  claim every kind: Kind? { @round_after(u, kind) == @round_after(v, kind) } by {
    unfold @round_after(u, kind) 2
    unfold @round_after(v, kind) 2
  }

  claim is_permutation(@in_round(u, round), @in_round(v, round))

  unfold @in_round(u, round) 2
  unfold @in_round(v, round) 2
}

proof fn Independence.swaps_keep_rounds(self, u: [Action], positions: [Int], round: Int) {
  claim is_permutation(@in_round(u, round), @in_round(@after_swaps(u, positions), round))

  if positions.last() is some(at) {
    earlier = positions[..positions.size - 1]
    @swaps_keep_rounds(u, earlier, round)
    @swap_keeps_rounds(@after_swaps(u, earlier), at, round)
  }
}

// Equivalent sequences have the same actions in each round.
pub proof fn Independence.same_round(self, u: [Action], v: [Action], round: Int) {
  require @equivalent(u, v)
  claim is_permutation(@in_round(u, round), @in_round(v, round))

  prove every swaps: Swaps {
    if @after_swaps(u, swaps.positions) == v {
      is_permutation(@in_round(u, round), @in_round(v, round))
    }
  } by {
    @swaps_keep_rounds(u, swaps.positions, round)
  }
}

// So their rounds differ only in the order within each.
pub proof fn Independence.same_rounds(
  self,
  u: [Action],
  v: [Action],
  of_u: [List<Action>],
  of_v: [List<Action>],
) {
  require @equivalent(u, v), @are_rounds(u, of_u), @are_rounds(v, of_v)
  claim of_u.size == of_v.size
    and every round, actions in of_u { is_permutation(actions, of_v[round]) }

  @later_round_is_empty(u, u.size, of_u.size)
  @later_round_is_empty(v, v.size, of_v.size)
  @same_round(u, v, min(of_u.size, of_v.size))
  prove every round, actions in of_u { is_permutation(actions, of_v[round]) } by {
    @same_round(u, v, round)
  }
}
