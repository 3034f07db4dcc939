part of traces

// An action's round is later than that of every earlier action that it depends on. It couldn't be
// any sooner, since it's the first round, or one of those actions is in the round just before.
pub proof fn Independence.round_is_earliest(self, sequence: [Action], at: Int) {
  require 0 <= at < sequence.size

  round = @round_of(sequence, at)
  claim every i in 0..at {
    @independent(sequence[i], sequence[at]) or @round_of(sequence, i) < round
  }

  claim round == 0 or any i in 0..at {
    not @independent(sequence[i], sequence[at]) and @round_of(sequence, i) == round - 1
  }

  @round_after_is_earliest(sequence, at, @kind(sequence[at]))
}

proof fn Independence.round_after_is_earliest(self, sequence: [Action], end: Int, kind: Kind?) {
  require 0 <= end <= sequence.size

  round = @round_after(sequence[..end], kind)
  claim every i in 0..end {
    @independent_kinds(@kind(sequence[i]), kind) or @round_of(sequence, i) < round
  }

  claim round == 0 or any i in 0..end {
    not @independent_kinds(@kind(sequence[i]), kind) and @round_of(sequence, i) == round - 1
  }

  if end > 0 { @round_after_is_earliest(sequence, end - 1, kind) }
}

// An action is independent of the earlier ones that are in its own round or a later one.
proof fn Independence.passes_later_round(self, earlier: [Action], x: Action, round: Int) {
  require @round_after(earlier, @kind(x)) <= round
  claim @can_pass(@in_round(earlier, round), x)

  if earlier.size > 0 { @passes_later_round(earlier[..earlier.size - 1], x, round) }
}

// No action shares a round with one that it depends on.
pub proof fn Independence.round_runs_together(self, sequence: [Action], round: Int) {
  claim @can_run_together(@in_round(sequence, round))

  if sequence.last() is some(last) {
    earlier = sequence[..sequence.size - 1]
    @round_runs_together(earlier, round)
    if @round_of(sequence, earlier.size) == round { @passes_later_round(earlier, last, round) }
  }
}

proof fn Independence.later_round_is_empty(self, sequence: [Action], end: Int, round: Int) {
  require 0 <= end <= sequence.size, every i in 0..end { @round_of(sequence, i) < round }
  claim @in_round(sequence[..end], round).size == 0

  if end > 0 { @later_round_is_empty(sequence, end - 1, round) }
}

spec fn Independence.is_first_free(
  self,
  last_rounds: Map<Kind, Size>,
  kind: Kind,
  free: Int,
) -> Bool {
  (every earlier, round in last_rounds { @independent_kinds(earlier, kind) or round < free })
    and (free == 0 or any earlier, round in last_rounds {
      not @independent_kinds(earlier, kind) and round == free - 1
    })
}

proof fn Independence.first_round_passes(self, earlier: [Action], x: Action) {
  claim (@round_after(earlier, @kind(x)) == 0) == @can_pass(earlier, x)

  if earlier.size > 0 { @first_round_passes(earlier[..earlier.size - 1], x) }
}

proof fn Independence.leaders_are_first(self, log: [Action], x: Action) {
  claim @in_round(log, 0).has(x) == @can_lead(log, x)

  if log.last() is some(last) {
    earlier = log[..log.size - 1]
    @leaders_are_first(earlier, x)
    @first_round_passes(earlier, last)
    @leads_joined(earlier, [last], x)
  }
}

// A log starts with just the actions of its first round.
pub proof fn Independence.first_round_leads(
  self,
  log: [Action],
  rounds: [List<Action>],
  x: Action,
) {
  require @are_rounds(log, rounds)
  claim first_round(rounds).has(x) == @is_prefix([x], log)

  @leaders_are_first(log, x)
  @grow_prefix(log, [], log, x)
}
