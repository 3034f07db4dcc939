part of traces

// A beginning that can't grow by any one action without a conflict is the greatest that has none.

spec fn Independence.is_cut(
  self,
  log: [Action],
  others: [List<Action>],
  beginning: [Action],
  rest: [Action],
) -> Bool {
  @equivalent(log, beginning + rest) and @is_undisputed(beginning, others) and every x: Action {
    if @can_lead(rest, x) { not @is_undisputed(beginning + [x], others) }
  }
}

spec fn Independence.blocks_leaders(self, blocker: [Action], blocked: [Action]) -> Bool {
  every x: Action { not (@can_lead(blocked, x) and @can_pass(blocker, x)) }
}

proof fn Independence.still_blocked(self, blocker: [Action], blocked: [Action], x: Action) {
  require @blocks_leaders(blocker, blocked), not (@can_pass(blocker, x) and @can_pass(blocked, x))
  claim @blocks_leaders(blocker, blocked + [x])

  prove every y: Action { not (@can_lead(blocked + [x], y) and @can_pass(blocker, y)) } by {
    @leads_joined(blocked, [x], y)
  }
}

proof fn Independence.split_is_greatest(
  self,
  log: [Action],
  other: [Action],
  shared: [Action],
  ours: [Action],
  theirs: [Action],
  added: [Action],
  blocked: [Action],
) {
  require @equivalent(log, shared + ours),
    @equivalent(other, shared + theirs),
    @diverge(ours, theirs)
  require @equivalent(ours, added + blocked)
  require @all_independent(added, theirs), @blocks_leaders(theirs, blocked)
  claim @keeps(log, [other], shared + added, blocked)
  claim @is_common_extension(other + added, other, shared + added)

  @replace_rest(log, shared, ours, added + blocked)
  @prefix_diverges(added, ours, theirs)
  @rests_decide_extension(other, shared + added, shared, theirs, added)
  @combined_extends_both(other, shared + added)
  prove every x: Action {
    if @can_lead(blocked, x) { not @compatible(shared + added + [x], other) }
  } by {
    @grow_prefix(ours, added, blocked, x)
    @rests_decide_extension(shared + added + [x], other, shared, added + [x], theirs)
  }

  @cut_is_greatest(log, [other], shared + added, blocked)
}

// Their common extension is an undisputed beginning too, so it can't add anything.
proof fn Independence.rival_begins_cut(
  self,
  log: [Action],
  others: [List<Action>],
  beginning: [Action],
  rest: [Action],
  rival: [Action],
) {
  require @is_cut(log, others, beginning, rest),
    @is_prefix(rival, log),
    @is_undisputed(rival, others)
  claim @is_prefix(rival, beginning)

  more = without_each(rival, beginning)
  @combined_is_between(beginning, rival, log)
  prove every other in others { @compatible(beginning + more, other) } by {
    @combined_is_compatible(beginning, rival, other)
  }

  if more.first() is some(x) {
    @prefix_of_joined(beginning + [x], more[1..])
    @prefix_of_prefix(beginning + [x], beginning + more, log)
    @grow_prefix(log, beginning, rest, x)
    @prefix_is_undisputed(beginning + [x], beginning + more, others)
  }
}

proof fn Independence.cut_is_greatest(
  self,
  log: [Action],
  others: [List<Action>],
  beginning: [Action],
  rest: [Action],
) {
  require @is_cut(log, others, beginning, rest)
  claim @keeps(log, others, beginning, rest)

  prove every rival: Sequence<Action> {
    if @is_prefix(rival.actions, log) and @is_undisputed(rival.actions, others) {
      @is_prefix(rival.actions, beginning)
    }
  } by {
    @rival_begins_cut(log, others, beginning, rest, rival.actions)
  }
}

proof fn Independence.begins_kept(
  self,
  log: [Action],
  others: [List<Action>],
  beginning: [Action],
  rest: [Action],
  rival: [Action],
) {
  require @keeps(log, others, beginning, rest)
  claim @equivalent(log, beginning + rest),
    @is_prefix(beginning, log),
    @is_undisputed(beginning, others)
  claim @is_prefix(rival, beginning) == (@is_prefix(rival, log) and @is_undisputed(rival, others))

  @prefix_by(log, beginning, rest)
  if @is_prefix(rival, beginning) { @prefix_of_prefix(rival, beginning, log) }
}

proof fn Independence.leader_is_disputed(
  self,
  log: [Action],
  others: [List<Action>],
  beginning: [Action],
  rest: [Action],
  x: Action,
) {
  require @keeps(log, others, beginning, rest), @can_lead(rest, x)
  claim not @is_undisputed(beginning + [x], others), @is_prefix(beginning + [x], log)

  @grow_prefix(log, beginning, rest, x)
}
