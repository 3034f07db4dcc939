part of traces

// Cutting a log back by each other in turn leaves its greatest undisputed beginning. What all the
// logs share can be left out, and put back afterward.

proof fn Independence.keeps_all(self, log: [Action]) { claim @keeps(log, [], log, []) }

proof fn Independence.keeps_nothing(
  self,
  log: [Action],
  others: [List<Action>],
  rest: [Action],
  other: [Action],
) {
  require @keeps(log, others, [], rest)
  claim @keeps(log, others + [other], [], rest)

  @empty_is_least([other])
}

proof fn Independence.cut_again(
  self,
  log: [Action],
  others: [List<Action>],
  beginning: [Action],
  rest: [Action],
  other: [Action],
  split: Split<Action>,
) {
  shorter = split.shared + split.added

  require @keeps(log, others, beginning, rest), @keeps(beginning, [other], shorter, split.blocked)

  claim @keeps(log, others + [other], shorter, split.blocked + rest)

  @begins_kept(beginning, [other], shorter, split.blocked, [])
  @append(beginning, shorter + split.blocked, rest)
  @transitive(log, beginning + rest, shorter + split.blocked + rest)
}

spec fn Independence.are_branches(
  self,
  logs: [List<Action>],
  shared: [Action],
  branches: [List<Action>],
) -> Bool {
  branches.size == logs.size and every at, log in logs { @equivalent(log, shared + branches[at]) }
}

spec fn Independence.are_forks(
  self,
  logs: [List<Action>],
  shared: [Action],
  unshared: [Action],
  forks: [Fork<Action>],
) -> Bool {
  forks.size == logs.size and every at, fork in forks {
    fork.lacking <= unshared.size
      and @equivalent(logs[at], shared + unshared[..unshared.size - fork.lacking] + fork.rest)
  }
}

proof fn Independence.shorten_shared(
  self,
  logs: [List<Action>],
  shared: [Action],
  unshared: [Action],
  forks: [Fork<Action>],
  shorter: [Action],
  rest: [Action],
) {
  require @are_forks(logs, shared, unshared, forks), @equivalent(shared, shorter + rest)
  claim @are_forks(logs, shorter, rest + unshared, forks)

  longer = rest + unshared
  prove every at, fork in forks {
    @equivalent(logs[at], shorter + longer[..longer.size - fork.lacking] + fork.rest)
  } by {
    branch = unshared[..unshared.size - fork.lacking] + fork.rest
    @append(shared, shorter + rest, branch)
    @transitive(logs[at], shared + branch, shorter + rest + branch)
  }
}

proof fn Independence.undisputed_after(
  self,
  logs: [List<Action>],
  shared: [Action],
  branches: [List<Action>],
  u: [Action],
) {
  require @are_branches(logs, shared, branches)
  claim @is_undisputed(shared + u, logs) == @is_undisputed(u, branches)

  prove every at, log in logs { @compatible(shared + u, log) == @compatible(u, branches[at]) } by {
    @same_conflicts(log, shared + branches[at], shared + u)
    @compatible_after(shared, u, branches[at])
  }
}

proof fn Independence.keeps_after(
  self,
  logs: [List<Action>],
  shared: [Action],
  branches: [List<Action>],
  at: Int,
  beginning: [Action],
  rest: [Action],
) {
  require @are_branches(logs, shared, branches), 0 <= at < logs.size
  require @keeps(branches[at], branches, beginning, rest)
  claim @keeps(logs[at], logs, shared + beginning, rest)
  claim @is_prefix(shared + beginning, logs[at]), @is_undisputed(shared + beginning, logs)

  @replace_rest(logs[at], shared, branches[at], beginning + rest)
  @undisputed_after(logs, shared, branches, beginning)
  prove every x: Action {
    if @can_lead(rest, x) { not @is_undisputed(shared + beginning + [x], logs) }
  } by {
    @leader_is_disputed(branches[at], branches, beginning, rest, x)  // Or it would have been kept.
  }

  @cut_is_greatest(logs[at], logs, shared + beginning, rest)
  @prefix_by(logs[at], shared + beginning, rest)
}

proof fn Independence.least_after(
  self,
  shared: [Action],
  whole: [Action],
  logs: [List<Action>],
  longer: [List<Action>],
) {
  require @is_least_extension(whole, logs), logs.size > 0 or shared.size == 0
  require longer.size == logs.size, every at, log in logs { longer[at] == shared + log }
  claim @is_least_extension(shared + whole, longer)

  prove every at, log in longer { @is_prefix(log, shared + whole) } by {
    @prefix_after(shared, logs[at], whole)
  }

  prove every rival: Sequence<Action> {
    if @extends_all(rival.actions, longer) { @is_prefix(shared + whole, rival.actions) }
  } by {
    rest = Sequence { actions: without_each(rival.actions, shared) }
    prove every at, log in logs { @is_prefix(log, rest.actions) } by {
      @cancel_shared(longer[at], shared, log, rival.actions)
    }

    prove @is_prefix(whole, rest.actions)
    if logs.size > 0 {
      // The rival starts with one of the longer logs, and so with the shared part.
      @reflexive(longer[0])
      @cancel_shared(longer[0], shared, logs[0], rival.actions)
      @reorder_whole(shared + whole, shared + rest.actions, rival.actions)
    }
  }
}

proof fn Independence.merge_after(
  self,
  logs: [List<Action>],
  shared: [Action],
  branches: [List<Action>],
  added: [Action],
  held_back: [List<Action>],
) {
  require @are_branches(logs, shared, branches), logs.size > 0 or shared.size == 0
  require @is_merge(branches, added, held_back), @is_undisputed(added, branches)
  claim @is_merge(logs, shared + added, held_back), @is_undisputed(shared + added, logs)

  @undisputed_after(logs, shared, branches, added)
  prove every chosen: Kept<Action> {
    if @merges_by_keeping(branches, chosen.beginnings, added, held_back) {
      @is_merge(logs, shared + added, held_back)
    }
  } by {
    longer = Kept<Action> { beginnings: chosen.beginnings.map(beginning => shared + beginning) }
    prove every at, log in logs { @keeps(log, logs, longer.beginnings[at], held_back[at]) } by {
      @keeps_after(logs, shared, branches, at, chosen.beginnings[at], held_back[at])
    }

    @least_after(shared, added, chosen.beginnings, longer.beginnings)
  }
}

proof fn Independence.add_undisputed(
  self,
  logs: [List<Action>],
  at: Int,
  merged: [Action],
  next: [Action],
  overlap: Overlap<Action>,
) {
  require 0 <= at < logs.size, @is_prefix(next, logs[at]), @is_overlap(next, merged, overlap)
  require @is_undisputed(merged, logs), @is_undisputed(next, logs)

  claim @is_common_extension(merged + overlap.left_rest, merged, next)
  claim @is_undisputed(merged + overlap.left_rest, logs)

  @rests_decide_extension(merged, next, overlap.shared, overlap.right_rest, overlap.left_rest)
  prove every log in logs { @compatible(merged + overlap.left_rest, log) } by {
    @extension_is_compatible(merged + overlap.left_rest, merged, next, log)
  }
}

proof fn Independence.empty_is_least(self, logs: [List<Action>]) {
  claim @is_least_extension([], [])
  claim every log in logs { @compatible([], log) } by { @prefix_of_joined(log, []) }
}

proof fn Independence.extend_one_more(
  self,
  logs: [List<Action>],
  before: [Action],
  next: [Action],
  after: [Action],
) {
  require @is_least_extension(before, logs), @is_common_extension(after, before, next)
  claim @is_least_extension(after, logs + [next])

  prove every log in logs { @is_prefix(log, after) } by { @prefix_of_prefix(log, before, after) }
}
