part of traces

// What `merge` kept, and the rest of each history, in the list's order.
pub data Merge<Action: Key + Copy + Owned, Kind: Key + Copy + Owned> {
  merged: Trace<Action, Kind>,
  held_back: List<Trace<Action, Kind>>,
}

// Combines all that no history disputes. Each keeps its greatest beginning that conflicts with none
// of the others, and the rest of it is held back. A majority counts for nothing.
pub fn Independence.merge(self, histories: [Trace<Action, Kind>]) -> Merge<Action, Kind> {
  spec logs = logs_of(histories)

  claim @is_merge(logs, result.merged.some_order(), logs_of(result.held_back))
  claim identical(result.merged.independence, self), @made_all(result.held_back)
  claim @declares_all(histories)

  // No replica has to undo anything to accept the merged history.
  claim @is_undisputed(result.merged.some_order(), logs)

  @check_declares_all(histories)

  // Replicas mostly agree, so it's much quicker to compare them without what they all share.
  (shared, branches) = @branches(histories)
  (added, held_back) = @merge_in_camps(branches)
  proof @merge_after(logs, shared, branches, added, held_back)
  var parts = List<Trace<Action, Kind>>()
  for part in take held_back { parts.push(@trace(part)) }

  Merge { merged: @trace(shared + added), held_back: parts }
}

// Returns a beginning that all the histories share, and what follows it in each.
fn Independence.branches(
  self,
  histories: [Trace<Action, Kind>],
) -> (List<Action>, List<List<Action>>) {
  spec logs = logs_of(histories)

  claim @are_branches(logs, result.0, result.1), histories.size > 0 or result.0.size == 0

  first = histories.first() else return ([], [])
  var shared = copy first.order().slice(), unshared = List<Action>()
  var forks: List<Fork<Action>> = [Fork { lacking: 0, rest: [] }]
  for at in 1..histories.size {
    invariant @are_forks(logs[..at], shared, unshared, forks)

    overlap = @overlap(shared, histories[at].order().slice())
    proof @shorten_shared(logs[..at], shared, unshared, forks, overlap.shared, overlap.left_rest)
    if not overlap.left_rest.is_empty() { unshared = overlap.left_rest + unshared }
    forks.push(Fork { lacking: unshared.size, rest: overlap.right_rest })
    shared = overlap.shared
  }

  // The branches are only built now, since each history that's behind would lengthen them all.
  var branches = List<List<Action>>()
  for fork in take forks {
    var branch = copy unshared[..unshared.size - fork.lacking]
    branch.append(fork.rest)
    branches.push(branch)
  }

  (shared, branches)
}

// A history is the first of its list, without the last `lacking` actions, and then `rest`.
data Fork<Action> { lacking: Size, rest: List<Action> }

// Returns the merged log and the held-back parts. It compares each log with every other.
fn Independence.merge_in_pairs(self, logs: [List<Action>]) -> (List<Action>, List<List<Action>>) {
  claim @is_merge(logs, result.0, result.1), @is_undisputed(result.0, logs)

  var merged = List<Action>(), held_back = List<List<Action>>()
  spec var chosen = Kept<Action> { beginnings: [] }
  proof @empty_is_least(logs)
  for position in 0..logs.size {
    invariant chosen.beginnings.size == position, held_back.size == position
    invariant every at, part in held_back { @keeps(logs[at], logs, chosen.beginnings[at], part) }

    // What's merged so far conflicts with no log, so the next beginning can join it.
    invariant @is_undisputed(merged, logs), @is_least_extension(merged, chosen.beginnings)

    (beginning, rest) = @hold_back(logs, position)
    overlap = @overlap(beginning, merged)
    proof {
      @add_undisputed(logs, position, merged, beginning, overlap)
      @extend_one_more(chosen.beginnings, merged, beginning, merged + overlap.left_rest)
    }

    spec chosen = Kept { beginnings: chosen.beginnings + [beginning] }
    merged.extend(overlap.left_rest)
    held_back.push(rest)
  }

  (merged, held_back)
}

// Cuts one branch back by each of the others in turn. Returns what it keeps, and the rest.
fn Independence.hold_back(
  self,
  branches: [List<Action>],
  position: Size,
) -> (List<Action>, List<Action>) {
  require position < branches.size
  claim @keeps(branches[position], branches, result.0, result.1)

  var beginning = branches[position], rest = List<Action>()
  proof @keeps_all(beginning)
  for at, other in branches {
    // What's left is the greatest beginning that the branches so far allow.
    invariant @keeps(branches[position], branches[..at], beginning, rest)

    proof if beginning.size == 0 {
      @keeps_nothing(branches[position], branches[..at], rest, other)
    }

    if at == position or beginning.is_empty() { continue }
    split = @split(beginning, other)
    proof @cut_again(branches[position], branches[..at], beginning, rest, other, split)
    beginning = split.shared + split.added
    rest = split.blocked + rest
  }

  (beginning, rest)
}

// What `settle` accepted, and the rest of each history, in the list's order.
pub data Settlement<Action: Key + Copy + Owned, Kind: Key + Copy + Owned> {
  settled: Trace<Action, Kind>,
  rejected: List<Trace<Action, Kind>>,
}

// Combines histories, with earlier ones outranking later ones. Each adds its greatest beginning
// that doesn't conflict with what's settled so far. The rest of it is rejected, and blocks nobody.
pub fn Independence.settle(self, histories: [Trace<Action, Kind>]) -> Settlement<Action, Kind> {
  claim @is_settlement(logs_of(histories), result.settled.some_order(), logs_of(result.rejected))
  claim identical(result.settled.independence, self), @made_all(result.rejected)
  claim @declares_all(histories)

  @check_declares_all(histories)
  var settled = List<Action>(), rejected = List<Trace<Action, Kind>>()
  spec var turns = Turns<Action> { accepted: [], settled: [[]] }
  for at, history in histories {
    invariant @are_turns(logs_of(histories)[..at], turns, logs_of(rejected))
    invariant turns.settled[at] == settled, @made_all(rejected)

    split = @split(history.order().slice(), settled)
    spec turns = Turns {
      accepted: turns.accepted + [split.shared + split.added],
      settled: turns.settled + [settled + split.added],
    }

    settled.extend(split.added)
    rejected.push(@trace(split.blocked))
  }

  Settlement { settled: @trace(settled), rejected }
}
