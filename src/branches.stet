part of traces

// Returns a beginning that all the histories share, and what follows it in each.
fn Independence.split_into_branches(
  self,
  histories: [Trace<Action, Kind>],
) -> (List<Action>, List<List<Action>>) {
  spec logs = logs_of(histories)

  claim @are_branches(logs, result.0, result.1), histories.size > 0 or result.0.size == 0

  first = histories.first() else return ([], [])

  // The first history is always `shared` followed by `unshared`.
  var shared = copy first.order().slice(), unshared = List<Action>()
  var forks: List<Fork<Action>> = [Fork { lacking: 0, rest: [] }]
  for at in 1..histories.size {
    invariant @are_forks(logs[..at], shared, unshared, forks)

    overlap = @overlap(shared, histories[at].order().slice())
    proof @shorten_shared(logs[..at], shared, unshared, forks, overlap.shared, overlap.left_rest)
    if not overlap.left_rest.is_empty() { unshared = overlap.left_rest + unshared }
    forks.push(Fork { lacking: unshared.size, rest: overlap.right_rest })
    shared = overlap.shared
  }

  // The branches are only built now, since each history that's behind would lengthen them all.
  var branches = List<List<Action>>()
  for fork in take forks {
    var branch = copy unshared[..unshared.size - fork.lacking]
    branch.append(fork.rest)
    branches.push(branch)
  }

  (shared, branches)
}

// A history is `shared`, then `unshared` without its last `lacking` actions, and then `rest`. Those
// are counted back from the end of `unshared`, which only ever grows at its front. So a fork stays
// right when later histories shorten `shared`.
data Fork<Action> { lacking: Size, rest: List<Action> }
