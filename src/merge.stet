part of traces

// Merging has four stages:
// 1. `split_into_branches` sets aside the beginning that all the histories share, since replicas
//    mostly agree. What follows it in a history is that one's branch. See src/branches.stet.
// 2. `camps` joins the branches that agree, so that there are fewer to compare. See src/camps.stet.
// 3. `merge_in_pairs` has `hold_back` cut each camp back by every other, and joins what they keep.
// 4. `without_merged` takes that out of each branch, which leaves its held-back part.
//
// If camps would save nothing, stage 3 is given the branches, and finds their parts by itself.

// What `merge` kept, and the rest of each history, in the list's order.
pub data Merge<Action: Key + Copy + Owned, Kind: Key + Copy + Owned> {
  merged: Trace<Action, Kind>,
  held_back: List<Trace<Action, Kind>>,
}

// Combines all that no history disputes. Each keeps its greatest beginning that conflicts with none
// of the others, and the rest of it is held back. A majority counts for nothing.
pub fn Independence.merge(self, histories: [Trace<Action, Kind>]) -> Merge<Action, Kind> {
  spec logs = logs_of(histories)

  claim @is_merge(logs, result.merged.some_order(), logs_of(result.held_back))
  claim identical(result.merged.independence, self), @made_all(result.held_back)
  claim @declares_all(histories)

  // No replica has to undo anything to accept the merged history.
  claim @is_undisputed(result.merged.some_order(), logs)

  @check_declares_all(histories)
  (shared, branches) = @split_into_branches(histories)
  (added, held_back) = @merge_branches(branches)
  proof @merge_after(logs, shared, branches, added, held_back)
  var parts = List<Trace<Action, Kind>>()
  for part in take held_back { parts.push(@trace(part)) }

  Merge { merged: @trace(shared + added), held_back: parts }
}

// Returns the merged actions and the held-back parts.
fn Independence.merge_branches(
  self,
  branches: [List<Action>],
) -> (List<Action>, List<List<Action>>) {
  claim @is_merge(branches, result.0, result.1), @is_undisputed(result.0, branches)

  // So few make no more pairs than branches, and looking for camps would only add to the work.
  if branches.size <= 3 { return @merge_in_pairs(branches) }

  camps = @camps(branches)
  if camps.size == branches.size { return @merge_in_pairs(branches) }

  (merged, of_camps) = @merge_in_pairs(camps)
  held_back = without_merged(branches, merged)
  proof @merge_of_camps(branches, camps, merged, of_camps, held_back)
  (merged, held_back)
}

// Returns the merged actions and the held-back parts. It compares each branch with every other.
fn Independence.merge_in_pairs(
  self,
  branches: [List<Action>],
) -> (List<Action>, List<List<Action>>) {
  claim @is_merge(branches, result.0, result.1), @is_undisputed(result.0, branches)

  var merged = List<Action>(), held_back = List<List<Action>>()
  spec var chosen = Kept<Action> { beginnings: [] }
  proof @empty_is_least(branches)
  for position in 0..branches.size {
    invariant chosen.beginnings.size == position, held_back.size == position
    invariant every at, part in held_back {
      @keeps(branches[at], branches, chosen.beginnings[at], part)
    }

    // What's merged so far conflicts with no branch, so the next beginning can join it.
    invariant @is_undisputed(merged, branches), @is_least_extension(merged, chosen.beginnings)

    (beginning, rest) = @hold_back(branches, position)
    overlap = @overlap(beginning, merged)
    proof {
      @add_undisputed(branches, position, merged, beginning, overlap)
      @extend_one_more(chosen.beginnings, merged, beginning, merged + overlap.left_rest)
    }

    spec chosen = Kept { beginnings: chosen.beginnings + [beginning] }
    merged.extend(overlap.left_rest)
    held_back.push(rest)
  }

  (merged, held_back)
}

// Cuts one branch back by each of the others in turn. Returns what it keeps, and the rest.
fn Independence.hold_back(
  self,
  branches: [List<Action>],
  position: Size,
) -> (List<Action>, List<Action>) {
  require position < branches.size
  claim @keeps(branches[position], branches, result.0, result.1)

  var beginning = branches[position], rest = List<Action>()
  proof @keeps_all(beginning)
  for at, other in branches {
    // What's left is the greatest beginning that the branches so far allow.
    invariant @keeps(branches[position], branches[..at], beginning, rest)

    proof if beginning.size == 0 {
      @keeps_nothing(branches[position], branches[..at], rest, other)
    }

    if at == position or beginning.is_empty() { continue }
    split = @split(beginning, other)
    proof @cut_again(branches[position], branches[..at], beginning, rest, other, split)
    beginning = split.shared + split.added
    rest = split.blocked + rest
  }

  (beginning, rest)
}

// Each branch loses as many of its first copies of an action as were merged. An overlap would find
// the same, but would go through all that was merged even for a short branch.
fn without_merged<Action: Key + Copy + Owned>(
  branches: [List<Action>],
  merged: [Action],
) -> List<List<Action>> {
  claim result.size == branches.size,
    every n, rest in result { rest == without_each(branches[n], merged) }

  var copies = Map<Action, Int>(), rests = List<List<Action>>()
  for at, action in merged {
    invariant are_counts(copies, merged[..at])

    copies.increment(action)
  }

  for position, branch in branches {
    invariant rests.size == position

    var rest = List<Action>(), dropped = Map<Action, Int>()
    proof without_each_of_none(merged)
    for at, action in branch {
      invariant rest == without_each(branch[..at], merged)
      invariant every x: Action {
        (dropped.get(x) else 0) == min(copy_count(branch[..at], x), copy_count(merged, x))
      }

      proof without_each_of_one_more(branch[..at], action, merged)
      edit count = dropped.get_or_insert(action, 0)
      if count < (copies.get(action) else 0) { count += 1 } else { rest.push(action) }
    }

    rests.push(rest)
  }

  rests
}
