part of traces

// A camp is the common extension of some branches that agree, and so is a branch itself. Whatever
// conflicts with it conflicts with one of them, so merging the camps keeps the same actions.

// The camps of some of the branches, and the size of the longest.
data Group<Action> { camps: List<List<Action>>, longest: Int }

fn is_shorter<Action: Key + Copy + Owned>(a: Group<Action>, b: Group<Action>) -> Bool {
  a.longest < b.longest
}

// Gathers the branches into camps. If all but one of them agree, there are at most two.
fn Independence.camps(self, branches: [List<Action>]) -> List<List<Action>> {
  claim @are_camps(result, branches), every branch in branches { @begins_any(branch, result) }

  var groups = Heap<Group<Action>>()
  for at, branch in branches {
    invariant every done in 0..at { @is_grouped(branches[done], groups.unordered()) }

    proof @prefix_of_joined(branch, [])
    groups.push(Group { camps: [branch], longest: branch.size }, is_shorter)
  }

  // The two shortest go first, so that a long branch isn't compared with each of many short ones.
  loop {
    invariant every branch in branches { @is_grouped(branch, groups.unordered()) }
    decreases groups.size

    shorter = groups.pop(is_shorter) else return []
    longer = groups.pop(is_shorter) else return shorter.camps
    camps = @join_camps(shorter.camps, longer.camps, branches)
    longest = camps.map(camp => camp.size).max() else 0
    groups.push(Group { camps, longest }, is_shorter)
  }
}

// Makes one list of camps from two. A camp that's alone joins the first other that it agrees with.
fn Independence.join_camps(
  self,
  take ours: List<List<Action>>,
  take others: List<List<Action>>,
  branches: [List<Action>],
) -> List<List<Action>> {
  proved require @are_camps(ours, branches), @are_camps(others, branches)
  claim @are_camps(result, branches)
  claim every branch in branches {
    if @begins_any(branch, old ours) or @begins_any(branch, old others) {
      @begins_any(branch, result)
    }
  }

  if ours.size < others.size { swap(edit ours, edit others) }

  // It takes two odd branches to make more camps than this, and then most tries could be wasted.
  if ours.size <= 2 and others is [other] {
    for at in 0..ours.size {
      missing = @missing_from(ours[at], other) else continue
      proof @camps_join(branches, ours[at] + missing, ours[at], other)
      ours[at].append(missing)

      // The next branch most likely agrees with this camp too.
      ours.swap(0, at)
      return ours
    }
  }

  ours.append(others)
  ours
}
