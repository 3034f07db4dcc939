part of traces

// A camp is the common extension of some logs that agree. Whatever conflicts with it conflicts with
// one of them, so the camps merge into the same history as the logs do.

// Returns the merged log and the held-back parts.
fn Independence.merge_in_camps(self, logs: [List<Action>]) -> (List<Action>, List<List<Action>>) {
  claim @is_merge(logs, result.0, result.1), @is_undisputed(result.0, logs)

  // So few logs make no more pairs than logs, and looking for camps would only add to the work.
  if logs.size <= 3 { return @merge_in_pairs(logs) }

  camps = @camps(logs)
  if camps.size == logs.size { return @merge_in_pairs(logs) }

  (merged, of_camps) = @merge_in_pairs(camps)
  held_back = without_merged(logs, merged)
  proof @merge_of_camps(logs, camps, merged, of_camps, held_back)
  (merged, held_back)
}

// The camps of some of the logs, and the size of the longest.
data Group<Action> { camps: List<List<Action>>, longest: Size }

fn is_shorter<Action: Key + Copy + Owned>(a: Group<Action>, b: Group<Action>) -> Bool {
  a.longest < b.longest
}

// Gathers the logs into camps. If all but one of them agree, there are at most two.
fn Independence.camps(self, logs: [List<Action>]) -> List<List<Action>> {
  claim @are_camps(result, logs), every log in logs { @begins_any(log, result) }

  var groups = Heap<Group<Action>>()
  for at, log in logs {
    invariant every done in 0..at { @is_grouped(logs[done], groups.unordered()) }

    proof @prefix_of_joined(log, [])
    groups.push(Group { camps: [log], longest: log.size }, is_shorter)
  }

  // The two shortest go first, so that a long log isn't compared with each of many short ones.
  loop {
    invariant every log in logs { @is_grouped(log, groups.unordered()) }
    decreases groups.size

    shorter = groups.pop(is_shorter) else return []
    longer = groups.pop(is_shorter) else return shorter.camps
    camps = @join_camps(shorter.camps, longer.camps, logs)
    longest = camps.map(camp => camp.size).max() else 0
    groups.push(Group { camps, longest }, is_shorter)
  }
}

// Makes one list of camps from two. A camp that's alone joins the first other that it agrees with.
fn Independence.join_camps(
  self,
  take ours: List<List<Action>>,
  take others: List<List<Action>>,
  logs: [List<Action>],
) -> List<List<Action>> {
  proved require @are_camps(ours, logs), @are_camps(others, logs)
  claim @are_camps(result, logs)
  claim every log in logs {
    if @begins_any(log, old ours) or @begins_any(log, old others) { @begins_any(log, result) }
  }

  if ours.size < others.size { swap(edit ours, edit others) }

  // It takes two odd logs to make more camps than this, and then most tries could be wasted.
  if ours.size <= 2 and others is [other] {
    for at in 0..ours.size {
      missing = @missing_from(ours[at], other) else continue
      proof @camps_join(logs, ours[at] + missing, ours[at], other)
      ours[at].append(missing)

      // The next log most likely agrees with this camp too.
      ours.swap(0, at)
      return ours
    }
  }

  ours.append(others)
  ours
}

// Each log loses as many of its first copies of an action as the merged log has. An overlap would
// find the same, but would go through all of the merged log even for a short one.
fn without_merged<Action: Key + Copy + Owned>(
  logs: [List<Action>],
  merged: [Action],
) -> List<List<Action>> {
  claim result.size == logs.size, every n, rest in result { rest == without_each(logs[n], merged) }

  var copies = Map<Action, Int>(), rests = List<List<Action>>()
  for at, action in merged {
    invariant are_counts(copies, merged[..at])

    copies.increment(action)
  }

  for position, log in logs {
    invariant rests.size == position

    var rest = List<Action>(), dropped = Map<Action, Int>()
    proof without_each_of_none(merged)
    for at, action in log {
      invariant rest == without_each(log[..at], merged)
      invariant every x: Action {
        (dropped.get(x) else 0) == min(copy_count(log[..at], x), copy_count(merged, x))
      }

      proof without_each_of_one_more(log[..at], action, merged)
      edit count = dropped.get_or_insert(action, 0)
      if count < (copies.get(action) else 0) { count += 1 } else { rest.push(action) }
    }

    rests.push(rest)
  }

  rests
}
