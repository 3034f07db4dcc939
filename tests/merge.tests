import random
import traces { Independence }
import ./support/accesses { histories, store, written }
import ./model { Sequence, World }
import ./replica_model { random_crowd, random_replicas }
import ./support/functions { are_different, last_digit }

fn expect_merged(logs: [Str], merged: Str, held_back: List<Text>) {
  merge = store().merge(histories(logs))
  expect written(merge.merged) == merged
  expect merge.held_back.map(written) == held_back
}

test "only what's in dispute is held back, with what depends on it" {
  expect_merged(["wz0 wx1 wy1", "wx2 wz0 wv2"], "wv2 wy1 wz0", ["wx1", "wx2"])
  expect_merged(["wx1 wxy1 ry1 wz1", "rx2"], "wz1", ["wx1 wxy1 ry1", "rx2"])
}

test "a majority counts for nothing" {
  expect_merged(["wx1 wy1", "wx1", "wx2"], "wy1", ["wx1", "wx1", "wx2"])
}

test "what's held back still holds others back" {
  expect_merged(["wx1", "wxy2", "wy3"], "", ["wx1", "wxy2", "wy3"])
  expect_merged(["wy1", "wx2 wxy2", "wx3"], "", ["wy1", "wx2 wxy2", "wx3"])
}

test "one copy of an action can be kept, and others held back" {
  expect_merged(["rx2 rx1 rx1 rx1", "rx1 wx3"], "rx1", ["rx1 rx1 rx2", "wx3"])
}

test "nothing is held back without a conflict" {
  expect_merged(["wx1", "wx1 wx2", "wy3"], "wx1 wy3 wx2", ["", "", ""])
  expect_merged(["wx1 wx2"], "wx1 wx2", [""])
  expect_merged([], "", [])
}

test "a history that's only behind can still be in dispute" {
  digits = Independence<Int, Int>.of_rule(last_digit, are_different)
  traces = [digits.trace([0, 1]), digits.trace([0]), digits.trace([]), digits.trace([10])]
  merge = digits.merge(traces)
  expect merge.merged.actions() == [1]
  expect merge.held_back.map(part => part.actions()) == [[0], [0], [], [10]]
  expect digits.clashes(traces).map(c => (c.position, c.action, c.other_position, c.other_action))
    == [(0, 0, 3, 10), (1, 0, 3, 10), (3, 10, 0, 0), (3, 10, 1, 0)]
}

test "random histories merge as the model's do" (seed: u64) {
  replicas = random_replicas(seed)
  merge = replicas.independence.merge(replicas.histories())
  expect (merge.merged.actions(), merge.held_back.map(part => part.actions()))
    == replicas.expected_merge()
}

test "so do longer lists of histories that mostly agree" (seed: u64) {
  replicas = random_crowd(seed)
  merge = replicas.independence.merge(replicas.histories())
  expect (merge.merged.actions(), merge.held_back.map(part => part.actions()))
    == replicas.expected_merge()
}

test "many of those histories have some work merged, and some held back" {
  make = each(random_replicas, random_crowd)
  merges = List.filled_by(100, seed => make(u64(seed)).expected_merge())
  expect merges.count(((merged, parts)) => merged.size > 0 and parts.any(part => part.size > 0))
    >= 30
}

test "a history keeps the longest beginning that a search allows" (
  world: World,
  logs: [Sequence; 3],
) {
  traces = logs.map(log => world.trace(log))
  merge = traces[0].independence.merge(traces)
  for at, log in logs {
    allowed = world.prefixes(log)
      .map(prefix => world.trace(prefix))
      .filter(prefix => traces.all(other => prefix.common_extension(other) is not none))
    longest = try allowed.max_by(prefix => prefix.size())
    expect longest.concat(merge.held_back[at]) == traces[at]
  }
}

test "a held-back part follows the merged history, which begins the settled one" (seed: u64) {
  replicas = random_replicas(seed)
  traces = replicas.histories()
  merge = replicas.independence.merge(traces)
  for at, part in merge.held_back {
    expect merge.merged.common_extension(traces[at]) == merge.merged.concat(part)
  }

  settled = replicas.independence.settle(traces).settled
  expect settled.starts_with(merge.merged)
  if traces.first() is some(first) { expect settled.starts_with(first) }
}

test "reordering the list or repeating a history changes no part of a merge" (seed: u64) {
  replicas = random_replicas(seed)
  traces = replicas.histories()
  var rng = random.new(seed), positions = List.filled_by(traces.size, at => at)
  positions.extend(positions.filter(_ => rng.chance(0.3)))
  rng.shuffle(edit positions)

  original = replicas.independence.merge(traces)
  changed = replicas.independence.merge(positions.map(at => traces[at]))
  expect changed.merged == original.merged
  expect changed.held_back == positions.map(at => original.held_back[at])
}
