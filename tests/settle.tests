import ./support/accesses { histories, store, written }
import ./replica_model { random_replicas }

fn expect_settled(logs: [Str], settled: Str, rejected: List<Text>) {
  settlement = store().settle(histories(logs))
  expect written(settlement.settled) == settled
  expect settlement.rejected.map(written) == rejected
}

test "a later history loses only what conflicts with an earlier one" {
  expect_settled(["wz0 wx1 wy1", "wx2 wz0 wv2"], "wv2 wx1 wy1 wz0", ["", "wx2"])
  expect_settled(["wx1 wxy1 ry1 wz1", "rx2"], "wx1 wz1 wxy1 ry1", ["", "rx2"])
  expect_settled(["wx1 wy1", "wx1", "wx2"], "wx1 wy1", ["", "", "wx2"])
}

test "what's rejected blocks nobody" {
  expect_settled(["wx1", "wxy2", "wy3"], "wx1 wy3", ["", "wxy2", ""])
  expect_settled(["wxy2", "wx1", "wy3"], "wxy2", ["", "wx1", "wy3"])
}

test "what's accepted of a history outranks later ones, even if the rest is rejected" {
  expect_settled(["wy1", "wx2 wxy2", "wx3"], "wx2 wy1", ["", "wxy2", "wx3"])
}

test "nothing is rejected without a conflict" {
  expect_settled(["wx1", "wx1 wx2", "wy3"], "wx1 wy3 wx2", ["", "", ""])
  expect_settled(["wx1 wx2"], "wx1 wx2", [""])
  expect_settled([], "", [])
}

test "random histories settle as the model's do" (seed: u64) {
  replicas = random_replicas(seed)
  settlement = replicas.independence.settle(replicas.histories())
  expect (settlement.settled.actions(), settlement.rejected.map(part => part.actions()))
    == replicas.expected_settlement()
}
