import random
import traces { Clash, TiedKeys }
import ./support/accesses { histories, store }
import ./replica_model { random_replicas }

fn listed(clashes: [Clash<Text>]) -> Text {
  clashes
    .map(clash => "{clash.position} {clash.action} {clash.other_position} {clash.other_action}")
    .join(", ")
}

fn clashes_of(logs: [Str]) -> Text { listed(store().clashes(histories(logs))) }

expect clashes_of(["wz0 wx1 wy1", "wx2 wz0 wv2"]) == "0 wx1 1 wx2, 1 wx2 0 wx1"
expect clashes_of(["wx1 wxy1 ry1 wz1", "rx2"]) == "0 wx1 1 rx2, 1 rx2 0 wx1"
expect clashes_of(["wx1", "wx1 wx2", "wy3"]) == ""
expect clashes_of(["wx1 wx2"]) == ""
expect clashes_of([]) == ""

test "an action doesn't clash with a part that starts with it" {
  expect clashes_of(["wx1 wy1", "wx1", "wx2"])
    == "0 wx1 2 wx2, 1 wx1 2 wx2, 2 wx2 0 wx1, 2 wx2 1 wx1"
}

test "the other action can be in a later round" {
  expect clashes_of(["wy1", "wx2 wxy2", "wx3"]) == "0 wy1 1 wxy2, 1 wx2 2 wx3, 2 wx3 1 wx2"
}

test "copies of an action share an entry, and a key orders both sides" {
  reads = histories(["rx2 rx1 rx1 rx1", "rx1 wx3"])
  expect listed(store().clashes(reads)) == "0 rx1 1 wx3, 0 rx2 1 wx3, 1 wx3 0 rx1"
  expect listed(store().clashes_by(reads, action => -number_of(action)))
    == "0 rx2 1 wx3, 0 rx1 1 wx3, 1 wx3 0 rx2"
  expect store().clashes_by(reads, _ => 0) fails TiedKeys {}
}

fn number_of(action: Str) -> Int { action[2..].to_int() else panic("it has one key") }

test "a key may tie in what's merged, but not in any round that's held back" {
  expect store().clashes_by(histories(["wx1", "wx1 wx2", "wy3"]), _ => 0).is_empty()
  expect store().clashes_by(histories(["wx1 wy1 wz1", "wx2"]), _ => 0).size == 2
  expect store().clashes_by(histories(["wx1", "wx2 rx1 rx2"]), _ => 0) fails TiedKeys {}
}

test "random histories have the model's clashes" (seed: u64, ranks: u8) {
  replicas = random_replicas(seed)
  (independence, traces) = (replicas.independence, replicas.histories())
  expect replicas.expected_clashes(action => action) == independence.clashes(traces)

  match replicas.expected_clashes(x => rank(x, ranks)) {
    some(expected) => {
      expect independence.clashes_by(traces, x => rank(x, ranks)) == expected
    }
    none => {
      expect independence.clashes_by(traces, x => rank(x, ranks)) fails TiedKeys {}
    }
  }
}

fn rank(action: Int, highest: u8) -> Int { action * 101 % (Int(highest) + 1) }

test "every action in the first round of a held-back part has a clash" (seed: u64) {
  replicas = random_replicas(seed)
  clashes = replicas.independence.clashes(replicas.histories())
  for position, part in replicas.independence.merge(replicas.histories()).held_back {
    for action in (part.rounds().first() else []) {
      expect clashes.any(clash => clash.position == position and clash.action == action)
    }
  }
}

test "no call on a list depends on the orders that its histories were made from" (seed: u64) {
  replicas = random_replicas(seed)
  (independence, traces) = (replicas.independence, replicas.histories())
  var rng = random.new(seed)
  same = replicas.logs.map(log => independence.trace(replicas.model.shuffled(log, edit rng)))
  expect independence.merge(same) == independence.merge(traces)
  expect independence.clashes(same) == independence.clashes(traces)
  expect independence.settle(same) == independence.settle(traces)
}
