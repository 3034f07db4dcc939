import sim
import tasks
import ./letters { letters, strict_letters }
import ./model { Sequence, World, all_sequences }

test "only independent neighbors swap" {
  expect letters("abc") == letters("bac") and letters("bac") == letters("acb")
  expect letters("abc") != letters("cba")
  expect letters("axb") != letters("bxa")
}

test "repeats count" {
  expect letters("aab") == letters("baa")
  expect letters("aab") != letters("abb")
  expect letters("r") != letters("rr")
  expect letters("aab").size() == 3
}

test "joining an empty trace changes nothing" {
  expect letters("").is_empty() and not letters("a").is_empty()
  expect letters("").concat(letters("ac")).concat(letters("")) == letters("ac")
}

test "traces of different declarations are unequal, and can't be joined" {
  expect letters("a") != strict_letters("a")

  sim.allow_panics(1)
  expect tasks.isolated(
    () => letters("a").concat(strict_letters("a")).size()
  ) fails tasks.StopReport { .. }
}

test "short traces are equal exactly when swaps lead from one to the other" {
  world = World { pair_bits: each(0..64) }
  sequences = all_sequences(3)
  traces = sequences.map(sequence => world.trace(sequence))
  for i, left in sequences {
    orders = world.orders(left)
    for j, right in sequences { expect (traces[i] == traces[j]) == orders.has(right) }
  }
}

test "a rearranged trace is equal exactly when swaps reach it" (world: World, sequence: Sequence) {
  orders = world.orders(sequence)
  for other in orders.keys() + [sequence.sorted(), sequence.reversed()] {
    expect (world.trace(sequence) == world.trace(other)) == orders.has(other)
  }
}

test "concat and push add actions at the end" (world: World, first: Sequence, second: Sequence) {
  whole = world.trace(first + second)
  expect world.trace(first).concat(world.trace(second)) == whole

  var pushed = world.trace(first)
  for action in second { pushed.push(action) }
  expect pushed == whole
}
