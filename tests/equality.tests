import ./support/letters { letters }
import ./model { DeclaredBy, Sequence, World, all_sequences }

test "only independent neighbors swap" {
  expect letters("abc") == letters("bac") and letters("bac") == letters("acb")
  expect letters("abc") != letters("cba")
  expect letters("axb") != letters("bxa")
}

test "repeats count" {
  expect letters("aab") == letters("baa")
  expect letters("aab") != letters("abb")
  expect letters("r") != letters("rr")
  expect letters("aab").size() == 3
}

test "joining an empty trace changes nothing" {
  expect letters("").is_empty() and not letters("a").is_empty()
  expect letters("").concat(letters("ac")).concat(letters("")) == letters("ac")
}

test "short traces are equal exactly when swaps lead from one to the other" {
  world = World { pair_bits: each(0..64), declared_by: each(DeclaredBy.all) }
  sequences = all_sequences(3)
  traces = sequences.map(sequence => world.trace(sequence))
  for i, left in sequences {
    orders = world.orders(left)
    for j, right in sequences { expect (traces[i] == traces[j]) == orders.has(right) }
  }
}

test "a rearranged trace is equal exactly when swaps reach it" (world: World, sequence: Sequence) {
  orders = world.orders(sequence)
  for other in orders.keys() + [sequence.sorted(), sequence.reversed()] {
    expect (world.trace(sequence) == world.trace(other)) == orders.has(other)
  }
}

test "concat and push add actions at the end" (world: World, first: Sequence, second: Sequence) {
  whole = world.trace(first + second)
  expect world.trace(first).concat(world.trace(second)) == whole

  var pushed = world.trace(first)
  for action in second { pushed.push(action) }
  expect pushed == whole
}

test "every order of a trace gives equal answers" (world: World, log: Sequence, second: Sequence) {
  original = world.trace(log)
  other = world.trace(second)
  for order in world.orders(log) {
    same = world.trace(order)
    expect same.concat(other) == original.concat(other)
    expect same.strip_prefix(other) == original.strip_prefix(other)
    expect other.strip_prefix(same) == other.strip_prefix(original)
    expect other.common_prefix(same) == original.common_prefix(other)
    expect other.common_extension(same) == original.common_extension(other)
  }
}
