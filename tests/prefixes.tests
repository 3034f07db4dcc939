import ./support/letters { letters }
import ./model { DeclaredBy, Sequence, World, all_sequences }

test "a prefix needn't be at the front of the log" {
  expect letters("acb").strip_prefix(letters("b")) == letters("ac")
  expect letters("acb").strip_prefix(letters("bac")) == letters("")
  expect letters("acb").strip_prefix(letters("")) == letters("acb")
}

test "a prefix can't skip a dependency, or use an action twice" {
  expect letters("acb").strip_prefix(letters(each("c", "bc", "bb", "x", "acbb"))) is none
}

test "the common prefix leaves out what follows a difference, on either side" {
  expect letters("acb").common_prefix(letters("cba")) == letters("b")
  expect letters("ac").common_prefix(letters("c")) == letters("")
  expect letters("c").common_prefix(letters("ac")) == letters("")
  expect letters("rrrx").common_prefix(letters("rrx")) == letters("rr")
}

test "a common extension has shared actions once" {
  expect letters("xac").common_extension(letters("xba")) == letters("xabc")
  expect letters("rr").common_extension(letters("r")) == letters("rr")
}

test "histories that conflict have no common extension" {
  expect letters("a").common_extension(letters("c")) is none
  expect letters("ac").common_extension(letters("ca")) is none
}

test "a removed prefix can be put back" (world: World, sequence: Sequence) {
  whole = world.trace(sequence)
  for prefix in world.prefixes(sequence) {
    rest = try whole.strip_prefix(world.trace(prefix))
    expect world.trace(prefix).concat(rest) == whole
  }
}

test "a trace starts with just the model's prefixes" (world: World, sequence: Sequence) {
  whole = world.trace(sequence)
  prefixes = world.prefixes(sequence)
  for other in all_sequences(3) {
    expect whole.starts_with(world.trace(other)) == prefixes.has(other)
  }
}

test "the common prefix is the model's longest" (world: World, left: Sequence, right: Sequence) {
  shared = world.prefixes(left).intersection(world.prefixes(right)).keys()
  longest = try shared.max_by(prefix => prefix.size)
  expect world.trace(left).common_prefix(world.trace(right)) == world.trace(longest)
}

test "the common extension of short traces is the shortest that a search finds" {
  world = World { pair_bits: each(0..64), declared_by: each(DeclaredBy.all) }
  histories = all_sequences(4).sorted_by(history => history.size)
  prefixes = histories.map(history => world.prefixes(history))
  for left in all_sequences(2) {
    for right in all_sequences(2) {
      found = prefixes.find_where(starts => starts.has(left) and starts.has(right))
      expect world.trace(left).common_extension(world.trace(right))
        == found.map(at => world.trace(histories[at]))
    }
  }
}

test "two views of a run extend to a prefix of it" (
  world: World,
  run: Sequence,
  picks: (u16, u16),
) {
  views = world.prefixes(run).keys()
  left = world.trace(views[Int(picks.0) % views.size])
  right = world.trace(views[Int(picks.1) % views.size])
  extension = try left.common_extension(right)
  expect extension.starts_with(left) and extension.starts_with(right)
  expect world.trace(run).starts_with(extension)
  expect extension.size() == left.size() + right.size() - left.common_prefix(right).size()
}
