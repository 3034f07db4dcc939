part of traces

// Pairs of kinds, each of which counts in either order.
type Pairs<Kind: Key + Copy + Owned> { listed: Listed<Kind>, both_ways: Set<(Kind, Kind)> }
  claim every pair: (Kind, Kind) {
    @both_ways.has(pair) == (@listed.pairs.has(pair) or @listed.pairs.has((pair.1, pair.0)))
  }

// When two records share a frozen list, `==` doesn't go through it. It always goes through a Set.
data Listed<Kind: Key + Copy + Owned> { pairs: Frozen<List<(Kind, Kind)>> }

fn Pairs.of(pairs: [(Kind, Kind)]) -> Pairs<Kind> {
  claim result.listed.pairs.value == pairs

  var both_ways = Set<(Kind, Kind)>()
  for (a, b) in pairs {
    both_ways.add((a, b))
    both_ways.add((b, a))
  }

  Pairs { listed: Listed { pairs: Frozen.of(copy pairs) }, both_ways }
}

// Each call on two traces compares their pairs, so that has to be quick when they're the same ones.
Pairs<Kind> is Equal {
  fn equals(self, other: Self) -> Bool {
    claim result == (@both_ways == other.both_ways)

    @listed == other.listed or @both_ways == other.both_ways
  }
}

fn is_listed<Kind: Key + Copy + Owned>(pairs: Pairs<Kind>, a: Kind, b: Kind) -> Bool {
  pairs.both_ways.has((a, b))
}
