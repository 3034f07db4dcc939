part of traces

// To find a tie anywhere in a round, it's enough to sort the round and look at neighbors.

spec fn neighbors_tie<Action: Key + Copy + Owned, SortKey: Ordered>(
  round: [Action],
  key: fn(Action) -> SortKey,
) -> Bool {
  any at in 1..round.size { are_tied(round[at - 1], round[at], key) }
}

// All that's sorted between two actions that tie has their key, so some two neighbors there tie.
proof fn tie_has_neighbors<Action: Key + Copy + Owned, SortKey: Ordered>(
  round: [Action],
  key: fn(Action) -> SortKey,
  i: Int,
  j: Int,
) {
  require is_sorted_by(round, key), 0 <= i <= j < round.size
  decreases j
  claim if are_tied(round[i], round[j], key) { neighbors_tie(round, key) }

  if i < j { tie_has_neighbors(round, key, i, j - 1) }
}

proof fn neighbors_are_enough<Action: Key + Copy + Owned, SortKey: Ordered>(
  round: [Action],
  key: fn(Action) -> SortKey,
) {
  require is_sorted_by(round, key)
  claim any_tie(round, key) == neighbors_tie(round, key)

  prove every i, a in round {
    every j, b in round {
      if are_tied(a, b, key) { neighbors_tie(round, key) }
    }
  } by {
    tie_has_neighbors(round, key, min(i, j), max(i, j))
  }
}

proof fn reordering_keeps_tie<Action: Key + Copy + Owned, SortKey: Ordered>(
  u: [Action],
  v: [Action],
  key: fn(Action) -> SortKey,
) {
  require is_permutation(u, v)
  claim any_tie(u, key) == any_tie(v, key)
}

proof fn Independence.tie_is_found<Action: Key + Copy + Owned, Kind: Key + Copy + Owned, SortKey: Ordered>(
  self,
  sequence: [Action],
  rounds: [List<Action>],
  key: fn(Action) -> SortKey,
  n: Int,
) {
  require n >= 0, @are_rounds(sequence, rounds), every round in rounds { is_sorted_by(round, key) }
  claim any_tie(@in_round(sequence, n), key) == (n < rounds.size and neighbors_tie(rounds[n], key))

  if n < rounds.size {
    neighbors_are_enough(rounds[n], key)
    reordering_keeps_tie(rounds[n], @in_round(sequence, n), key)
  } else {
    @later_round_is_empty(sequence, sequence.size, n)  // An empty round has no tie.
  }
}

proof fn Independence.ties_are_found<Action: Key + Copy + Owned, Kind: Key + Copy + Owned, SortKey: Ordered>(
  self,
  sequence: [Action],
  rounds: [List<Action>],
  key: fn(Action) -> SortKey,
) {
  require @are_rounds(sequence, rounds), every round in rounds { is_sorted_by(round, key) }
  require rounds.size <= Size.max_items()
  claim @has_tie(sequence, key) == any round in rounds { neighbors_tie(round, key) }

  prove every n, round in rounds {
    if neighbors_tie(round, key) { @has_tie(sequence, key) }
  } by {
    @tie_is_found(sequence, rounds, key, n)
  }

  // Conversely, no tie is missed.
  prove every n: Size {
    if any_tie(@in_round(sequence, n), key) {
      any round in rounds { neighbors_tie(round, key) }
    }
  } by {
    @tie_is_found(sequence, rounds, key, n)
  }
}

// Swaps neither make a tie nor remove one.
pub proof fn Independence.same_ties<Action: Key + Copy + Owned, Kind: Key + Copy + Owned, SortKey: Ordered>(
  self,
  u: [Action],
  v: [Action],
  key: fn(Action) -> SortKey,
) {
  require @equivalent(u, v)
  claim @has_tie(u, key) == @has_tie(v, key)

  prove every n: Size {
    any_tie(@in_round(u, n), key) == any_tie(@in_round(v, n), key)
  } by {
    @same_round(u, v, n)
  }
}

// A round that has no tie has only one sorted order.
proof fn only_sorted_order<Action: Key + Copy + Owned, SortKey: Ordered>(
  u: [Action],
  v: [Action],
  key: fn(Action) -> SortKey,
) {
  require is_permutation(u, v), is_sorted_by(u, key), is_sorted_by(v, key), not any_tie(v, key)
  claim u == v

  permutation_sorted(u, v, (a, b) => sorts_before(key(a), key(b)))
}

// So equivalent sequences have exactly the same sorted rounds.
pub proof fn Independence.same_sorted_rounds<Action: Key + Copy + Owned, Kind: Key + Copy + Owned, SortKey: Ordered>(
  self,
  u: [Action],
  v: [Action],
  of_u: [List<Action>],
  of_v: [List<Action>],
  key: fn(Action) -> SortKey,
) {
  require @equivalent(u, v), @are_sorted_rounds(u, of_u, key), @are_sorted_rounds(v, of_v, key)
  claim of_u == of_v

  @same_rounds(u, v, of_u, of_v)
  prove every n, round in of_u { round == of_v[n] } by { only_sorted_order(round, of_v[n], key) }
}
