part of traces

// Puts each action in the round after the last one that has something it depends on. Each round
// keeps the order of the sequence.
fn Independence.schedule(self, sequence: [Action]) -> List<List<Action>> {
  claim @are_rounds(sequence, result)

  var rounds = List<List<Action>>(), last_rounds = Map<Kind, Size>()
  for at, action in sequence {
    invariant every k: Kind {
      @is_first_free(last_rounds, k, @round_after(sequence[..at], k))
    }

    invariant every k, last in last_rounds {
      last < rounds.size and last <= @round_after(sequence[..at], k)
    }

    invariant every n, actions in rounds {
      actions.size > 0 and actions == @in_round(sequence[..at], n)
    }

    kind = @kind_of(action)
    round = @first_free_round(last_rounds, kind)
    prove round == @round_of(sequence, at)
    proof @later_round_is_empty(sequence, at, rounds.size)
    if round == rounds.size { rounds.push([]) }
    rounds[round].push(action)
    last_rounds[kind] = round
  }

  rounds
}

// The earliest round for an action of this kind, given the last round that each kind is in so far.
fn Independence.first_free_round(self, last_rounds: Map<Kind, Size>, kind: Kind) -> Int {
  claim @is_first_free(last_rounds, kind, result)

  var free = 0
  for earlier, round in last_rounds {
    if round >= free and not @are_independent(earlier, kind) { free = round + 1 }
  }

  free
}

fn Trace.unsorted_rounds(self) -> List<List<Action>> {
  claim @independence.are_rounds(@some_order(), result)

  @independence.schedule(@order().slice())
}

// Sorts each round. Actions whose keys tie stay in the order that the trace keeps.
fn Trace.sorted_rounds<Action: Key + Copy + Owned, Kind: Key + Copy + Owned, SortKey: Ordered>(
  self,
  key: fn(Action) -> SortKey,
) -> List<List<Action>> {
  spec independence = @independence
  spec sequence = @some_order()

  claim independence.are_rounds(sequence, result)
  claim every round in result {
    is_sorted_by(round, key) and independence.can_run_together(round)
  }

  rounds = @unsorted_rounds().map(round => round.sorted_by(key))
  prove every n, round in rounds { independence.can_run_together(round) } by {
    independence.round_runs_together(sequence, n)
    permutation_all_pairs(
      round,
      independence.in_round(sequence, n),
      (a, b) => independence.independent(a, b),
    )
  }

  rounds
}

// Whether two different actions that are next to each other have keys that tie.
fn has_tied_neighbors<Action: Key + Copy + Owned, SortKey: Ordered>(
  round: [Action],
  key: fn(Action) -> SortKey,
) -> Bool {
  claim result == neighbors_tie(round, key)

  keys = round.map(key)
  for at in 1..round.size {
    if keys_tie(keys[at - 1], keys[at]) and round[at - 1] != round[at] { return true }
  }

  false
}

// A key that holds a NaN isn't equal to itself. A sort puts all of those last, as if they were
// equal.
fn keys_tie<SortKey: Ordered>(a: SortKey, b: SortKey) -> Bool { a == b or (a != a and b != b) }
