part of traces

// Puts each action in the round after the last one that has something it depends on. Each round
// keeps the order of the sequence.
fn Independence.schedule(self, sequence: [Action]) -> List<List<Action>> {
  var rounds = List<List<Action>>(), last_rounds = Map<Kind, Size>()
  for action in sequence {
    kind = @kind_of(action)
    round = @first_free_round(last_rounds, kind)
    if round == rounds.size { rounds.push([]) }
    rounds[round].push(action)
    last_rounds[kind] = round
  }

  rounds
}

// The earliest round for an action of this kind, given the last round that each kind is in so far.
fn Independence.first_free_round(self, last_rounds: Map<Kind, Size>, kind: Kind) -> Size {
  var free: Size = 0
  for earlier, round in last_rounds {
    if round >= free and not @are_independent(earlier, kind) { free = round + 1 }
  }

  free
}
