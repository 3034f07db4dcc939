part of traces

// What `settle` accepted, and the rest of each history, in the list's order.
pub data Settlement<Action: Key + Copy + Owned, Kind: Key + Copy + Owned> {
  settled: Trace<Action, Kind>,
  rejected: List<Trace<Action, Kind>>,
}

// Combines histories, with earlier ones outranking later ones. Each adds its greatest beginning
// that doesn't conflict with what's settled so far. The rest of it is rejected, and blocks nobody.
pub fn Independence.settle(self, histories: [Trace<Action, Kind>]) -> Settlement<Action, Kind> {
  claim @is_settlement(logs_of(histories), result.settled.some_order(), logs_of(result.rejected))
  claim identical(result.settled.independence, self), @made_all(result.rejected)
  claim @declares_all(histories)

  @check_declares_all(histories)
  var settled = List<Action>(), rejected = List<Trace<Action, Kind>>()
  spec var turns = Turns<Action> { accepted: [], settled: [[]] }
  for at, history in histories {
    invariant @are_turns(logs_of(histories)[..at], turns, logs_of(rejected))
    invariant turns.settled[at] == settled, @made_all(rejected)

    split = @split(history.order().slice(), settled)
    spec turns = Turns {
      accepted: turns.accepted + [split.shared + split.added],
      settled: turns.settled + [settled + split.added],
    }

    settled.extend(split.added)
    rejected.push(@trace(split.blocked))
  }

  Settlement { settled: @trace(settled), rejected }
}
