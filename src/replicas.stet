part of traces

// What `settle` accepted, and the rest of each history, in the list's order.
pub data Settlement<Action: Key + Copy + Owned, Kind: Key + Copy + Owned> {
  settled: Trace<Action, Kind>,
  rejected: List<Trace<Action, Kind>>,
}

// Combines histories, with earlier ones outranking later ones. Each adds its greatest beginning
// that doesn't conflict with what's settled so far. The rest of it is rejected, and blocks nobody.
pub fn Independence.settle(self, histories: [Trace<Action, Kind>]) -> Settlement<Action, Kind> {
  @check_declares_all(histories)
  var settled = List<Action>(), rejected = List<Trace<Action, Kind>>()
  for history in histories {
    split = @split(history.sequence, settled)
    settled.extend(split.added)
    rejected.push(@trace(split.blocked))
  }

  Settlement { settled: @trace(settled), rejected }
}

// Panics unless each history was made from this declaration. If `==` can't show that, because of a
// NaN, the two have to agree wherever that history meets another.
fn Independence.check_declares_all(self, histories: [Trace<Action, Kind>]) {
  for history in histories {
    if self == history.independence { continue }
    for other in histories { @trace(other.sequence).check_same_independence(history) }
  }
}
