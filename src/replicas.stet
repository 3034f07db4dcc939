part of traces

// What `merge` kept, and the rest of each history, in the list's order.
pub data Merge<Action: Key + Copy + Owned, Kind: Key + Copy + Owned> {
  merged: Trace<Action, Kind>,
  held_back: List<Trace<Action, Kind>>,
}

// Combines all that no history disputes. Each keeps its greatest beginning that conflicts with none
// of the others, and the rest of it is held back. A majority counts for nothing.
pub fn Independence.merge(self, histories: [Trace<Action, Kind>]) -> Merge<Action, Kind> {
  @check_declares_all(histories)
  var merged = List<Action>(), held_back = List<Trace<Action, Kind>>()
  for position in 0..histories.size {
    (beginning, rest) = @hold_back(histories, position)
    merged.extend(@overlap(beginning, merged).left_rest)
    held_back.push(@trace(rest))
  }

  Merge { merged: @trace(merged), held_back }
}

// Cuts one history back by each of the others in turn. Returns what it keeps, and the rest.
fn Independence.hold_back(
  self,
  histories: [Trace<Action, Kind>],
  position: Size,
) -> (List<Action>, List<Action>) {
  require position < histories.size

  var beginning = histories[position].sequence, rest = List<Action>()
  for at, other in histories {
    if at == position { continue }
    split = @split(beginning, other.sequence)
    beginning = split.shared + split.added
    rest = split.blocked + rest
  }

  (beginning, rest)
}

// What `settle` accepted, and the rest of each history, in the list's order.
pub data Settlement<Action: Key + Copy + Owned, Kind: Key + Copy + Owned> {
  settled: Trace<Action, Kind>,
  rejected: List<Trace<Action, Kind>>,
}

// Combines histories, with earlier ones outranking later ones. Each adds its greatest beginning
// that doesn't conflict with what's settled so far. The rest of it is rejected, and blocks nobody.
pub fn Independence.settle(self, histories: [Trace<Action, Kind>]) -> Settlement<Action, Kind> {
  @check_declares_all(histories)
  var settled = List<Action>(), rejected = List<Trace<Action, Kind>>()
  for history in histories {
    split = @split(history.sequence, settled)
    settled.extend(split.added)
    rejected.push(@trace(split.blocked))
  }

  Settlement { settled: @trace(settled), rejected }
}

// Panics unless each history was made from this declaration. If `==` can't show that, because of a
// NaN, the two have to agree wherever that history meets another.
fn Independence.check_declares_all(self, histories: [Trace<Action, Kind>]) {
  for history in histories {
    if self == history.independence { continue }
    for other in histories { @trace(other.sequence).check_same_independence(history) }
  }
}
