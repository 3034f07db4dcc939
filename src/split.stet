part of traces

// A history, reordered into what another has too, what it can add to that one without a conflict,
// and the rest. The first two are its greatest beginning that doesn't conflict with the other.
data Split<Action> { shared: List<Action>, added: List<Action>, blocked: List<Action> }

// An action that isn't shared is blocked if it can't swap with something that only the other
// history has, or with an earlier action that's blocked.
fn Independence.split(self, history: [Action], other: [Action]) -> Split<Action> {
  // The other may be many histories in one, and an overlap's time goes by the kinds on its left.
  Overlap { shared, left_rest, right_rest } = @overlap(history, other)
  var added = List<Action>(), blocked = List<Action>()
  var blocking_kinds = Set.of(@kinds_of(right_rest))
  for action in left_rest {
    kind = @kind_of(action)
    if blocking_kinds.all(blocking => @are_independent(blocking, kind)) {
      added.push(action)
    } else {
      blocked.push(action)
      blocking_kinds.add(kind)
    }
  }

  Split { shared, added, blocked }
}
