part of traces

// Two sequences, each reordered to begin with all that they can both begin with.
data Overlap<Action> { shared: List<Action>, left_rest: List<Action>, right_rest: List<Action> }

// Goes through `left` in order. An action is shared if it can pass all that's been left behind
// there, and can also move to the front of what remains of `right`.
fn Independence.overlap(self, left: [Action], right: [Action]) -> Overlap<Action> {
  var shared = List<Action>(), left_rest = List<Action>(), kinds_left_behind = Set<Kind>()
  var remainder = Remainder.new(self, right)
  for action in left {
    kind = @kind_of(action)
    is_free = kinds_left_behind.all(earlier => @are_independent(earlier, kind))
    if is_free and remainder.remove_leading(self, action) {
      shared.push(action)
    } else {
      left_rest.push(action)
      kinds_left_behind.add(kind)
    }
  }

  Overlap { shared, left_rest, right_rest: remainder.actions() }
}
