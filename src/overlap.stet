part of traces

// Two sequences, each reordered to begin with all that they can both begin with.
data Overlap<Action> { shared: List<Action>, left_rest: List<Action>, right_rest: List<Action> }

spec fn Independence.is_overlap(
  self,
  left: [Action],
  right: [Action],
  overlap: Overlap<Action>,
) -> Bool {
  @equivalent(left, overlap.shared + overlap.left_rest)
    and @equivalent(right, overlap.shared + overlap.right_rest)
    and @diverge(overlap.left_rest, overlap.right_rest)
}

// Goes through `left` in order. An action is shared if it can pass all that's been left behind
// there, and can also move to the front of what remains of `right`.
fn Independence.overlap(self, left: [Action], right: [Action]) -> Overlap<Action> {
  claim @is_overlap(left, right, result)

  var shared = List<Action>(), left_rest = List<Action>(), kinds_left_behind = Set<Kind>()
  var remainder = Remainder { independence: self }
  remainder.extend(right)
  proof {
    @reflexive([])
    @reflexive(right)
  }

  for at, action in left {
    invariant identical(remainder.independence, self)
    invariant @equivalent(left[..at], shared + left_rest)
    invariant @equivalent(right, shared + remainder.remaining())
    invariant @diverge(left_rest, remainder.remaining())
    invariant every x: Action {
      @can_pass(left_rest, x)
        == every kind in kinds_left_behind { @independent_kinds(kind, @kind(x)) }
    }

    spec right_rest = remainder.remaining()
    kind = @kind_of(action)
    is_free = kinds_left_behind.all(earlier => @are_independent(earlier, kind))
    prove is_free == @can_pass(left_rest, action)
    if is_free and remainder.remove_leading(action) {
      proof {
        @share_left(left[..at], shared, left_rest, action)
        @share_right(right, shared, right_rest, action)
        @still_diverge(left_rest, right_rest, action)
      }

      shared.push(action)
    } else {
      proof {
        @append(left[..at], shared + left_rest, [action])
        @leave_behind(left_rest, right_rest, action)
      }

      left_rest.push(action)
      kinds_left_behind.add(kind)
    }
  }

  Overlap { shared, left_rest, right_rest: remainder.without_removed(right) }
}

fn Independence.overlap_of(
  self,
  left: Trace<Action, Kind>,
  right: Trace<Action, Kind>,
) -> Overlap<Action> {
  @overlap(left.order().slice(), right.order().slice())
}

// Returns what follows `left` in its common extension with `right`, or none if they conflict.
fn Independence.missing_from(self, left: [Action], right: [Action]) -> List<Action>? {
  claim (result is not none) == @compatible(left, right)
  claim if result is some(missing) { @is_common_extension(left + missing, left, right) }

  Overlap { shared, left_rest, right_rest } = @overlap(left, right)
  proof @rests_decide_extension(left, right, shared, left_rest, right_rest)
  if not @can_all_swap(left_rest, right_rest) { return none }
  right_rest
}
