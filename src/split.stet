part of traces

// A history, reordered into what another has too, what it can add to that one without a conflict,
// and the rest. The first two are its greatest beginning that doesn't conflict with the other.
data Split<Action> { shared: List<Action>, added: List<Action>, blocked: List<Action> }

// An action that isn't shared is blocked if it can't swap with something that only the other
// history has, or with an earlier action that's blocked.
fn Independence.split(self, history: [Action], other: [Action]) -> Split<Action> {
  spec beginning = result.shared + result.added

  claim @keeps(history, [other], beginning, result.blocked)
  claim @is_common_extension(other + result.added, other, beginning)

  // The other may be many histories in one, and an overlap's time goes by the kinds on its left.
  Overlap { shared, left_rest, right_rest } = @overlap(history, other)
  var added = List<Action>(), blocked = List<Action>()
  var blocking_kinds = Set.of(@kinds_of(right_rest))
  proof @reflexive([])
  for at, action in left_rest {
    invariant @equivalent(left_rest[..at], added + blocked)
    invariant @all_independent(added, right_rest), @blocks_leaders(right_rest, blocked)
    invariant every x: Action {
      (@can_pass(right_rest, x) and @can_pass(blocked, x))
        == every kind in blocking_kinds { @independent_kinds(kind, @kind(x)) }
    }

    kind = @kind_of(action)
    is_free = blocking_kinds.all(blocking => @are_independent(blocking, kind))
    if is_free {
      proof @share_left(left_rest[..at], added, blocked, action)
      added.push(action)
    } else {
      proof {
        @append(left_rest[..at], added + blocked, [action])
        @still_blocked(right_rest, blocked, action)
      }

      blocked.push(action)
      blocking_kinds.add(kind)
    }
  }

  proof @split_is_greatest(history, other, shared, left_rest, right_rest, added, blocked)
  Split { shared, added, blocked }
}
