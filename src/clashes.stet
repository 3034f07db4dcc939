part of traces

// One reason that a merge holds work back. The held-back part at `position` starts with `action`.
// The one at `other_position` doesn't, and `other_action` is the first in its canonical order that
// can't swap with it.
pub data Clash<Action: Key + Copy + Owned> {
  position: Size,
  action: Action,
  other_position: Size,
  other_action: Action,
}

// Says why `merge` holds work back. There's an entry for each different action in the first round
// of a held-back part, and each part that it clashes with. They're sorted by position, then by
// action, and then by the other position.
pub fn Independence.clashes<Action: Key + Copy + Owned + Ordered, Kind: Key + Copy + Owned>(
  self,
  histories: [Trace<Action, Kind>],
) -> List<Clash<Action>> {
  claim as_entries(result)
    == @entries(@merge(histories).held_back.map(part => part.rounds()), histories.size)
  claim @declares_all(histories)

  @clashes_among(@merge(histories).held_back.map(part => part.rounds()))
}

// Like `clashes`, for actions that have no order of their own. It fails if `rounds_by` fails for
// any held-back part.
pub fn Independence.clashes_by<Action: Key + Copy + Owned, Kind: Key + Copy + Owned, SortKey: Ordered>(
  self,
  histories: [Trace<Action, Kind>],
  key: fn(Action) -> SortKey,
) -> List<Clash<Action>> fails TiedKeys {
  spec held_back = logs_of(@merge(histories).held_back)

  claim @declares_all(histories)
  claim fails == any part in held_back { @has_tie(part, key) }
  claim if succeeds {
    any sorted: List<List<List<Action>>> {
      @are_sorted_parts(held_back, sorted, key)
        and as_entries(result) == @entries(sorted, sorted.size)
    }
  }

  parts = @merge(histories).held_back.map(part => part.rounds_by(key))
  @clashes_among(parts)
}

// Each held-back part is given by its sorted rounds.
fn Independence.clashes_among(self, parts: [List<List<Action>>]) -> List<Clash<Action>> {
  claim as_entries(result) == @entries(parts, parts.size)

  outlines = parts.map(rounds => @outline(rounds))
  var clashes = List<Clash<Action>>()
  for position, rounds in parts {
    invariant as_entries(clashes) == @entries(parts, position)

    spec of_earlier_parts = as_entries(clashes)
    actions = leaders(rounds)
    for at, action in actions {
      invariant as_entries(clashes)
        == of_earlier_parts + @entries_of_actions(parts, position, actions[..at])

      spec of_earlier_actions = as_entries(clashes)
      for other_position, other in outlines {
        invariant as_entries(clashes)
          == of_earlier_actions + @entries_of_action(parts[..other_position], position, action)

        other_action = @first_obstacle(other, action) else continue
        clashes.push(Clash { position, action, other_position, other_action })
      }
    }
  }

  clashes
}

// The different actions in the first of some sorted rounds.
fn leaders<Action: Key + Copy + Owned>(rounds: [List<Action>]) -> List<Action> {
  claim result == first_round(rounds).deduped()

  var actions: List<Action> = rounds.first() else []
  actions.dedup()
  actions
}

// All that's needed to find an action's clash with a part, without going through the whole part.
data Outline<Action: Key + Copy + Owned, Kind: Key + Copy + Owned> {
  leaders: Set<Action>,
  // These are in the part's canonical order.
  firsts: List<FirstOfKind<Action, Kind>>,
}

data FirstOfKind<Action: Key + Copy + Owned, Kind: Key + Copy + Owned> {
  kind: Kind,
  action: Action,
}

fn Independence.outline(self, rounds: [List<Action>]) -> Outline<Action, Kind> {
  claim every x: Action { @outlined_obstacle(result, x) == @obstacle(rounds, x) }

  actions = rounds.flat_map(round => round)
  var firsts = List<FirstOfKind<Action, Kind>>(), seen = Set<Kind>()
  for at, action in actions {
    invariant every kind in seen {
      any first in firsts { first.kind == kind }
    }

    invariant every x: Action {
      @first_dependent(firsts, x) == actions[..at].first_where(other => not @independent(other, x))
    }

    kind = @kind_of(action)
    if seen.has(kind) { continue }
    seen.add(kind)
    firsts.push(FirstOfKind { kind, action })
  }

  Outline { leaders: Set.of(leaders(rounds)), firsts }
}

// A part's first action that this one can't swap with, unless the part starts with this one.
fn Independence.first_obstacle(self, part: Outline<Action, Kind>, action: Action) -> Action? {
  claim result == @outlined_obstacle(part, action)

  if part.leaders.has(action) { return none }
  kind = @kind_of(action)
  part.firsts.first_where(first => not @are_independent(first.kind, kind))?.action
}
