part of traces

// One reason that a merge holds work back. The held-back part at `position` starts with `action`.
// The one at `other_position` doesn't, and `other_action` is the first in its canonical order that
// can't swap with it.
pub data Clash<Action: Key + Copy + Owned> {
  position: Size,
  action: Action,
  other_position: Size,
  other_action: Action,
}

// Says why `merge` holds work back. There's an entry for each different action in the first round
// of a held-back part, and each part that it clashes with. They're sorted by position, then by
// action, and then by the other position.
pub fn Independence.clashes<Action: Key + Copy + Owned + Ordered, Kind: Key + Copy + Owned>(
  self,
  histories: [Trace<Action, Kind>],
) -> List<Clash<Action>> {
  claim as_entries(result)
    == @entries(@merge(histories).held_back.map(part => part.rounds()), histories.size)
  claim @declares_all(histories)

  @clashes_among(@merge(histories).held_back.map(part => part.rounds()))
}

// Like `clashes`, for actions that have no order of their own. It fails if `rounds_by` fails for
// any held-back part.
pub fn Independence.clashes_by<Action: Key + Copy + Owned, Kind: Key + Copy + Owned, SortKey: Ordered>(
  self,
  histories: [Trace<Action, Kind>],
  key: fn(Action) -> SortKey,
) -> List<Clash<Action>> fails TiedKeys {
  spec held_back = logs_of(@merge(histories).held_back)

  claim @declares_all(histories)
  claim fails == any part in held_back { @has_tie(part, key) }
  claim if succeeds {
    any sorted: List<List<List<Action>>> {
      @are_sorted_parts(held_back, sorted, key)
        and as_entries(result) == @entries(sorted, sorted.size)
    }
  }

  parts = @merge(histories).held_back.map(part => part.rounds_by(key))
  @clashes_among(parts)
}

// Each held-back part is given by its sorted rounds.
fn Independence.clashes_among(self, parts: [List<List<Action>>]) -> List<Clash<Action>> {
  claim as_entries(result) == @entries(parts, parts.size)

  var obstacles = Obstacles { independence: self, outlines: parts.map(rounds => @outline(rounds)) }
  var clashes = List<Clash<Action>>()
  for position, rounds in parts {
    invariant as_entries(clashes) == @entries(parts, position)

    spec of_earlier_parts = as_entries(clashes)
    actions = leaders(rounds)
    for at, action in actions {
      invariant as_entries(clashes)
        == of_earlier_parts + @entries_of_actions(parts, position, actions[..at])

      spec of_earlier_actions = as_entries(clashes)
      proof @outlined_entries_are_entries(obstacles.outlines, parts, position, action)
      found = obstacles.of_action(action)
      prove as_entries_of(found, position, action) == @entries_of_action(parts, position, action)
      for n, other in found {
        invariant as_entries(clashes)
          == of_earlier_actions + as_entries_of(found[..n], position, action)

        clashes.push(Clash {
          position,
          action,
          other_position: other.position,
          other_action: other.action,
        })
      }
    }
  }

  clashes
}

// The different actions in the first of some sorted rounds.
fn leaders<Action: Key + Copy + Owned>(rounds: [List<Action>]) -> List<Action> {
  claim result == first_round(rounds).deduped()

  var actions: List<Action> = rounds.first() else []
  actions.dedup()
  actions
}

// All that's needed to find an action's clash with a part, without going through the whole part.
data Outline<Action: Key + Copy + Owned, Kind: Key + Copy + Owned> {
  leaders: Set<Action>,
  // These are in the part's canonical order.
  firsts: List<FirstOfKind<Action, Kind>>,
}

data FirstOfKind<Action: Key + Copy + Owned, Kind: Key + Copy + Owned> {
  kind: Kind,
  action: Action,
}

fn Independence.outline(self, rounds: [List<Action>]) -> Outline<Action, Kind> {
  claim every x: Action { @outlined_obstacle(result, x) == @obstacle(rounds, x) }

  actions = rounds.flat_map(round => round)
  var firsts = List<FirstOfKind<Action, Kind>>(), seen = Set<Kind>()
  for at, action in actions {
    invariant every kind in seen {
      any first in firsts { first.kind == kind }
    }

    invariant every x: Action {
      @first_dependent(firsts, x) == actions[..at].first_where(other => not @independent(other, x))
    }

    kind = @kind_of(action)
    if seen.has(kind) { continue }
    seen.add(kind)
    firsts.push(FirstOfKind { kind, action })
  }

  Outline { leaders: Set.of(leaders(rounds)), firsts }
}

// The first action of the part at a position that some other action can't swap with.
data Obstacle<Action: Key + Copy + Owned> { position: Size, action: Action }

// Many parts may start with one action, and one part with many actions of a kind. So the parts are
// only searched once for each kind, and what's found is only sifted once for each action.
type Obstacles<Action: Key + Copy + Owned, Kind: Key + Copy + Owned> {
  independence: Independence<Action, Kind>,
  outlines: List<Outline<Action, Kind>>,
  by_kind: Map<Kind, List<Obstacle<Action>>> = Map(),
  by_action: Map<Action, List<Obstacle<Action>>> = Map(),
}
  claim every kind, found in @by_kind { @independence.are_of_kind(@outlines, kind, found) }
  claim every action, found in @by_action { @independence.are_of_action(@outlines, action, found) }

// A part that starts with the action is no obstacle to it.
fn Obstacles.of_action(edit self, action: Action) -> List<Obstacle<Action>> {
  claim @independence.are_of_action(@outlines, action, result)
  claim identical(@independence, old @independence), identical(@outlines, old @outlines)

  if @by_action.get(action) is some(known) { return known }
  kind = @independence.kind_of(action)
  if not @by_kind.has(kind) { @by_kind[kind] = @independence.obstacles_to(kind, @outlines) }
  of_kind = @by_kind[kind]
  var found = List<Obstacle<Action>>()
  for at, other in of_kind {
    invariant found == sifted(of_kind[..at], @outlines, action)

    if not @outlines[other.position].leaders.has(action) { found.push(other) }
  }

  // If at most one part was left out, sifting again is as quick as copying.
  if found.size + 1 < of_kind.size { @by_action[action] = found }
  found
}

fn Independence.obstacles_to(
  self,
  kind: Kind,
  parts: [Outline<Action, Kind>],
) -> List<Obstacle<Action>> {
  claim @are_of_kind(parts, kind, result)

  var found = List<Obstacle<Action>>()
  for position, part in parts {
    invariant every other in found { other.position < position }
    invariant every x: Action {
      every n: Size {
        if @kind(x) == some(kind) {
          as_entries_of(sifted(found, parts, x), n, x) == @outlined_entries(parts[..position], n, x)
        }
      }
    }

    first = part.firsts.first_where(other => not @are_independent(other.kind, kind)) else continue
    found.push(Obstacle { position, action: first.action })
  }

  found
}
