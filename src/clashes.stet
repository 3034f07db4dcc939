part of traces

// One reason that a merge holds work back. The held-back part at `position` starts with `action`.
// The one at `other_position` doesn't, and `other_action` is the first in its canonical order that
// can't swap with it.
pub data Clash<Action: Key + Copy + Owned> {
  position: Size,
  action: Action,
  other_position: Size,
  other_action: Action,
}

// Says why `merge` holds work back. There's an entry for each different action in the first round
// of a held-back part, and each part that it clashes with. They're sorted by position, then by
// action, and then by the other position.
pub fn Independence.clashes<Action: Key + Copy + Owned + Ordered, Kind: Key + Copy + Owned>(
  self,
  histories: [Trace<Action, Kind>],
) -> List<Clash<Action>> {
  @clashes_among(@merge(histories).held_back.map(part => part.rounds()))
}

// Like `clashes`, for actions that have no order of their own. It fails if `rounds_by` fails for
// any held-back part.
pub fn Independence.clashes_by<Action: Key + Copy + Owned, Kind: Key + Copy + Owned, SortKey: Ordered>(
  self,
  histories: [Trace<Action, Kind>],
  key: fn(Action) -> SortKey,
) -> List<Clash<Action>> fails TiedKeys {
  @clashes_among(@merge(histories).held_back.map(part => part.rounds_by(key)))
}

// Each held-back part is given by its sorted rounds.
fn Independence.clashes_among(self, parts: [List<List<Action>>]) -> List<Clash<Action>> {
  outlines = parts.map(rounds => @outline(rounds))
  var clashes = List<Clash<Action>>()
  for position, rounds in parts {
    for action in leaders(rounds) {
      for other_position, other in outlines {
        other_action = @first_obstacle(other, action) else continue
        clashes.push(Clash { position, action, other_position, other_action })
      }
    }
  }

  clashes
}

// The different actions in the first of some sorted rounds.
fn leaders<Action: Key + Copy + Owned>(rounds: [List<Action>]) -> List<Action> {
  var actions: List<Action> = rounds.first() else []
  actions.dedup()
  actions
}

// All that's needed to find an action's clash with a part, without going through the whole part.
data Outline<Action: Key + Copy + Owned, Kind: Key + Copy + Owned> {
  leaders: Set<Action>,
  // These are in the part's canonical order.
  first_of_each_kind: List<(Kind, Action)>,
}

fn Independence.outline(self, rounds: [List<Action>]) -> Outline<Action, Kind> {
  var first_of_each_kind = List<(Kind, Action)>(), seen = Set<Kind>()
  for action in rounds.flat_map(round => round) {
    kind = @kind_of(action)
    if seen.has(kind) { continue }
    seen.add(kind)
    first_of_each_kind.push((kind, action))
  }

  Outline { leaders: Set.of(leaders(rounds)), first_of_each_kind }
}

// A part's first action that this one can't swap with, unless the part starts with this one.
fn Independence.first_obstacle(self, part: Outline<Action, Kind>, action: Action) -> Action? {
  if part.leaders.has(action) { return none }
  kind = @kind_of(action)
  (_, obstacle) =
    try part.first_of_each_kind.first_where(first => not @are_independent(first.0, kind))
  obstacle
}
