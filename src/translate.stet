part of traces

// Replaces each action by its translation, in a trace of the given declaration. The translation and
// the key must depend only on their argument, which isn't checked.
//
// Translations that can't swap need an order, even if their actions had none. So this goes round by
// round, and sorts each round's translations by `key`, which can be left out if they have a `<`. It
// only fails if two different ones can't swap and their keys tie, so never without a key.
pub fn Trace.translate<Action: Key + Copy + Owned, Kind: Key + Copy + Owned, NewAction: Key + Copy + Owned, NewKind: Key + Copy + Owned, SortKey: Ordered>(
  self,
  translation: fn(Action) -> NewAction,
  independence: Independence<NewAction, NewKind>,
  key: fn(NewAction) -> SortKey = itself,
) -> Trace<NewAction, NewKind> fails TiedKeys {
  rounds = @independence.schedule(@sequence).map(round => round.map(translation).sorted_by(key))
  if rounds.any(round => independence.has_dependent_tie(round, key)) { fail TiedKeys {} }
  independence.trace(rounds.flat_map(round => round))
}

// Whether two different actions that can't swap have keys that tie. Ties are next to each other in
// a sorted list, so it's enough to compare each action with the latest of each kind.
fn Independence.has_dependent_tie<Action: Key + Copy + Owned, Kind: Key + Copy + Owned, SortKey: Ordered>(
  self,
  sorted: [Action],
  key: fn(Action) -> SortKey,
) -> Bool {
  keys = sorted.map(key)
  var latest = Map<Kind, Size>()
  for at, action in sorted {
    kind = @kind_of(action)
    for other_kind, other in latest {
      is_tied = keys_tie(keys[other], keys[at]) and sorted[other] != action
      if is_tied and not @are_independent(other_kind, kind) { return true }
    }

    latest[kind] = at
  }

  false
}
