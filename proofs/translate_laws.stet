part of traces

// Equivalent sequences have the same rounds, so they have equivalent translations.

// Two sorted orders differ only among actions that tie, and those can swap.
proof fn Independence.reorder_ties<Action: Key + Copy + Owned, Kind: Key + Copy + Owned, SortKey: Ordered>(
  self,
  u: [Action],
  v: [Action],
  key: fn(Action) -> SortKey,
) {
  require is_permutation(u, v), is_sorted_by(u, key), is_sorted_by(v, key)
  require not @any_dependent_tie(u, key)
  decreases v.size
  claim @equivalent(u, v)

  if v.first() is some(x) and u.find(x) is some(at) {
    // x comes first in one sorted order, so all that's before it in the other ties with it.
    prove every i in 0..at { v.has(u[i]) and are_tied(u[i], x, key) }
    @move_past(u[..at], x)
    @append(u[..at] + [x], [x] + u[..at], u[at + 1..])
    @reorder_ties(u.without(at), v[1..], key)
    @replace_rest(u, [x], u.without(at), v[1..])
  }
}

pub proof fn Independence.same_translated_ties<Action: Key + Copy + Owned, Kind: Key + Copy + Owned, NewAction: Key + Copy + Owned, NewKind: Key + Copy + Owned, SortKey: Ordered>(
  self,
  u: [Action],
  v: [Action],
  translation: fn(Action) -> NewAction,
  to: Independence<NewAction, NewKind>,
  key: fn(NewAction) -> SortKey,
) {
  require @equivalent(u, v)
  claim @has_translated_tie(u, translation, to, key) == @has_translated_tie(v, translation, to, key)

  prove every n: Size {
    to.any_dependent_tie(@in_round(u, n).map(translation), key)
      == to.any_dependent_tie(@in_round(v, n).map(translation), key)
  } by {
    @same_round(u, v, n)
  }
}

pub proof fn Independence.same_translation<Action: Key + Copy + Owned, Kind: Key + Copy + Owned, NewAction: Key + Copy + Owned, NewKind: Key + Copy + Owned, SortKey: Ordered>(
  self,
  u: [Action],
  v: [Action],
  translation: fn(Action) -> NewAction,
  to: Independence<NewAction, NewKind>,
  of_u: [List<NewAction>],
  of_v: [List<NewAction>],
  key: fn(NewAction) -> SortKey,
) {
  require @equivalent(u, v), not @has_translated_tie(u, translation, to, key)
  require @are_translated_rounds(u, translation, of_u, key), of_u.size <= Size.max_items()
  require @are_translated_rounds(v, translation, of_v, key)
  claim to.equivalent(flattened(of_u), flattened(of_v))

  prove of_u.size == of_v.size by {
    @later_round_is_empty(u, u.size, of_u.size)
    @later_round_is_empty(v, v.size, of_v.size)
    @same_round(u, v, min(of_u.size, of_v.size))
  }

  prove every n, round in of_u { to.equivalent(round, of_v[n]) } by {
    @same_round(u, v, n)  // So the two are sorted orders of the same translations.
    permutation_map(@in_round(u, n), @in_round(v, n), translation)
    to.reorder_ties(round, of_v[n], key)
  }

  to.join_equivalent(of_u, of_v)
}
