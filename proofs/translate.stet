part of traces

// A translated trace is one of the original's orders, with each action replaced where it stands.

// The actions, in the order that their translations have been given.
spec fn originals<Action: Key + Copy + Owned, NewAction: Key + Copy + Owned>(
  actions: [Action],
  translation: fn(Action) -> NewAction,
  translated: [NewAction],
) -> [Action] {
  decreases translated.size
  claim if is_permutation(translated, actions.map(translation)) {
    is_permutation(result, actions) and result.map(translation) == translated
  }

  first = translated.first() else return []
  at = actions.map(translation).find(first) else return []
  [actions[at]] + originals(actions.without(at), translation, translated[1..])
}

proof fn translate_joined<Action: Key + Copy + Owned, NewAction: Key + Copy + Owned>(
  rounds: [List<Action>],
  translation: fn(Action) -> NewAction,
  translated: [List<NewAction>],
) {
  require rounds.size == translated.size
  require every n, round in rounds { round.map(translation) == translated[n] }
  claim flattened(rounds).map(translation) == flattened(translated)

  last = rounds.size - 1
  if last >= 0 {
    translate_joined(rounds[..last], translation, translated[..last])
  }
}

proof fn Independence.translated_rounds_replay<Action: Key + Copy + Owned, Kind: Key + Copy + Owned, NewAction: Key + Copy + Owned, SortKey: Ordered>(
  self,
  sequence: [Action],
  translation: fn(Action) -> NewAction,
  translated: [List<NewAction>],
  key: fn(NewAction) -> SortKey,
) {
  require @are_translated_rounds(sequence, translation, translated, key)
  claim @is_translation(sequence, translation, flattened(translated))
  claim is_permutation(flattened(translated), sequence.map(translation))

  rounds = range_list(0, translated.size)
    .map(n => originals(@in_round(sequence, n), translation, translated[n]))
  order = Sequence { actions: flattened(rounds) }
  @rounds_replay(sequence, rounds)
  translate_joined(rounds, translation, translated)
  @same_actions(sequence, order.actions)
}

proof fn Independence.translated_ties_are_found<Action: Key + Copy + Owned, Kind: Key + Copy + Owned, NewAction: Key + Copy + Owned, NewKind: Key + Copy + Owned, SortKey: Ordered>(
  self,
  sequence: [Action],
  translation: fn(Action) -> NewAction,
  to: Independence<NewAction, NewKind>,
  rounds: [List<NewAction>],
  key: fn(NewAction) -> SortKey,
) {
  require @are_translated_rounds(sequence, translation, rounds, key),
    rounds.size <= Size.max_items()
  claim @has_translated_tie(sequence, translation, to, key)
    == any round in rounds { to.any_dependent_tie(round, key) }

  prove every n: Size {
    to.any_dependent_tie(@in_round(sequence, n).map(translation), key)
      == (n < rounds.size and to.any_dependent_tie(rounds[n], key))
  }
}

proof fn swap_keeps_copies<Action: Key + Copy + Owned>(
  u: [Action],
  v: [Action],
  at: Int,
  x: Action,
  y: Action,
) {
  require 0 <= at < u.size - 1, v == u[..at] + [u[at + 1], u[at]] + u[at + 2..]
  require (u[at], u[at + 1]) != (x, y), (u[at], u[at + 1]) != (y, x)
  claim copies_of(v, x, y) == copies_of(u, x, y)
}

proof fn Independence.swaps_keep_order<Action: Key + Copy + Owned, Kind: Key + Copy + Owned, NewAction: Key + Copy + Owned>(
  self,
  u: [Action],
  positions: [Int],
  translation: fn(Action) -> NewAction,
  x: NewAction,
  y: NewAction,
) {
  require @originals_depend(u, translation, x, y)
  claim copies_of(@after_swaps(u, positions).map(translation), x, y)
    == copies_of(u.map(translation), x, y)

  if positions.last() is some(at) {
    earlier = positions[..positions.size - 1]
    v = @after_swaps(u, earlier)
    @swaps_keep_order(u, earlier, translation, x, y)
    @swaps_keep_actions(u, earlier)
    if 0 <= at < v.size - 1 and @independent(v[at], v[at + 1]) {
      swap_keeps_copies(v.map(translation), @after_swap(v, at).map(translation), at, x, y)
    }
  }
}

// Two translations come in the same order however the originals are swapped, if those can't swap.
pub proof fn Independence.same_order<Action: Key + Copy + Owned, Kind: Key + Copy + Owned, NewAction: Key + Copy + Owned>(
  self,
  u: [Action],
  v: [Action],
  translation: fn(Action) -> NewAction,
  x: NewAction,
  y: NewAction,
) {
  require @equivalent(u, v), @originals_depend(u, translation, x, y)
  claim copies_of(v.map(translation), x, y) == copies_of(u.map(translation), x, y)

  prove every swaps: Swaps {
    if @after_swaps(u, swaps.positions) == v {
      copies_of(v.map(translation), x, y) == copies_of(u.map(translation), x, y)
    }
  } by {
    @swaps_keep_order(u, swaps.positions, translation, x, y)
  }
}
