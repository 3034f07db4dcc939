part of traces

// Replaces each action by its translation, in a trace of the given declaration. The translation and
// the key must depend only on their argument, which isn't checked.
//
// Translations that can't swap need an order, even if their actions had none. So this goes round by
// round, and sorts each round's translations by `key`, which can be left out if they have a `<`. It
// only fails if two different ones can't swap and their keys tie, so never without a key.
pub fn Trace.translate<Action: Key + Copy + Owned, Kind: Key + Copy + Owned, NewAction: Key + Copy + Owned, NewKind: Key + Copy + Owned, SortKey: Ordered>(
  self,
  translation: fn(Action) -> NewAction,
  independence: Independence<NewAction, NewKind>,
  key: fn(NewAction) -> SortKey = itself,
) -> Trace<NewAction, NewKind> fails TiedKeys {
  claim fails == @independence.has_translated_tie(@some_order(), translation, independence, key)
  claim if succeeds { identical(result.independence, independence) }
  claim if succeeds {
    any sorted: List<List<NewAction>> {
      @independence.are_translated_rounds(@some_order(), translation, sorted, key)
        and result.some_order() == flattened(sorted)
    }
  }

  // Nothing is lost or invented, and no action overtakes one that it couldn't swap with.
  claim if succeeds {
    is_permutation(result.some_order(), @some_order().map(translation))
  }

  claim if succeeds {
    @independence.is_translation(@some_order(), translation, result.some_order())
  }

  rounds = @unsorted_rounds().map(round => round.map(translation).sorted_by(key))
  spec unsorted = @unsorted_rounds()

  // Without this step, the proof takes a long search.
  prove every n, round in rounds {
    is_permutation(round, @independence.in_round(@some_order(), n).map(translation))
  } by {
    permutation_map(unsorted[n], @independence.in_round(@some_order(), n), translation)
  }

  proof {
    @independence.translated_rounds_replay(@some_order(), translation, rounds, key)
    @independence.translated_ties_are_found(@some_order(), translation, independence, rounds, key)
  }

  if rounds.any(round => independence.has_dependent_tie(round, key)) { fail TiedKeys {} }
  independence.trace(rounds.flat_map(round => round))
}

// Whether two different actions that can't swap have keys that tie. Ties are next to each other in
// a sorted list, and it's enough to remember one action of each kind among them.
fn Independence.has_dependent_tie<Action: Key + Copy + Owned, Kind: Key + Copy + Owned, SortKey: Ordered>(
  self,
  sorted: [Action],
  key: fn(Action) -> SortKey,
) -> Bool {
  proved require is_sorted_by(sorted, key)
  claim result == @any_dependent_tie(sorted, key)

  keys = sorted.map(key)
  var tied = Map<Kind, Action>()
  for at, action in sorted {
    invariant not @any_dependent_tie(sorted[..at], key)
    invariant every k, other in tied {
      @kind(other) == some(k) and sorted[..at].has(other) and keys_tie(key(other), keys[at - 1])
    }

    invariant every i in 0..at {
      if keys_tie(keys[i], keys[at - 1]) { @kind(sorted[i]) is some(k) and tied.has(k) }
    }

    if at > 0 and not keys_tie(keys[at - 1], keys[at]) { tied.clear() }
    kind = @kind_of(action)
    if tied.any((k, other) => other != action and not @are_independent(k, kind)) { return true }
    tied[kind] = action
  }

  false
}
