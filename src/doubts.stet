part of traces

// Checks a list of histories whose declarations store NaNs. src/mixing.stet says why it's needed.

// The declaration of the history at a position, which isn't `==` to the one that was called.
data Doubt<Action: Key + Copy + Owned, Kind: Key + Copy + Owned> {
  position: Size,
  theirs: Independence<Action, Kind>,
}

fn Independence.doubts_about(self, histories: [Trace<Action, Kind>]) -> List<Doubt<Action, Kind>> {
  claim every doubt in result { doubt.position < histories.size }
  claim every at, history in histories {
    self == history.independence or any doubt in result {
      doubt.position == at and identical(doubt.theirs, history.independence)
    }
  }

  var doubts = List<Doubt<Action, Kind>>()
  for position, history in histories {
    if self != history.independence {
      doubts.push(Doubt { position, theirs: history.independence })
    }
  }

  doubts
}

// Whether `treats_alike` holds of each declaration in doubt, for the actions of its own history
// together with those of any one other.
fn Independence.treats_list_alike(
  self,
  doubts: [Doubt<Action, Kind>],
  histories: [Trace<Action, Kind>],
) -> Bool {
  proved require every doubt in doubts { doubt.position < histories.size }
  claim if result {
    every doubt in doubts {
      every other in histories {
        @swaps_alike(doubt.theirs, other.some_order() + histories[doubt.position].some_order())
      }
    }
  }

  are_alike = @kinds_agree(doubts.filter(doubt => not @shares_kind_of(doubt.theirs)), histories)
    and @rules_agree(doubts.filter(doubt => not @shares_rule(doubt.theirs)), histories)

  // Without this step, the proof takes a long search in some programs.
  proof if are_alike {
    prove every doubt in doubts {
      every other in histories {
        @swaps_alike(doubt.theirs, other.some_order() + histories[doubt.position].some_order())
      }
    } by {
      @swaps_alike_by_parts(
        doubt.theirs,
        other.some_order(),
        histories[doubt.position].some_order(),
      )
    }
  }

  are_alike
}

// Each declaration is asked about an action once, however many histories have it.
fn Independence.kinds_agree(
  self,
  doubts: [Doubt<Action, Kind>],
  histories: [Trace<Action, Kind>],
) -> Bool {
  claim result == every doubt in doubts {
    every history in histories {
      every action in history.some_order() { @kind(action) == doubt.theirs.kind(action) }
    }
  }

  if doubts.is_empty() { return true }
  var seen = Set<Action>()
  for at, history in histories {
    invariant every action: Action {
      seen.has(action) == any earlier in 0..at { histories[earlier].some_order().has(action) }
    }

    seen.extend(history.order().slice())
  }

  seen.all(action => {
    kind = @kind_of(action)
    doubts.all(doubt => doubt.theirs.kind_of(action) == kind)
  })
}

// Each rule is asked about two kinds once, however many histories have them.
fn Independence.rules_agree(
  self,
  doubts: [Doubt<Action, Kind>],
  histories: [Trace<Action, Kind>],
) -> Bool {
  proved require every doubt in doubts { doubt.position < histories.size }
  claim if result {
    every doubt in doubts {
      every other in histories {
        @rules_alike(doubt.theirs, other.some_order() + histories[doubt.position].some_order())
      }
    }
  }

  if doubts.is_empty() { return true }
  kind_sets = histories.map(history => @kinds_in(history))
  if not @clears_every_kind(doubts, kind_sets) { return false }
  prove every doubt in doubts {
    every at, other in histories {
      @rules_alike(doubt.theirs, other.some_order() + histories[doubt.position].some_order())
    }
  } by {
    (own, own_kinds) = (histories[doubt.position].some_order(), kind_sets[doubt.position])
    @rules_alike_joined(doubt.theirs, other.some_order(), kind_sets[at], own, own_kinds)
  }

  true
}

fn Independence.kinds_in(self, history: Trace<Action, Kind>) -> Set<Kind> {
  claim @has_kinds_in(history.some_order(), result)

  Set.of(@kinds_of(history.order().slice()))
}

// Each history is given by the set of its kinds.
fn Independence.clears_every_kind(
  self,
  doubts: [Doubt<Action, Kind>],
  kind_sets: [Set<Kind>],
) -> Bool {
  proved require every doubt in doubts { doubt.position < kind_sets.size }
  claim if result {
    every doubt in doubts {
      every kinds in kind_sets {
        @rules_alike_between(doubt.theirs, kind_sets[doubt.position], kinds)
          and @rules_alike_between(doubt.theirs, kinds, kinds)
      }
    }
  }

  all_kinds = union_of(kind_sets, _ => true)
  all_kinds.all(kind => @clears_kind(kind, doubts, kind_sets, all_kinds))
}

// A kind is cleared if each rule in doubt picks the same partners for it as ours. A kind of that
// rule's own history meets every kind. Any other only meets its neighbors, which are the kinds that
// share a history with it.
fn Independence.clears_kind(
  self,
  kind: Kind,
  doubts: [Doubt<Action, Kind>],
  kind_sets: [Set<Kind>],
  all_kinds: Set<Kind>,
) -> Bool {
  proved require every doubt in doubts { doubt.position < kind_sets.size }
  claim if result {
    every doubt in doubts {
      every partner in all_kinds {
        if kind_sets[doubt.position].has(kind)
            or (any kinds in kind_sets { kinds.has(kind) and kinds.has(partner) }) {
          @independent_kinds(kind, partner) == doubt.theirs.independent_kinds(kind, partner)
        }
      }
    }
  }

  // If every history has this kind, the loop never reads its neighbors, so they aren't gathered.
  is_in_all = kind_sets.all(kinds => kinds.has(kind))
  neighbors = if is_in_all { Set<Kind>() } else { union_of(kind_sets, kinds => kinds.has(kind)) }
  for doubt in doubts {
    candidates = if kind_sets[doubt.position].has(kind) { all_kinds } else { neighbors }
    if not @picks_same_partners(doubt.theirs, kind, candidates) { return false }
  }

  true
}

fn union_of<Kind: Key + Copy + Owned>(
  sets: [Set<Kind>],
  is_wanted: fn(Set<Kind>) -> Bool,
) -> Set<Kind> {
  claim every kind: Kind {
    result.has(kind) == any set in sets { is_wanted(set) and set.has(kind) }
  }

  var union = Set<Kind>()
  for at, set in sets {
    invariant every kind: Kind {
      union.has(kind) == any n in 0..at { is_wanted(sets[n]) and sets[n].has(kind) }
    }

    if is_wanted(set) { union.add_all(set) }
  }

  union
}
