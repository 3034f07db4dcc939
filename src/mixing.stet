part of traces

// Traces of different declarations have no right answer when they're combined. A declaration that
// stores a NaN isn't `==` to any, even itself, and nothing else shows that two are the same value.
// So two of those are compared by what they say about the actions at hand.

fn check_same(are_same: Bool) {
  if not are_same {
    panic("these traces were made from different declarations of independence")
  }
}

fn Independence.stores_nan(self) -> Bool { self != self }

// Even if a NaN is in one of the two functions, the other may surely be the same.
fn Independence.shares_kind_of(self, other: Independence<Action, Kind>) -> Bool {
  @functions.is_kind_of_exact and @functions.kind_of == other.functions.kind_of
}

fn Independence.shares_rule(self, other: Independence<Action, Kind>) -> Bool {
  @functions.is_rule_exact and @functions.rule == other.functions.rule
}

fn Trace.has_same_independence(self, other: Trace<Action, Kind>) -> Bool {
  spec ours = @independence
  spec theirs = other.independence

  // One declaration is never taken for two.
  claim if identical(ours, theirs) or ours == theirs { result }

  // Two are only taken for one if both store a NaN, and they let the same actions swap.
  claim if result and ours != theirs {
    ours != ours
      and theirs != theirs
      and ours.swaps_alike(theirs, @some_order() + other.some_order())
  }

  if @independence == other.independence { return true }
  @independence.stores_nan()
    and other.independence.stores_nan()
    and @independence.agrees_with(other.independence, @order().slice() + other.order().slice())
}

// This isn't a `require`, since importers would be warned at each call that its test runs a loop.
// Each caller claims that it only returns if the declarations are the same.
fn Trace.check_same_independence(self, other: Trace<Action, Kind>) {
  check_same(@has_same_independence(other))
}

// Whether two declarations give these actions the same kinds, and let the same ones swap.
fn Independence.agrees_with(self, other: Independence<Action, Kind>, actions: [Action]) -> Bool {
  if not @shares_kind_of(other)
      and actions.any(action => @kind_of(action) != other.kind_of(action)) {
    return false
  }

  if @shares_rule(other) { return true }
  kinds = Set.of(@kinds_of(actions))
  kinds.all(kind => @rules_agree_on(other, kind, kinds))
}

fn Independence.rules_agree_on(
  self,
  other: Independence<Action, Kind>,
  kind: Kind,
  partners: Set<Kind>,
) -> Bool {
  partners.all(partner => @are_independent(kind, partner) == other.are_independent(kind, partner))
}

// Panics unless each history was made from this declaration. One that `==` leaves in doubt has to
// agree with this one wherever its history meets another.
fn Independence.check_declares_all(self, histories: [Trace<Action, Kind>]) {
  claim @declares_all(histories)

  var doubts = List<Doubt<Action, Kind>>()
  for position, history in histories {
    invariant every doubt in doubts { doubt.position < position }
    invariant every at in 0..position {
      self == histories[at].independence or any doubt in doubts {
        doubt.position == at and identical(doubt.theirs, histories[at].independence)
      }
    }

    if self != history.independence {
      doubts.push(Doubt { position, theirs: history.independence })
    }
  }

  if doubts.is_empty() { return }
  are_same = @stores_nan()
    and doubts.all(doubt => doubt.theirs.stores_nan())
    and @kinds_agree(doubts.filter(doubt => not @shares_kind_of(doubt.theirs)), histories)
    and @rules_agree(doubts.filter(doubt => not @shares_rule(doubt.theirs)), histories)
  check_same(are_same)
}

// The declaration of the history at a position.
data Doubt<Action: Key + Copy + Owned, Kind: Key + Copy + Owned> {
  position: Size,
  theirs: Independence<Action, Kind>,
}

// Each declaration is asked about an action once, however many histories have it.
fn Independence.kinds_agree(
  self,
  doubts: [Doubt<Action, Kind>],
  histories: [Trace<Action, Kind>],
) -> Bool {
  claim result == every doubt in doubts {
    every history in histories {
      every action in history.some_order() { @kind(action) == doubt.theirs.kind(action) }
    }
  }

  if doubts.is_empty() { return true }
  var seen = Set<Action>()
  for at, history in histories {
    invariant every action: Action {
      seen.has(action) == any earlier in 0..at { histories[earlier].some_order().has(action) }
    }

    seen.extend(history.order().slice())
  }

  seen.all(action => {
    kind = @kind_of(action)
    doubts.all(doubt => doubt.theirs.kind_of(action) == kind)
  })
}

// A declaration is asked about each kind of its own history with every kind, and about any other
// kind with those that share a history with it. It's asked once, however many histories have them.
fn Independence.rules_agree(
  self,
  doubts: [Doubt<Action, Kind>],
  histories: [Trace<Action, Kind>],
) -> Bool {
  proved require every doubt in doubts { doubt.position < histories.size }
  claim if result {
    every doubt in doubts {
      every other in histories {
        @rules_alike(doubt.theirs, other.some_order() + histories[doubt.position].some_order())
      }
    }
  }

  if doubts.is_empty() { return true }
  kind_sets = histories.map(history => @kinds_in(history))
  if not @rules_agree_among(doubts, kind_sets) { return false }
  prove every doubt in doubts {
    every at, other in histories {
      @rules_alike(doubt.theirs, other.some_order() + histories[doubt.position].some_order())
    }
  } by {
    (own, own_kinds) = (histories[doubt.position].some_order(), kind_sets[doubt.position])
    @rules_alike_joined(doubt.theirs, other.some_order(), kind_sets[at], own, own_kinds)
  }

  true
}

fn Independence.kinds_in(self, history: Trace<Action, Kind>) -> Set<Kind> {
  claim @has_kinds_in(history.some_order(), result)

  Set.of(@kinds_of(history.order().slice()))
}

fn Independence.rules_agree_among(
  self,
  doubts: [Doubt<Action, Kind>],
  kind_sets: [Set<Kind>],
) -> Bool {
  proved require every doubt in doubts { doubt.position < kind_sets.size }
  claim if result {
    every doubt in doubts {
      every kinds in kind_sets {
        @rules_alike_between(doubt.theirs, kind_sets[doubt.position], kinds)
          and @rules_alike_between(doubt.theirs, kinds, kinds)
      }
    }
  }

  all_kinds = union_of(kind_sets, _ => true)
  all_kinds.all(kind => @rules_agree_about(kind, doubts, kind_sets, all_kinds))
}

fn Independence.rules_agree_about(
  self,
  kind: Kind,
  doubts: [Doubt<Action, Kind>],
  kind_sets: [Set<Kind>],
  all_kinds: Set<Kind>,
) -> Bool {
  proved require every doubt in doubts { doubt.position < kind_sets.size }
  claim if result {
    every doubt in doubts {
      every partner in all_kinds {
        if kind_sets[doubt.position].has(kind)
            or (any kinds in kind_sets { kinds.has(kind) and kinds.has(partner) }) {
          @independent_kinds(kind, partner) == doubt.theirs.independent_kinds(kind, partner)
        }
      }
    }
  }

  is_in_all = kind_sets.all(kinds => kinds.has(kind))
  neighbors = if is_in_all { Set<Kind>() } else { union_of(kind_sets, kinds => kinds.has(kind)) }
  for doubt in doubts {
    partners = if kind_sets[doubt.position].has(kind) { all_kinds } else { neighbors }
    if not @rules_agree_on(doubt.theirs, kind, partners) { return false }
  }

  true
}

fn union_of<Kind: Key + Copy + Owned>(
  sets: [Set<Kind>],
  is_wanted: fn(Set<Kind>) -> Bool,
) -> Set<Kind> {
  claim every kind: Kind {
    result.has(kind) == any set in sets { is_wanted(set) and set.has(kind) }
  }

  var union = Set<Kind>()
  for at, set in sets {
    invariant every kind: Kind {
      union.has(kind) == any n in 0..at { is_wanted(sets[n]) and sets[n].has(kind) }
    }

    if is_wanted(set) { union.add_all(set) }
  }

  union
}
