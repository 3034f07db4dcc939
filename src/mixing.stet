part of traces

// Traces of different declarations have no right answer when they're combined. A declaration that
// stores a NaN isn't `==` to any, even itself, and nothing else shows that two are the same value.
// So two of those are compared by what they say about the actions at hand.
//
// For two traces, that's `treats_alike`. A list needs the same of each two histories, but calling
// it for each two would take quadratic time. So src/doubts.stet has `treats_list_alike`, which asks
// each question once. Two traces don't go that way, since its bookkeeping would slow them down.
// Both skip a function that src/exactness.stet shows to be the same in the two declarations.

fn check_same(are_same: Bool) {
  if not are_same {
    panic("these traces were made from different declarations of independence")
  }
}

fn Independence.stores_nan(self) -> Bool { self != self }

fn Trace.has_same_independence(self, other: Trace<Action, Kind>) -> Bool {
  spec ours = @independence
  spec theirs = other.independence

  // One declaration is never taken for two.
  claim if identical(ours, theirs) or ours == theirs { result }

  // Two are only taken for one if both store a NaN, and they let the same actions swap.
  claim if result and ours != theirs {
    ours != ours
      and theirs != theirs
      and ours.swaps_alike(theirs, @some_order() + other.some_order())
  }

  if @independence == other.independence { return true }
  @independence.stores_nan()
    and other.independence.stores_nan()
    and @independence.treats_alike(other.independence, @order().slice() + other.order().slice())
}

// This isn't a `require`, since importers would be warned at each call that its test runs a loop.
// Each caller claims that it only returns if the declarations are the same.
fn Trace.check_same_independence(self, other: Trace<Action, Kind>) {
  check_same(@has_same_independence(other))
}

// Panics unless each history was made from this declaration. One that `==` leaves in doubt has to
// agree with this one wherever its history meets another.
fn Independence.check_declares_all(self, histories: [Trace<Action, Kind>]) {
  claim @declares_all(histories)

  doubts = @doubts_about(histories)
  if doubts.is_empty() { return }
  are_same = @stores_nan()
    and doubts.all(doubt => doubt.theirs.stores_nan())
    and @treats_list_alike(doubts, histories)
  check_same(are_same)
}

// Whether two declarations give these actions the same kinds, and let the same ones swap.
fn Independence.treats_alike(self, other: Independence<Action, Kind>, actions: [Action]) -> Bool {
  if not @shares_kind_of(other)
      and actions.any(action => @kind_of(action) != other.kind_of(action)) {
    return false
  }

  if @shares_rule(other) { return true }
  kinds = Set.of(@kinds_of(actions))
  kinds.all(kind => @picks_same_partners(other, kind, kinds))
}

// Whether two rules let one kind swap with the same ones among some candidates.
fn Independence.picks_same_partners(
  self,
  other: Independence<Action, Kind>,
  kind: Kind,
  candidates: Set<Kind>,
) -> Bool {
  candidates.all(partner => @are_independent(kind, partner) == other.are_independent(kind, partner))
}
