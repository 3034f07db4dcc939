part of traces

// Says which actions can swap places when they're adjacent. Each action has a kind, and the kinds
// decide. Calls take time in proportion to the number of different kinds in a trace, so leave out
// of a kind whatever doesn't affect swapping, such as an amount or a timestamp.
pub type Independence<Action: Key + Copy + Owned, Kind: Key + Copy + Owned> {
  // The functions may store large tables, so all of a declaration's traces share one copy.
  functions: Frozen<Functions<Action, Kind>>,
}

Independence is Equal

// Declares that the kinds in each pair are independent, in either order, and that no others are.
// To let two actions of one kind swap, pair that kind with itself.
pub fn Independence.of_pairs(
  take kind_of: fn(Action) -> Kind,
  pairs: [(Kind, Kind)],
) -> Independence<Action, Kind> {
  claim every a: Action {
    every b: Action {
      if kind_of(a) returns _ and kind_of(b) returns _ {
        result.can_swap(a, b)
          == (pairs.has((kind_of(a), kind_of(b))) or pairs.has((kind_of(b), kind_of(a))))
      }
    }
  }

  Independence { functions: Frozen.of(Functions.of_pairs(kind_of, Pairs.of(pairs))) }
}

// Declares that two kinds are independent if the rule holds of them in both orders. So a one-sided
// rule, such as "the first writes nothing that the second uses", is safe.
pub fn Independence.of_rule(
  take kind_of: fn(Action) -> Kind,
  take rule: fn(Kind, Kind) -> Bool,
) -> Independence<Action, Kind> {
  claim every a: Action {
    every b: Action {
      if kind_of(a) returns _
          and kind_of(b) returns _
          and rule(kind_of(a), kind_of(b)) returns _
          and rule(kind_of(b), kind_of(a)) returns _ {
        result.can_swap(a, b) == (rule(kind_of(a), kind_of(b)) and rule(kind_of(b), kind_of(a)))
      }
    }
  }

  Independence { functions: Frozen.of(Functions.of_rule(kind_of, rule)) }
}

// Pass this as `kind_of` when each action is a kind of its own.
pub fn itself<Action: Copy + Owned>(action: Action) -> Action { action }

// Whether two actions can swap places when they're adjacent.
pub fn Independence.can_swap(self, a: Action, b: Action) -> Bool {
  claim result == @independent(a, b)

  @are_independent(@kind_of(a), @kind_of(b))
}

// Whether each action on the left can swap with each on the right.
fn Independence.can_all_swap(self, left: [Action], right: [Action]) -> Bool {
  claim result == @all_independent(left, right)

  left_kinds = Set.of(@kinds_of(left))
  right_kinds = Set.of(@kinds_of(right))
  left_kinds.all(a => right_kinds.all(b => @are_independent(a, b)))
}

fn Independence.kind_of(self, action: Action) -> Kind { @functions.kind_of(action) }

fn Independence.kinds_of(self, actions: [Action]) -> List<Kind> {
  actions.map(action => @kind_of(action))
}

fn Independence.are_independent(self, a: Kind, b: Kind) -> Bool {
  @functions.rule(a, b) and @functions.rule(b, a)
}
