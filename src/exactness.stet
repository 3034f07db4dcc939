part of traces

// A function is exact if any that's `==` to it surely gives the same answers, so that the check in
// src/mixing.stet needn't ask them. That's so if it stores nothing, or just pairs. Any other may
// tell 0.0 from -0.0, or go by the order of a Map, which `==` ignores.

// A declaration's functions, and which of them are exact.
type Functions<Action: Key + Copy + Owned, Kind: Key + Copy + Owned> {
  kind_of: fn(Action) -> Kind,
  rule: fn(Kind, Kind) -> Bool,
  is_kind_of_exact: Bool,
  is_rule_exact: Bool,
}
  claim if @is_kind_of_exact { is_bare("{@kind_of}") }
  claim if @is_rule_exact { is_bare("{@rule}") or is_exact(Rule { holds: @rule }) }

Functions is Equal

fn Functions.of_pairs(
  take kind_of: fn(Action) -> Kind,
  take pairs: Pairs<Kind>,
) -> Functions<Action, Kind> {
  is_kind_of_exact = stores_nothing("{kind_of}")
  Functions { kind_of, rule: is_listed(pairs, _, _), is_kind_of_exact, is_rule_exact: true }
}

fn Functions.of_rule(
  take kind_of: fn(Action) -> Kind,
  take rule: fn(Kind, Kind) -> Bool,
) -> Functions<Action, Kind> {
  is_kind_of_exact = stores_nothing("{kind_of}")
  is_rule_exact = stores_nothing("{rule}")
  Functions { kind_of, rule, is_kind_of_exact, is_rule_exact }
}

// Printing is the only way to see into a function. It shows "…" for each argument that's stored.
fn stores_nothing(shown: Str) -> Bool { not shown.contains("…") }

// Even if a NaN is in one of the two functions, the other may surely be the same.
fn Independence.shares_kind_of(self, other: Independence<Action, Kind>) -> Bool {
  claim if result and @bare_functions_agree(other) {
    every action: Action { @kind(action) == other.kind(action) }
  }

  @functions.is_kind_of_exact and @functions.kind_of == other.functions.kind_of
}

fn Independence.shares_rule(self, other: Independence<Action, Kind>) -> Bool {
  claim if result and @bare_functions_agree(other) {
    every a: Kind {
      every b: Kind { @independent_kinds(a, b) == other.independent_kinds(a, b) }
    }
  }

  @functions.is_rule_exact and @functions.rule == other.functions.rule
}
