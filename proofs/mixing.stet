part of traces

// Whether the other rule says what ours does, of the kinds that we give these actions.
spec fn Independence.rules_alike(
  self,
  other: Independence<Action, Kind>,
  actions: [Action],
) -> Bool {
  opaque
  every a in actions {
    every b in actions {
      @independent(a, b) == other.independent_kinds(@kind(a), @kind(b))
    }
  }
}

spec fn Independence.rules_alike_between(
  self,
  other: Independence<Action, Kind>,
  left: Set<Kind>,
  right: Set<Kind>,
) -> Bool {
  every a in left {
    every b in right { @independent_kinds(a, b) == other.independent_kinds(a, b) }
  }
}

spec fn Independence.has_kinds_in(self, actions: [Action], kinds: Set<Kind>) -> Bool {
  opaque
  every action in actions { @kind(action) is some(kind) and kinds.has(kind) }
}

proof fn Independence.rules_alike_joined(
  self,
  other: Independence<Action, Kind>,
  u: [Action],
  of_u: Set<Kind>,
  v: [Action],
  of_v: Set<Kind>,
) {
  require @has_kinds_in(u, of_u), @has_kinds_in(v, of_v), @rules_alike_between(other, of_v, of_u)
  require @rules_alike_between(other, of_u, of_u), @rules_alike_between(other, of_v, of_v)
  claim @rules_alike(other, u + v)
}

proof fn Independence.swaps_alike_by_parts(
  self,
  other: Independence<Action, Kind>,
  u: [Action],
  v: [Action],
) {
  require @shares_kind_of(other) or every action in u { @kind(action) == other.kind(action) }
  require @shares_kind_of(other) or every action in v { @kind(action) == other.kind(action) }
  require @shares_rule(other) or @rules_alike(other, u + v)
  claim @swaps_alike(other, u + v)
}
