part of traces

spec fn Independence.first_dependent(
  self,
  firsts: [FirstOfKind<Action, Kind>],
  x: Action,
) -> Action? {
  firsts.first_where(first => not @independent_kinds(first.kind, @kind(x)))?.action
}

spec fn Independence.outlined_obstacle(self, part: Outline<Action, Kind>, x: Action) -> Action? {
  if part.leaders.has(x) { none } else { @first_dependent(part.firsts, x) }
}
