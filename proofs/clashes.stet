part of traces

spec fn Independence.first_dependent(
  self,
  firsts: [FirstOfKind<Action, Kind>],
  x: Action,
) -> Action? {
  firsts.first_where(first => not @independent_kinds(first.kind, @kind(x)))?.action
}

spec fn Independence.outlined_obstacle(self, part: Outline<Action, Kind>, x: Action) -> Action? {
  if part.leaders.has(x) { none } else { @first_dependent(part.firsts, x) }
}

spec fn Independence.outlined_entries(
  self,
  parts: [Outline<Action, Kind>],
  position: Int,
  action: Action,
) -> [Entry<Action>] {
  last = parts.last() else return []
  earlier = @outlined_entries(parts[..parts.size - 1], position, action)
  other_action = @outlined_obstacle(last, action) else return earlier
  earlier + [Entry { position, action, other_position: parts.size - 1, other_action }]
}

proof fn Independence.outlined_entries_are_entries(
  self,
  outlines: [Outline<Action, Kind>],
  parts: [List<List<Action>>],
  position: Int,
  x: Action,
) {
  require outlines.size == parts.size
  require every at, rounds in parts { @outlined_obstacle(outlines[at], x) == @obstacle(rounds, x) }
  claim @outlined_entries(outlines, position, x) == @entries_of_action(parts, position, x)

  if parts.size > 0 {
    @outlined_entries_are_entries(outlines[..parts.size - 1], parts[..parts.size - 1], position, x)
  }
}

spec fn as_entries_of<Action: Key + Copy + Owned>(
  found: [Obstacle<Action>],
  position: Int,
  action: Action,
) -> [Entry<Action>] {
  found.map(other => Entry {
    position,
    action,
    other_position: other.position,
    other_action: other.action,
  })
}

// The obstacles in the parts that don't start with x.
spec fn sifted<Action: Key + Copy + Owned, Kind: Key + Copy + Owned>(
  found: [Obstacle<Action>],
  parts: [Outline<Action, Kind>],
  x: Action,
) -> [Obstacle<Action>] {
  found.filter(other => other.position < parts.size and not parts[other.position].leaders.has(x))
}

spec fn Independence.are_of_action(
  self,
  parts: [Outline<Action, Kind>],
  x: Action,
  found: [Obstacle<Action>],
) -> Bool {
  every position: Size {
    as_entries_of(found, position, x) == @outlined_entries(parts, position, x)
  }
}

spec fn Independence.are_of_kind(
  self,
  parts: [Outline<Action, Kind>],
  kind: Kind,
  found: [Obstacle<Action>],
) -> Bool {
  (every other in found { other.position < parts.size }) and every x: Action {
    if @kind(x) == some(kind) { @are_of_action(parts, x, sifted(found, parts, x)) }
  }
}

// An action clashes with a part exactly when it conflicts with it.
pub proof fn Independence.obstacle_is_conflict(
  self,
  log: [Action],
  rounds: [List<Action>],
  x: Action,
) {
  require @are_rounds(log, rounds)
  claim (@obstacle(rounds, x) is none) == @compatible([x], log)

  canonical = flattened(rounds)
  @first_round_leads(log, rounds, x)
  @rounds_replay(log, rounds)
  @grow_prefix(log, [], canonical, x)
  @same_conflicts(log, canonical, [x])
  @admits_if_compatible(canonical, x)
}

// An action that leads a held-back part can follow the merged history, as it can what was kept.
proof fn Independence.leader_follows_merged(
  self,
  beginning: [Action],
  rest: [Action],
  merged: [Action],
  x: Action,
) {
  require @is_prefix(beginning, merged), @can_lead(rest, x)
  require @all_independent(without_each(merged, beginning), rest)
  claim @is_prefix(beginning + [x], merged + [x])

  more = without_each(merged, beginning)
  @split_at_prefix(beginning, merged)
  @share_left(merged, beginning, more, x)
  @prefix_by(merged + [x], beginning + [x], more)
}

// If it conflicted with no held-back part, it would conflict with no log, and would have been kept.
proof fn Independence.leader_conflicts_with_part(
  self,
  logs: [List<Action>],
  beginnings: [List<Action>],
  merged: [Action],
  held_back: [List<Action>],
  at: Int,
  x: Action,
) {
  require @merges_by_keeping(logs, beginnings, merged, held_back), @is_undisputed(merged, logs)
  require 0 <= at < logs.size, @can_lead(held_back[at], x)
  claim not @is_undisputed([x], held_back)

  @rest_follows(logs[at], logs, beginnings[at], held_back[at], merged)
  @leader_follows_merged(beginnings[at], held_back[at], merged, x)
  @leader_is_disputed(logs[at], logs, beginnings[at], held_back[at], x)
  prove every n, log in logs {
    if @compatible([x], held_back[n]) { @compatible(beginnings[at] + [x], log) }
  } by {
    @rest_follows(log, logs, beginnings[n], held_back[n], merged)
    @compatible_after(merged, [x], held_back[n])
    @prefix_is_compatible(beginnings[at] + [x], merged + [x], merged + held_back[n])
  }
}

proof fn Independence.action_is_listed(
  self,
  parts: [List<List<Action>>],
  position: Int,
  x: Action,
) {
  claim if (any rounds in parts { @obstacle(rounds, x) is not none }) {
    has_entry(@entries_of_action(parts, position, x), position, x)
  }

  if parts.size > 0 { @action_is_listed(parts[..parts.size - 1], position, x) }
}

proof fn Independence.actions_are_listed(
  self,
  parts: [List<List<Action>>],
  position: Int,
  actions: [Action],
  x: Action,
) {
  require actions.has(x), has_entry(@entries_of_action(parts, position, x), position, x)
  claim has_entry(@entries_of_actions(parts, position, actions), position, x)

  if actions[actions.size - 1] != x {
    @actions_are_listed(parts, position, actions[..actions.size - 1], x)
  }
}

proof fn Independence.parts_are_listed(
  self,
  parts: [List<List<Action>>],
  count: Int,
  position: Int,
  x: Action,
) {
  require 0 <= position < count <= parts.size, first_round(parts[position]).has(x)
  require has_entry(@entries_of_action(parts, position, x), position, x)
  claim has_entry(@entries(parts, count), position, x)

  if position < count - 1 {
    @parts_are_listed(parts, count - 1, position, x)
  } else {
    @actions_are_listed(parts, position, first_round(parts[position]).deduped(), x)
  }
}

// Every action in the first round of a held-back part has a clash, however the rounds are sorted.
pub proof fn Independence.leader_has_entry(
  self,
  logs: [List<Action>],
  merged: [Action],
  held_back: [List<Action>],
  parts: [List<List<Action>>],
  at: Int,
  x: Action,
) {
  require @is_merge(logs, merged, held_back), @is_undisputed(merged, logs)
  require parts.size == held_back.size, every n, log in held_back { @are_rounds(log, parts[n]) }
  require 0 <= at < parts.size, @is_prefix([x], held_back[at])
  claim has_entry(@entries(parts, parts.size), at, x)

  @grow_prefix(held_back[at], [], held_back[at], x)
  prove every chosen: Kept<Action> {
    if @merges_by_keeping(logs, chosen.beginnings, merged, held_back) {
      not @is_undisputed([x], held_back)
    }
  } by {
    @leader_conflicts_with_part(logs, chosen.beginnings, merged, held_back, at, x)
  }

  prove every n, log in held_back { (@obstacle(parts[n], x) is none) == @compatible([x], log) } by {
    @obstacle_is_conflict(log, parts[n], x)
  }

  @first_round_leads(held_back[at], parts[at], x)
  @action_is_listed(parts, at, x)
  @parts_are_listed(parts, parts.size, at, x)
}

pub proof fn Independence.same_sorted_parts<Action: Key + Copy + Owned, Kind: Key + Copy + Owned, SortKey: Ordered>(
  self,
  u: [List<Action>],
  v: [List<Action>],
  of_u: [List<List<Action>>],
  of_v: [List<List<Action>>],
  key: fn(Action) -> SortKey,
) {
  require @each_equivalent(u, v), @are_sorted_parts(u, of_u, key), @are_sorted_parts(v, of_v, key)
  claim of_u == of_v

  prove every at, rounds in of_u { rounds == of_v[at] } by {
    @same_sorted_rounds(u[at], v[at], rounds, of_v[at], key)
  }
}
