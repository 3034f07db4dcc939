part of traces

// An action that led both would be undisputed, as all of the merged history is, and so be kept.
proof fn Independence.rest_follows(
  self,
  log: [Action],
  logs: [List<Action>],
  beginning: [Action],
  rest: [Action],
  merged: [Action],
) {
  require @keeps(log, logs, beginning, rest), @is_prefix(beginning, merged)
  require @is_undisputed(merged, logs), @compatible(merged, log)
  claim @is_common_extension(merged + rest, merged, log)
  claim @all_independent(without_each(merged, beginning), rest)

  more = without_each(merged, beginning)
  @split_at_prefix(beginning, merged)
  prove every x: Action {
    if @can_lead(rest, x) { not @can_lead(more, x) }
  } by {
    @grow_prefix(merged, beginning, more, x)
    if @can_lead(more, x) { @prefix_is_undisputed(beginning + [x], merged, logs) }
  }

  @rests_decide_extension(merged, log, beginning, more, rest)
}

pub proof fn Independence.held_back_follows(
  self,
  logs: [List<Action>],
  merged: [Action],
  held_back: [List<Action>],
  at: Int,
) {
  require @is_merge(logs, merged, held_back), @is_undisputed(merged, logs), 0 <= at < logs.size
  claim @is_common_extension(merged + held_back[at], merged, logs[at])

  prove every chosen: Kept<Action> {
    if @merges_by_keeping(logs, chosen.beginnings, merged, held_back) {
      @is_common_extension(merged + held_back[at], merged, logs[at])
    }
  } by {
    @rest_follows(logs[at], logs, chosen.beginnings[at], held_back[at], merged)
  }
}

// This doesn't name the kept beginnings, so it's the same for any list of the same histories.
spec fn Independence.extends_undisputed(self, whole: [Action], logs: [List<Action>]) -> Bool {
  every log in logs {
    every start: Sequence<Action> {
      if @is_prefix(start.actions, log) and @is_undisputed(start.actions, logs) {
        @is_prefix(start.actions, whole)
      }
    }
  }
}

proof fn Independence.kept_cover_undisputed(
  self,
  logs: [List<Action>],
  beginnings: [List<Action>],
  held_back: [List<Action>],
  whole: [Action],
) {
  require beginnings.size == logs.size, held_back.size == logs.size
  require every at, log in logs { @keeps(log, logs, beginnings[at], held_back[at]) }
  claim @extends_all(whole, beginnings) == @extends_undisputed(whole, logs)

  if @extends_all(whole, beginnings) {
    prove every at, log in logs {
      every start: Sequence<Action> {
        if @is_prefix(start.actions, log) and @is_undisputed(start.actions, logs) {
          @is_prefix(start.actions, whole)
        }
      }
    } by {
      @prefix_of_prefix(start.actions, beginnings[at], whole)
    }
  } else if @extends_undisputed(whole, logs) {
    // Each kept beginning is itself undisputed.
    prove every beginning in beginnings { @is_prefix(beginning, whole) }
  }
}

proof fn Independence.merged_is_least(
  self,
  logs: [List<Action>],
  merged: [Action],
  held_back: [List<Action>],
  rival: [Action],
) {
  require @is_merge(logs, merged, held_back)
  claim @extends_undisputed(merged, logs)
  claim if @extends_undisputed(rival, logs) { @is_prefix(merged, rival) }

  prove every chosen: Kept<Action> {
    if @merges_by_keeping(logs, chosen.beginnings, merged, held_back) {
      @extends_undisputed(merged, logs)
        and (@is_prefix(merged, rival) or not @extends_undisputed(rival, logs))
    }
  } by {
    @kept_cover_undisputed(logs, chosen.beginnings, held_back, merged)
  }
}

proof fn Independence.same_disputes(self, u: [List<Action>], v: [List<Action>], start: [Action]) {
  require @have_same_histories(u, v)
  claim @is_undisputed(start, u) == @is_undisputed(start, v)
  claim (any log in u { @is_prefix(start, log) }) == any log in v { @is_prefix(start, log) }

  prove every a in u {
    every b in v {
      if @equivalent(a, b) {
        @compatible(start, a) == @compatible(start, b)
          and @is_prefix(start, a) == @is_prefix(start, b)
      }
    }
  } by {
    @same_conflicts(a, b, start)
  }
}

proof fn Independence.extends_same_undisputed(
  self,
  u: [List<Action>],
  v: [List<Action>],
  whole: [Action],
) {
  require @have_same_histories(u, v)
  claim @extends_undisputed(whole, u) == @extends_undisputed(whole, v)

  prove every start: Sequence<Action> {
    @is_undisputed(start.actions, u) == @is_undisputed(start.actions, v)
      and (any log in u { @is_prefix(start.actions, log) })
        == any log in v { @is_prefix(start.actions, log) }
  } by {
    @same_disputes(u, v, start.actions)
  }
}

pub proof fn Independence.same_merged(
  self,
  u: [List<Action>],
  u_merged: [Action],
  u_parts: [List<Action>],
  v: [List<Action>],
  v_merged: [Action],
  v_parts: [List<Action>],
) {
  require @is_merge(u, u_merged, u_parts),
    @is_merge(v, v_merged, v_parts),
    @have_same_histories(u, v)
  claim @equivalent(u_merged, v_merged)

  @merged_is_least(u, u_merged, u_parts, v_merged)
  @merged_is_least(v, v_merged, v_parts, u_merged)
  @extends_same_undisputed(u, v, u_merged)
  @extends_same_undisputed(u, v, v_merged)
  @antisymmetric(u_merged, v_merged)  // Each is the least, so it begins the other.
}

proof fn Independence.same_kept(
  self,
  u: [Action],
  u_others: [List<Action>],
  u_kept: [Action],
  u_rest: [Action],
  v: [Action],
  v_others: [List<Action>],
  v_kept: [Action],
  v_rest: [Action],
) {
  require @keeps(u, u_others, u_kept, u_rest), @keeps(v, v_others, v_kept, v_rest)
  require @equivalent(u, v), @have_same_histories(u_others, v_others)
  claim @equivalent(u_kept, v_kept), @equivalent(u_rest, v_rest)

  @begins_kept(u, u_others, u_kept, u_rest, v_kept)
  @begins_kept(v, v_others, v_kept, v_rest, u_kept)
  @same_disputes(u_others, v_others, u_kept)
  @same_disputes(u_others, v_others, v_kept)
  @same_prefixes(u, v, u_kept)
  @antisymmetric(u_kept, v_kept)
  @same_rest(u, u_kept, u_rest, v, v_kept, v_rest)
}

pub proof fn Independence.same_held_back(
  self,
  u: [List<Action>],
  u_merged: [Action],
  u_parts: [List<Action>],
  v: [List<Action>],
  v_merged: [Action],
  v_parts: [List<Action>],
  i: Int,
  j: Int,
) {
  require @is_merge(u, u_merged, u_parts),
    @is_merge(v, v_merged, v_parts),
    @have_same_histories(u, v)
  require 0 <= i < u.size, 0 <= j < v.size, @equivalent(u[i], v[j])
  claim @equivalent(u_parts[i], v_parts[j])

  prove every of_u: Kept<Action> {
    every of_v: Kept<Action> {
      if @merges_by_keeping(u, of_u.beginnings, u_merged, u_parts)
          and @merges_by_keeping(v, of_v.beginnings, v_merged, v_parts) {
        @equivalent(u_parts[i], v_parts[j])
      }
    }
  } by {
    @same_kept(u[i], u, of_u.beginnings[i], u_parts[i], v[j], v, of_v.beginnings[j], v_parts[j])
  }
}

pub proof fn Independence.same_parts_in_place(
  self,
  u: [List<Action>],
  u_merged: [Action],
  u_parts: [List<Action>],
  v: [List<Action>],
  v_merged: [Action],
  v_parts: [List<Action>],
) {
  require @is_merge(u, u_merged, u_parts), @is_merge(v, v_merged, v_parts), @each_equivalent(u, v)
  claim @each_equivalent(u_parts, v_parts)

  prove every at, part in u_parts { @equivalent(part, v_parts[at]) } by {
    @same_held_back(u, u_merged, u_parts, v, v_merged, v_parts, at, at)
  }
}
