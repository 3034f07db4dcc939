part of traces

// Only the logs' own beginnings are ever settled, so what no log disputes is never in conflict with
// what's settled, and is accepted in its turn.
proof fn Independence.undisputed_is_settled(
  self,
  logs: [List<Action>],
  turns: Turns<Action>,
  rejected: [List<Action>],
  start: [Action],
  count: Int,
) {
  require @are_turns(logs, turns, rejected), @is_undisputed(start, logs), 0 <= count <= logs.size
  claim @compatible(turns.settled[count], start)
  claim every at in 0..count {
    if @is_prefix(start, logs[at]) { @is_prefix(start, turns.settled[count]) }
  }

  if count == 0 {
    @empty_prefix(start)
    @prefix_of_joined(start, [])
    @compatible_by(start, turns.settled[0], start)
  } else {
    last = count - 1
    (before, accepted, after) = (turns.settled[last], turns.accepted[last], turns.settled[count])
    @undisputed_is_settled(logs, turns, rejected, start, last)
    @combined_extends_both(before, start)
    @begins_kept(logs[last], [before], accepted, rejected[last], start)
    @prefix_is_compatible(accepted, logs[last], start)
    @extension_is_compatible(after, before, accepted, start)
    if @is_prefix(start, before) { @prefix_of_prefix(start, before, after) }
  }
}

proof fn Independence.first_is_settled(
  self,
  logs: [List<Action>],
  turns: Turns<Action>,
  rejected: [List<Action>],
  last: Int,
) {
  require @are_turns(logs, turns, rejected), 0 <= last < logs.size
  claim @is_prefix(logs[0], turns.settled[last + 1])

  (before, accepted, after) = (turns.settled[last], turns.accepted[last], turns.settled[last + 1])
  if last == 0 {
    @empty_prefix(logs[0])
    @prefix_of_joined(logs[0], [])
    @begins_kept(logs[0], [before], accepted, rejected[0], logs[0])
    @prefix_of_prefix(logs[0], accepted, after)
  } else {
    @first_is_settled(logs, turns, rejected, last - 1)
  }
}

pub proof fn Independence.settled_extends_merged(
  self,
  logs: [List<Action>],
  settled: [Action],
  rejected: [List<Action>],
  merged: [Action],
  held_back: [List<Action>],
) {
  require @is_settlement(logs, settled, rejected), @is_merge(logs, merged, held_back)
  claim @is_prefix(merged, settled), logs.size == 0 or @is_prefix(logs[0], settled)

  @merged_is_least(logs, merged, held_back, settled)
  prove every turns: Turns<Action> {
    if @are_turns(logs, turns, rejected) and turns.settled[logs.size] == settled {
      @extends_undisputed(settled, logs) and (logs.size == 0 or @is_prefix(logs[0], settled))
    }
  } by {
    if logs.size > 0 { @first_is_settled(logs, turns, rejected, logs.size - 1) }
    prove every log in logs {
      every start: Sequence<Action> {
        if @is_prefix(start.actions, log) and @is_undisputed(start.actions, logs) {
          @is_prefix(start.actions, settled)
        }
      }
    } by {
      @undisputed_is_settled(logs, turns, rejected, start.actions, logs.size)
    }
  }
}

proof fn Independence.same_turns(
  self,
  u: [List<Action>],
  of_u: Turns<Action>,
  u_parts: [List<Action>],
  v: [List<Action>],
  of_v: Turns<Action>,
  v_parts: [List<Action>],
  count: Int,
) {
  require @are_turns(u, of_u, u_parts), @are_turns(v, of_v, v_parts)
  require @each_equivalent(u, v), 0 <= count <= u.size
  claim @equivalent(of_u.settled[count], of_v.settled[count])
  claim every at in 0..count { @equivalent(u_parts[at], v_parts[at]) }

  if count > 0 {
    at = count - 1
    (u_before, u_kept) = (of_u.settled[at], of_u.accepted[at])
    (v_before, v_kept) = (of_v.settled[at], of_v.accepted[at])
    @same_turns(u, of_u, u_parts, v, of_v, v_parts, at)
    @same_kept(u[at], [u_before], u_kept, u_parts[at], v[at], [v_before], v_kept, v_parts[at])
    @same_extension(of_u.settled[count], u_before, u_kept, of_v.settled[count], v_before, v_kept)
  }
}

pub proof fn Independence.same_settlement(
  self,
  u: [List<Action>],
  u_settled: [Action],
  u_parts: [List<Action>],
  v: [List<Action>],
  v_settled: [Action],
  v_parts: [List<Action>],
) {
  require @is_settlement(u, u_settled, u_parts), @is_settlement(v, v_settled, v_parts)
  require @each_equivalent(u, v)
  claim @equivalent(u_settled, v_settled), @each_equivalent(u_parts, v_parts)

  prove every of_u: Turns<Action> {
    every of_v: Turns<Action> {
      if @are_turns(u, of_u, u_parts) and @are_turns(v, of_v, v_parts) {
        @equivalent(of_u.settled[u.size], of_v.settled[u.size])
          and @each_equivalent(u_parts, v_parts)
      }
    }
  } by {
    @same_turns(u, of_u, u_parts, v, of_v, v_parts, u.size)
  }
}
