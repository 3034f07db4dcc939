part of traces

// Merging the camps gives the merged history of the logs.

// Whether putting a camp in the list would change nothing that's undisputed there.
spec fn Independence.is_camp(self, camp: [Action], logs: [List<Action>]) -> Bool {
  opaque
  (every start: Sequence<Action> {
    if @is_undisputed(start.actions, logs) { @compatible(start.actions, camp) }
  })
    and every start: Sequence<Action> {
      every whole: Sequence<Action> {
        if @is_prefix(start.actions, camp)
            and @is_undisputed(start.actions, logs)
            and @extends_undisputed(whole.actions, logs) {
          @is_prefix(start.actions, whole.actions)
        }
      }
    }
}

spec fn Independence.are_camps(self, camps: [List<Action>], logs: [List<Action>]) -> Bool {
  every camp in camps { @is_camp(camp, logs) }
}

spec fn Independence.begins_any(self, log: [Action], camps: [List<Action>]) -> Bool {
  any camp in camps { @is_prefix(log, camp) }
}

spec fn Independence.is_grouped(self, log: [Action], groups: [Group<Action>]) -> Bool {
  any group in groups { @begins_any(log, group.camps) }
}

proof fn Independence.undisputed_in_camp(
  self,
  logs: [List<Action>],
  camp: [Action],
  start: [Action],
  whole: [Action],
) {
  require @is_camp(camp, logs), @is_undisputed(start, logs)
  claim @compatible(start, camp)
  claim if @is_prefix(start, camp) and @extends_undisputed(whole, logs) { @is_prefix(start, whole) }
}

proof fn Independence.in_both_is_undisputed(
  self,
  logs: [List<Action>],
  camp: [Action],
  start: [Action],
  whole: [Action],
) {
  require @is_camp(camp, logs), @is_undisputed(start, logs), @extends_undisputed(whole, logs)
  claim @is_prefix(in_both(start, camp), whole)

  both = in_both(start, camp)
  @in_both_begins_both(start, camp)
  @prefix_by(camp, both, without_each(camp, start))
  @prefix_is_undisputed(both, start, logs)
  @undisputed_in_camp(logs, camp, both, whole)  // It's an undisputed beginning of the camp.
}

proof fn Independence.camps_join(
  self,
  logs: [List<Action>],
  joined: [Action],
  u: [Action],
  v: [Action],
) {
  require @is_camp(u, logs), @is_camp(v, logs), @is_common_extension(joined, u, v)
  claim @is_camp(joined, logs)
  claim every log in logs {
    if @is_prefix(log, u) or @is_prefix(log, v) { @is_prefix(log, joined) }
  } by {
    @extension_begins(joined, u, v, joined)
    @prefix_of_prefix(log, if @is_prefix(log, u) { u } else { v }, joined)
  }

  prove every start: Sequence<Action> {
    if @is_undisputed(start.actions, logs) { @compatible(start.actions, joined) }
  } by {
    @undisputed_in_camp(logs, u, start.actions, [])
    @undisputed_in_camp(logs, v, start.actions, [])
    @combined_extends_both(start.actions, u)
    @combined_extends_both(start.actions, v)
    @extension_is_compatible(joined, u, v, start.actions)
  }

  prove every start: Sequence<Action> {
    every whole: Sequence<Action> {
      if @is_prefix(start.actions, joined)
          and @is_undisputed(start.actions, logs)
          and @extends_undisputed(whole.actions, logs) {
        @is_prefix(start.actions, whole.actions)
      }
    }
  } by {
    @in_both_is_undisputed(logs, u, start.actions, whole.actions)
    @in_both_is_undisputed(logs, v, start.actions, whole.actions)
    @prefix_is_distributed(joined, u, v, start.actions, whole.actions)
  }

  unfold @is_camp(joined, logs)
}

proof fn Independence.camps_dispute_alike(
  self,
  logs: [List<Action>],
  camps: [List<Action>],
  start: [Action],
) {
  require @are_camps(camps, logs), every log in logs { @begins_any(log, camps) }
  claim @is_undisputed(start, logs) == @is_undisputed(start, camps)

  // One direction is what it means to be a camp. For the other, each log begins a camp.
  if @is_undisputed(start, camps) {
    prove every log in logs {
      every camp in camps {
        if @is_prefix(log, camp) { @compatible(start, log) }
      }
    } by {
      @combined_extends_both(start, camp)
    }
  }
}

proof fn Independence.camps_keep_alike(
  self,
  logs: [List<Action>],
  camps: [List<Action>],
  whole: [Action],
) {
  require @are_camps(camps, logs), every log in logs { @begins_any(log, camps) }
  claim @extends_undisputed(whole, logs) == @extends_undisputed(whole, camps)

  if @extends_undisputed(whole, logs) {
    prove every camp in camps {
      every start: Sequence<Action> {
        if @is_prefix(start.actions, camp) and @is_undisputed(start.actions, camps) {
          @is_prefix(start.actions, whole)
        }
      }
    } by {
      @camps_dispute_alike(logs, camps, start.actions)
    }
  } else if @extends_undisputed(whole, camps) {
    prove every log in logs {
      every start: Sequence<Action> {
        if @is_prefix(start.actions, log) and @is_undisputed(start.actions, logs) {
          @is_prefix(start.actions, whole)
        }
      }
    } by {
      if camps.find_where(camp => @is_prefix(log, camp)) is some(at) {
        @prefix_of_prefix(start.actions, log, camps[at])
      }
    }
  }
}

// A log keeps just what it shares with the merged history.
proof fn Independence.keeps_what_is_merged(
  self,
  logs: [List<Action>],
  merged: [Action],
  at: Int,
  beginning: [Action],
  rest: [Action],
) {
  require 0 <= at < logs.size, @is_undisputed(merged, logs), @extends_undisputed(merged, logs)

  log = logs[at]

  require beginning == in_both(merged, log), rest == without_each(log, merged)

  claim @keeps(log, logs, beginning, rest), @is_prefix(beginning, merged)

  @in_both_begins_both(merged, log)
  @prefix_is_undisputed(in_both(merged, log), merged, logs)
  prove every rival: Sequence<Action> {
    if @is_prefix(rival.actions, log) and @is_undisputed(rival.actions, logs) {
      @is_prefix(rival.actions, in_both(merged, log))
    }
  } by {
    @in_both_is_greatest(merged, log, rival.actions)
  }
}

proof fn Independence.merge_of_camps(
  self,
  logs: [List<Action>],
  camps: [List<Action>],
  merged: [Action],
  of_camps: [List<Action>],
  held_back: [List<Action>],
) {
  require @are_camps(camps, logs), every log in logs { @begins_any(log, camps) }
  require @is_merge(camps, merged, of_camps), @is_undisputed(merged, camps)
  require held_back.size == logs.size
  require every at, log in logs { held_back[at] == without_each(log, merged) }
  claim @is_merge(logs, merged, held_back), @is_undisputed(merged, logs)

  @camps_dispute_alike(logs, camps, merged)
  prove @extends_undisputed(merged, logs) by { @merged_is_least(camps, merged, of_camps, merged) }

  chosen = Kept<Action> { beginnings: logs.map(log => in_both(merged, log)) }
  prove every at, log in logs { @keeps(log, logs, chosen.beginnings[at], held_back[at]) } by {
    @keeps_what_is_merged(logs, merged, at, chosen.beginnings[at], held_back[at])
  }

  prove every at, beginning in chosen.beginnings { @is_prefix(beginning, merged) } by {
    @keeps_what_is_merged(logs, merged, at, beginning, held_back[at])
  }

  prove every rival: Sequence<Action> {
    if @extends_all(rival.actions, chosen.beginnings) { @is_prefix(merged, rival.actions) }
  } by {
    @kept_cover_undisputed(logs, chosen.beginnings, held_back, rival.actions)
    @camps_keep_alike(logs, camps, rival.actions)

    // So the rival starts with all that the camps keep.
    @merged_is_least(camps, merged, of_camps, rival.actions)
  }
}
