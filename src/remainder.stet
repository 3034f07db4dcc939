part of traces

// What remains of a sequence, as actions are moved to its front and removed. Searching from the
// front for each would take quadratic time, so the search for each kind resumes where it stopped.
type Remainder<Action: Key + Copy + Owned, Kind: Key + Copy + Owned> {
  independence: Independence<Action, Kind>,
  // The caller keeps the actions themselves.
  given: ProofOnly<Given<Action>> = proof_only(Given { actions: [] }),
  kinds: List<Kind> = [],
  is_removed: List<Bool> = [],
  removed_count: Size = 0,
  // The copies of an action are removed in order, and those that remain form a ring. Each links to
  // the next, and the last links back to the first, or to `no_copy` once all have been removed.
  last_copy: Map<Action, Size> = Map(),
  next_copy: List<Size> = [],
  // Everything before this position has been removed.
  start: Size = 0,
  // All that remains before a kind's position here is independent of that kind.
  searched: Map<Kind, Size> = Map(),
}
  claim @kinds.size == @given.actions.size, @is_removed.size == @given.actions.size
  claim @next_copy.size == @given.actions.size
  claim @removed_count == @kinds.size - kept(@given.actions, @is_removed, @kinds.size).size
  claim every at, action in @given.actions { @independence.kind(action) == some(@kinds[at]) }
  claim every action, last in @last_copy {
    @given.actions.get(last) == some(action)
      and (@next_copy[last] == no_copy
        or (@next_copy[last] <= last and @given.actions[@next_copy[last]] == action))
  }
  claim every at, action in @given.actions {
    @last_copy.get(action) is some(last)
      and at <= last < @given.actions.size
      and @is_removed[at] == (at < @next_copy[last])
      and (at == last or is_next_copy(@given.actions, at, @next_copy[at]))
  }
  claim @start <= @given.actions.size and every at in 0..@start { @is_removed[at] }
  claim every kind, end in @searched {
    end <= @given.actions.size and every at in 0..end {
      @is_removed[at] or @independence.independent_kinds(@kinds[at], kind)
    }
  }

// This is past every position that a list can have.
const no_copy = Size.max_items()

// Unlike those of a bare list in a ProofOnly, a record's actions are known to fit their type.
data Given<Action> { actions: List<Action> }

// How many actions it has been given, counting those that were removed.
fn Remainder.given_count(self) -> Size { @kinds.size }

fn Remainder.extend(edit self, actions: [Action]) {
  claim @sequence() == (old self).sequence() + actions,
    @remaining() == (old self).remaining() + actions
  claim identical(@independence, old @independence)

  @kinds.reserve(actions.size)
  @is_removed.reserve(actions.size)
  @last_copy.reserve(actions.size)
  @next_copy.reserve(actions.size)
  for action in actions { @push(action) }
}

fn Remainder.push(edit self, action: Action) {
  claim @sequence() == (old self).sequence() + [action],
    @remaining() == (old self).remaining() + [action]
  claim identical(@independence, old @independence)

  at = @given_count()
  proof kept_after_push(@sequence(), @is_removed, action, at)
  @kinds.push(@independence.kind_of(action))
  @given = proof_only(Given { actions: @given.actions + [action] })
  @is_removed.push(false)
  @next_copy.push(at)

  // The new copy starts as a ring by itself, and goes between the last and the first of any others.
  last = replace(edit @last_copy.get_or_insert(action, at), at)
  first = replace(edit @next_copy[last], at)
  if first != no_copy { @next_copy[at] = first }
}

// Removes an action if swaps can bring it to the front, and says whether they can.
fn Remainder.remove_leading(edit self, action: Action) -> Bool {
  spec before = (old self).remaining()

  claim result == @independence.can_lead(before, action)
  claim @remaining() == if result { without_first(before, action) } else { before }
  claim identical(@independence, old @independence), @sequence() == (old self).sequence()

  end = @given_count()
  proof @independence.leads_kept(@sequence(), @is_removed, action, @first_copy(action), end)
  last = @last_copy.get(action) else return false
  first = @next_copy[last]
  if first == no_copy or not @search_up_to(first) { return false }

  proof {
    remove_kept(@sequence(), @is_removed, action, first, end)
    one_copy_fewer(before, action, action)
  }

  @is_removed[first] = true
  @removed_count = Size(@removed_count + 1)
  @next_copy[last] = if first == last { no_copy } else { @next_copy[first] }
  while @start < end and @is_removed[@start] { @start += 1 }
  true
}

// Returns whether the action at a position is independent of all that remains before it.
fn Remainder.search_up_to(edit self, at: Size) -> Bool {
  require at < @given_count()
  claim result == @independence.can_pass(kept(@sequence(), @is_removed, at), @sequence()[at])
  claim @sequence() == (old self).sequence(), @is_removed == old @is_removed

  proof @independence.passes_kept(@sequence(), @is_removed, @sequence()[at], at)
  kind = @kinds[at]
  var reached = max(@start, @searched.get(kind) else 0)
  while reached < at
      and (@is_removed[reached] or @independence.are_independent(@kinds[reached], kind)) {
    reached += 1
  }

  @searched[kind] = reached
  reached >= at
}

// Given the whole sequence, returns the actions that remain.
fn Remainder.without_removed(self, sequence: [Action]) -> List<Action> {
  proved require sequence == @sequence()
  claim result == @remaining()

  var actions = List<Action>()
  for at, action in sequence {
    if not @is_removed[at] { actions.push(action) }
  }

  actions
}
