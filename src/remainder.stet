part of traces

// What remains of a sequence, as actions are moved to its front and removed. Searching from the
// front for each would take quadratic time, so the search for each kind resumes where it stopped.
type Remainder<Action: Key + Copy + Owned, Kind: Key + Copy + Owned> {
  independence: Independence<Action, Kind>,
  sequence: [Action],
  kinds: List<Kind>,
  is_removed: List<Bool>,
  // These link the remaining copies of each action in order. A chain ends at the sequence's size.
  first_copy: Map<Action, Size>,
  next_copy: List<Size>,
  // Everything before this position has been removed.
  start: Size,
  // All that remains before a kind's position here is independent of that kind.
  searched: Map<Kind, Size>,
}
  claim @kinds.size == @sequence.size, @is_removed.size == @sequence.size
  claim @next_copy.size == @sequence.size
  claim every at, action in @sequence { @independence.kind(action) == some(@kinds[at]) }
  claim every at, next in @next_copy { is_next_copy(@sequence, at, next) }
  claim every action, at in @first_copy {
    at == @sequence.size or (at < @sequence.size and @sequence[at] == action)
  }
  claim every at, action in @sequence {
    @first_copy.get(action) is some(first) and @is_removed[at] == (at < first)
  }
  claim @start <= @sequence.size and every at in 0..@start { @is_removed[at] }
  claim every kind, end in @searched {
    end <= @sequence.size and every at in 0..end {
      @is_removed[at] or @independence.independent_kinds(@kinds[at], kind)
    }
  }

spec fn is_next_copy<Action: Key + Copy + Owned>(sequence: [Action], at: Int, next: Int) -> Bool {
  0 <= at < next <= sequence.size
    and (next == sequence.size or sequence[next] == sequence[at])
    and every between in at + 1..next { sequence[between] != sequence[at] }
}

fn Remainder.new(
  independence: Independence<Action, Kind>,
  sequence: [Action],
) -> Remainder<Action, Kind> {
  claim result.remaining() == sequence, identical(result.independence, independence)

  var first_copy = Map<Action, Size>()
  var next_copy: List<Size> = List.filled(sequence.size, sequence.size)
  for at, action in reverse sequence {
    invariant every i in at..sequence.size { is_next_copy(sequence, i, next_copy[i]) }
    invariant every x, first in first_copy { at <= first < sequence.size and sequence[first] == x }
    invariant every i in at..sequence.size {
      first_copy.get(sequence[i]) is some(first) and first <= i
    }

    next_copy[at] = first_copy.get(action) else sequence.size
    first_copy[action] = at
  }

  Remainder {
    independence,
    sequence,
    kinds: independence.kinds_of(sequence),
    is_removed: List.filled(sequence.size, false),
    first_copy,
    next_copy,
    start: 0,
    searched: Map(),
  }
}

// Removes an action if swaps can bring it to the front, and says whether they can.
fn Remainder.remove_leading(edit self, action: Action) -> Bool {
  spec before = (old self).remaining()

  claim result == @independence.can_lead(before, action)
  claim @remaining() == if result { without_first(before, action) } else { before }
  claim identical(@independence, old @independence)

  at = @first_copy.get(action) else @sequence.size
  proof @independence.leads_kept(@sequence, @is_removed, action, at, @sequence.size)
  if at == @sequence.size or not @search_up_to(at) { return false }

  proof remove_kept(@sequence, @is_removed, action, at, @sequence.size)
  @is_removed[at] = true
  @first_copy[action] = @next_copy[at]
  while @start < @sequence.size and @is_removed[@start] { @start += 1 }
  true
}

// Returns whether the action at a position is independent of all that remains before it.
fn Remainder.search_up_to(edit self, at: Size) -> Bool {
  require at < @sequence.size
  claim result == @independence.can_pass(kept(@sequence, @is_removed, at), @sequence[at])
  claim @sequence == old @sequence, @is_removed == old @is_removed

  proof @independence.passes_kept(@sequence, @is_removed, @sequence[at], at)
  kind = @kinds[at]
  var reached = max(@start, @searched.get(kind) else 0)
  while reached < at
      and (@is_removed[reached] or @independence.are_independent(@kinds[reached], kind)) {
    reached += 1
  }

  @searched[kind] = reached
  reached >= at
}

fn Remainder.actions(self) -> List<Action> {
  claim result == @remaining()

  var actions = List<Action>()
  for at, action in @sequence {
    if not @is_removed[at] { actions.push(action) }
  }

  actions
}
