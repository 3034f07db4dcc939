part of traces

// What remains of a sequence, as actions are moved to its front and removed. Searching from the
// front for each would take quadratic time, so the search for each kind resumes where it stopped.
type Remainder<Action: Key + Copy + Owned, Kind: Key + Copy + Owned> {
  sequence: [Action],
  kinds: List<Kind>,
  is_removed: List<Bool>,
  // These link the remaining copies of each action in order. A chain ends at the sequence's size.
  first_copy: Map<Action, Size>,
  next_copy: List<Size>,
  // Everything before this position has been removed.
  start: Size,
  // All that remains before a kind's position here is independent of that kind.
  searched: Map<Kind, Size>,
}

fn Remainder.new(
  independence: Independence<Action, Kind>,
  sequence: [Action],
) -> Remainder<Action, Kind> {
  var first_copy = Map<Action, Size>()
  var next_copy: List<Size> = List.filled(sequence.size, sequence.size)
  for at, action in reverse sequence {
    next_copy[at] = first_copy.get(action) else sequence.size
    first_copy[action] = at
  }

  Remainder {
    sequence,
    kinds: independence.kinds_of(sequence),
    is_removed: List.filled(sequence.size, false),
    first_copy,
    next_copy,
    start: 0,
    searched: Map(),
  }
}

// Removes an action if swaps can bring it to the front, and says whether they can.
fn Remainder.remove_leading(
  edit self,
  independence: Independence<Action, Kind>,
  action: Action,
) -> Bool {
  at = @first_copy.get(action) else @sequence.size
  if at == @sequence.size or not @search_up_to(independence, at) { return false }

  @is_removed[at] = true
  @first_copy[action] = @next_copy[at]
  while @start < @sequence.size and @is_removed[@start] { @start += 1 }
  true
}

// Returns whether the action at a position is independent of all that remains before it.
fn Remainder.search_up_to(edit self, independence: Independence<Action, Kind>, at: Size) -> Bool {
  kind = @kinds[at]
  var reached = max(@start, @searched.get(kind) else 0)
  while reached < at
      and (@is_removed[reached] or independence.are_independent(@kinds[reached], kind)) {
    reached += 1
  }

  @searched[kind] = reached
  reached >= at
}

fn Remainder.actions(self) -> List<Action> {
  var actions = List<Action>()
  for at, action in @sequence {
    if not @is_removed[at] { actions.push(action) }
  }

  actions
}
