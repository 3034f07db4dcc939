part of traces

spec fn Remainder.sequence(self) -> [Action] { @given.actions }

spec fn is_next_copy<Action: Key + Copy + Owned>(sequence: [Action], at: Int, next: Int) -> Bool {
  0 <= at < next < sequence.size
    and sequence[next] == sequence[at]
    and every between in at + 1..next { sequence[between] != sequence[at] }
}

// The position of an action's first copy that remains, or the end if there's none.
spec fn Remainder.first_copy(self, action: Action) -> Int {
  last = @last_copy.get(action) else return @sequence().size
  min(@next_copy[last], @sequence().size)
}

// The actions before `end` that haven't been removed.
spec fn kept<Action: Key + Copy + Owned>(
  sequence: [Action],
  is_removed: [Bool],
  end: Int,
) -> [Action] {
  require 0 <= end <= sequence.size, is_removed.size == sequence.size

  if end == 0 { return [] }
  earlier = kept(sequence, is_removed, end - 1)
  if is_removed[end - 1] { earlier } else { earlier + [sequence[end - 1]] }
}

spec fn Remainder.remaining(self) -> [Action] { kept(@sequence(), @is_removed, @sequence().size) }

proof fn kept_after_push<Action: Key + Copy + Owned>(
  sequence: [Action],
  is_removed: [Bool],
  x: Action,
  end: Int,
) {
  require 0 <= end <= sequence.size, is_removed.size == sequence.size
  claim kept(sequence + [x], is_removed + [false], end) == kept(sequence, is_removed, end)

  if end > 0 { kept_after_push(sequence, is_removed, x, end - 1) }
}

// Whether `at` is the first position of x that hasn't been removed, or the end if there's none.
spec fn is_first_kept<Action: Key + Copy + Owned>(
  sequence: [Action],
  is_removed: [Bool],
  x: Action,
  at: Int,
) -> Bool {
  is_removed.size == sequence.size
    and 0 <= at <= sequence.size
    and (at == sequence.size or (sequence[at] == x and not is_removed[at]))
    and every i in 0..at { is_removed[i] or sequence[i] != x }
}

proof fn Independence.passes_kept(
  self,
  sequence: [Action],
  is_removed: [Bool],
  x: Action,
  end: Int,
) {
  require 0 <= end <= sequence.size, is_removed.size == sequence.size
  claim @can_pass(kept(sequence, is_removed, end), x)
    == every i in 0..end { is_removed[i] or @independent(sequence[i], x) }

  if end > 0 { @passes_kept(sequence, is_removed, x, end - 1) }
}

proof fn Independence.leads_kept(
  self,
  sequence: [Action],
  is_removed: [Bool],
  x: Action,
  at: Int,
  end: Int,
) {
  require is_first_kept(sequence, is_removed, x, at), 0 <= end <= sequence.size
  claim @can_lead(kept(sequence, is_removed, end), x)
    == (at < end and @can_pass(kept(sequence, is_removed, at), x))

  if end > 0 {
    @leads_kept(sequence, is_removed, x, at, end - 1)
    @leads_joined(kept(sequence, is_removed, end - 1), [sequence[end - 1]], x)
  }
}

proof fn remove_kept<Action: Key + Copy + Owned>(
  sequence: [Action],
  is_removed: [Bool],
  x: Action,
  at: Int,
  end: Int,
) {
  require is_first_kept(sequence, is_removed, x, at), at < sequence.size, 0 <= end <= sequence.size

  before = kept(sequence, is_removed, end)
  claim before.has(x) == (at < end)
  claim kept(sequence, is_removed.with_item_at(at, true), end)
    == if at < end { without_first(before, x) } else { before }

  if end > 0 {
    remove_kept(sequence, is_removed, x, at, end - 1)
    without_first_joined(kept(sequence, is_removed, end - 1), [sequence[end - 1]], x)
  }
}
