// Sequences of actions that count as equal when independent neighbors are swapped. They're known
// as Mazurkiewicz traces.
//
// Comparing traces of n actions and k different kinds takes O(n k) time and O(n) memory.

pub module

part src/independence, src/overlap, src/remainder

// A sequence of actions, up to swaps of independent neighbors. It keeps just one of its orders,
// which callers aren't shown.
pub type Trace<Action: Key + Copy + Owned, Kind: Key + Copy + Owned> {
  pub readonly independence: Independence<Action, Kind>,
  sequence: List<Action>,
}

Trace<Action, Kind> is Equal {
  fn equals(self, other: Self) -> Bool {
    @independence == other.independence
      and @size() == other.size()
      and @independence.overlap(@sequence, other.sequence).shared.size == @size()
  }
}

// Makes the trace of a sequence of actions.
pub fn Independence.trace(self, take actions: List<Action>) -> Trace<Action, Kind> {
  Trace { independence: self, sequence: actions }
}

// The number of actions, counting repeats.
pub fn Trace.size(self) -> Size { @sequence.size }

pub fn Trace.is_empty(self) -> Bool { @sequence.is_empty() }

// Adds an action at the end, in amortized constant time.
pub fn Trace.push(edit self, take action: Action) { @sequence.push(action) }

// Returns this trace followed by another.
pub fn Trace.concat(self, next: Trace<Action, Kind>) -> Trace<Action, Kind> {
  require @independence == next.independence

  @independence.trace(@sequence + next.sequence)
}
