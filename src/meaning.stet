part of traces

// The claims are written in terms of these definitions, which are never compiled.

// What `can_swap` answers. The caller's own functions may panic, and a definition needs a value
// even then, so such an action has no kind, and such a pair isn't independent.
pub spec fn Independence.independent(self, a: Action, b: Action) -> Bool {
  @independent_kinds(@kind(a), @kind(b))
}

spec fn Independence.kind(self, action: Action) -> Kind? {
  if @kind_of(action) returns _ { @kind_of(action) } else { none }
}

spec fn Independence.independent_kinds(self, first: Kind?, second: Kind?) -> Bool {
  first is some(a)
    and second is some(b)
    and @are_independent(a, b) returns _
    and @are_independent(a, b)
}

// Some swaps, each given by the position of its left action.
pub spec data Swaps { positions: List<Int> }

// Whether swaps of independent neighbors turn one sequence into the other.
pub spec fn Independence.equivalent(self, from: [Action], to: [Action]) -> Bool {
  opaque
  any swaps: Swaps { @after_swaps(from, swaps.positions) == to }
}

pub spec fn Independence.after_swaps(self, sequence: [Action], positions: [Int]) -> [Action] {
  claim result.size == sequence.size

  last = positions.last() else return sequence
  @after_swap(@after_swaps(sequence, positions[..positions.size - 1]), last)
}

// A swap that isn't allowed changes nothing.
pub spec fn Independence.after_swap(self, sequence: [Action], at: Int) -> [Action] {
  if 0 <= at < sequence.size - 1 and @independent(sequence[at], sequence[at + 1]) {
    sequence[..at] + [sequence[at + 1], sequence[at]] + sequence[at + 2..]
  } else {
    sequence
  }
}

pub spec data Sequence<Action: Key + Copy + Owned> { actions: List<Action> }

// Whether swaps can make `whole` begin with `prefix`.
pub spec fn Independence.is_prefix(self, prefix: [Action], whole: [Action]) -> Bool {
  opaque
  any rest: Sequence<Action> { @equivalent(whole, prefix + rest.actions) }
}

pub spec fn Independence.begins_both(self, prefix: [Action], u: [Action], v: [Action]) -> Bool {
  @is_prefix(prefix, u) and @is_prefix(prefix, v)
}

pub spec fn Independence.extends_both(self, whole: [Action], u: [Action], v: [Action]) -> Bool {
  @is_prefix(u, whole) and @is_prefix(v, whole)
}
