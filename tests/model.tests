// A slow model that's written from the spec's words. It lists every order that swaps can reach.
// Only `World.trace` calls the package.
import traces { Independence, Trace }

// There are four actions and three kinds, so that two different actions, 0 and 3, share a kind.
pub type Action = Int where 0 <= it <= 3
pub type Sequence = List<Action> where it.size <= 7

// Each of the six pairs of kinds has a bit, which says whether it's independent.
pub type PairBits = Int where 0 <= it < 64
pub type DeclaredBy = pairs | rule
pub data World { pair_bits: PairBits, declared_by: DeclaredBy }

const all_pairs: List<(Int, Int)> = [(0, 0), (0, 1), (0, 2), (1, 1), (1, 2), (2, 2)]

fn kind_of(action: Action) -> Int { action % 3 }

fn World.pairs(self) -> List<(Int, Int)> {
  var pairs = List<(Int, Int)>()
  for bit, pair in all_pairs {
    if (@pair_bits >> bit) & 1 == 1 { pairs.push(pair) }
  }

  pairs
}

// The pairs list the smaller kind first. The other order is always allowed, so a call that asked
// this rule in just one order would go wrong.
fn is_allowed(pairs: [(Int, Int)], a: Int, b: Int) -> Bool { a > b or pairs.has((a, b)) }

pub fn World.trace(self, sequence: [Action]) -> Trace<Action, Int> {
  independence = match @declared_by {
    :pairs => Independence<Action, Int>.of_pairs(kind_of, @pairs())
    :rule => Independence<Action, Int>.of_rule(kind_of, is_allowed(@pairs(), _, _))
  }

  independence.trace(sequence)
}

pub fn World.can_swap(self, a: Action, b: Action) -> Bool {
  @pairs().has((min(kind_of(a), kind_of(b)), max(kind_of(a), kind_of(b))))
}

// Every sequence that swaps of independent neighbors can turn this one into.
pub fn World.orders(self, sequence: [Action]) -> Set<List<Action>> {
  var orders = Set<List<Action>>(), waiting: List<List<Action>> = [copy sequence]
  while waiting.pop() is some(order) {
    if orders.has(order) { continue }
    orders.add(order)
    for at in 1..order.size {
      if not @can_swap(order[at - 1], order[at]) { continue }
      var swapped = copy order
      swapped.swap(at - 1, at)
      waiting.push(swapped)
    }
  }

  orders
}

// Every sequence that some order of this one begins with.
pub fn World.prefixes(self, sequence: [Action]) -> Set<List<Action>> {
  var prefixes = Set<List<Action>>()
  for order in @orders(sequence) {
    for size in 0..=order.size { prefixes.add(copy order[..size]) }
  }

  prefixes
}

// Each round runs every action that doesn't depend on an earlier one that has yet to run.
pub fn World.rounds(self, sequence: [Action]) -> List<List<Action>> {
  if sequence.is_empty() { return [] }
  var ready = List<Action>(), waiting = List<Action>()
  for at, action in sequence {
    if sequence[..at].all(earlier => @can_swap(earlier, action)) {
      ready.push(action)
    } else {
      waiting.push(action)
    }
  }

  [ready.sorted()] + @rounds(waiting)
}

// Every sequence of at most this many actions.
pub fn all_sequences(max_size: Size) -> List<List<Action>> {
  var sequences: List<List<Action>> = [[]]
  if max_size == 0 { return sequences }
  for shorter in all_sequences(max_size - 1) {
    for action in 0..=3 { sequences.push(shorter + [Action(action)]) }
  }

  sequences
}
