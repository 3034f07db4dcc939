// These laws are about several calls, which they make as an importer would. Each holds for any
// declaration of independence. The file is only here for its proofs, and can't be imported.
import ./traces { Independence }

type Declaration = Independence<Int, Int>

// Removing a prefix and putting it back restores an equal trace.
pub fn prefix_can_be_put_back(independence: Declaration, log: [Int], start: [Int]) -> Bool {
  claim result

  whole = independence.trace(log)
  prefix = independence.trace(start)
  rest = whole.strip_prefix(prefix) else return not whole.starts_with(prefix)
  prefix.concat(rest) == whole
}

// Joining two traces and removing the first leaves the second.
pub fn concat_can_be_undone(independence: Declaration, first: [Int], second: [Int]) -> Bool {
  claim result

  prefix = independence.trace(first)
  suffix = independence.trace(second)
  proof independence.prefix_by(first + second, first, second)

  rest = prefix.concat(suffix).strip_prefix(prefix) else return false
  proof independence.cancel(first, rest.some_order(), second)
  rest == suffix
}

// Equal traces are still equal when another is joined to them, at either end.
pub fn concat_keeps_equality(independence: Declaration, u: [Int], v: [Int], more: [Int]) -> Bool {
  claim result

  left = independence.trace(u)
  right = independence.trace(v)
  if left != right { return true }

  proof {
    independence.append(u, v, more)
    independence.prepend(more, u, v)
  }

  other = independence.trace(more)
  left.concat(other) == right.concat(other) and other.concat(left) == other.concat(right)
}

// Two sequences have the same rounds, and the same canonical sequence, exactly when swaps turn one
// into the other.
pub fn compare_forms(independence: Declaration, u: [Int], v: [Int]) -> (Bool, Bool) {
  claim result.0 == independence.equivalent(u, v), result.1 == independence.equivalent(u, v)

  left = independence.trace(u)
  right = independence.trace(v)
  (left_rounds, right_rounds) = (left.rounds(), right.rounds())
  (left_actions, right_actions) = (left.actions(), right.actions())
  proof if independence.equivalent(u, v) {
    independence.same_rounds(u, v, left_rounds, right_rounds)
    prove every n, round in left_rounds { round == right_rounds[n] } by {
      permutation_sorted(round, right_rounds[n], (a, b) => a < b)
    }
  } else if left_actions == right_actions {
    independence.symmetric(v, left_actions)
    independence.transitive(u, left_actions, v)
  }

  (left_rounds == right_rounds, left_actions == right_actions)
}

// The same goes for the forms that any key sorts, if it isn't refused.
pub fn compare_forms_by(
  independence: Declaration,
  u: [Int],
  v: [Int],
  take key: fn(Int) -> Int,
) -> (Bool, Bool) {
  claim fails == (independence.has_tie(u, key) or independence.has_tie(v, key))
  claim if succeeds {
    result.0 == independence.equivalent(u, v) and result.1 == independence.equivalent(u, v)
  }

  left = independence.trace(u)
  right = independence.trace(v)
  (left_rounds, right_rounds) = (left.rounds_by(key), right.rounds_by(key))
  (left_actions, right_actions) = (left.actions_by(key), right.actions_by(key))
  prove left_actions == traces.flattened(left_rounds)
  prove right_actions == traces.flattened(right_rounds)
  proof if independence.equivalent(u, v) {
    independence.same_sorted_rounds(u, v, left_rounds, right_rounds, key)
  } else if left_actions == right_actions {
    independence.symmetric(v, left_actions)
    independence.transitive(u, left_actions, v)
  }

  (left_rounds == right_rounds, left_actions == right_actions)
}

// If a key is accepted for one order of a trace, it's accepted for every other.
pub fn key_suits_every_order(
  independence: Declaration,
  u: [Int],
  v: [Int],
  take key: fn(Int) -> Int,
) {
  claim succeeds

  left = independence.trace(u)
  right = independence.trace(v)
  if left != right { return }

  proof independence.same_ties(u, v, key)
  _ = left.rounds_by(key) catch _ { return }
  _ = right.rounds_by(key)
  _ = right.actions_by(key)
}
