// These laws are about several calls, which they make as an importer would. Each holds for any
// declaration of independence. The file is only here for its proofs, and can't be imported.
import ./traces {
  Independence, Merge, Sequence, Settlement, Trace, copies_of, flattened, itself, logs_of,
}

type Declaration = Independence<Int, Int>

// What can swap is what the user declared, whatever their functions are.
pub fn rule_decides_swaps(
  take kind_of: fn(Int) -> Int,
  take rule: fn(Int, Int) -> Bool,
  a: Int,
  b: Int,
) -> Bool {
  claim result == (rule(kind_of(a), kind_of(b)) and rule(kind_of(b), kind_of(a)))
  claim terminates

  Declaration.of_rule(kind_of, rule).can_swap(a, b)
}

pub fn pairs_decide_swaps(
  take kind_of: fn(Int) -> Int,
  pairs: [(Int, Int)],
  a: Int,
  b: Int,
) -> Bool {
  claim result == (pairs.has((kind_of(a), kind_of(b))) or pairs.has((kind_of(b), kind_of(a))))
  claim terminates

  Declaration.of_pairs(kind_of, pairs).can_swap(a, b)
}

// Traces of one declaration are equal exactly when swaps turn one into the other.
pub fn compare_traces(independence: Declaration, u: [Int], v: [Int]) -> Bool {
  claim result == independence.equivalent(u, v)

  independence.trace(u) == independence.trace(v)
}

// A trace counts all of its actions, however it was put together.
pub fn count_actions(independence: Declaration, u: [Int], v: [Int], action: Int) -> Size {
  claim result == u.size + v.size + 1

  var whole = independence.trace(u).concat(independence.trace(v))
  whole.push(action)
  whole.size()
}

// No call loops forever.
pub fn make_every_call(independence: Declaration, u: [Int], v: [Int], take key: fn(Int) -> Int) {
  claim terminates

  var left = independence.trace(u)
  right = independence.trace(v)
  _ = (left == right, left.size(), left.is_empty(), left.concat(right))
  _ = (left.starts_with(right), left.strip_prefix(right))
  _ = (left.common_prefix(right), left.common_extension(right))
  left.push(0)
  _ = left.remove_first(0)
  _ = (right.rounds(), right.actions(), right.rounds_by(key), right.actions_by(key))
  _ = right.translate(key, independence, key)
}

pub fn make_every_list_call(
  independence: Declaration,
  histories: [Trace<Int, Int>],
  take key: fn(Int) -> Int,
) {
  claim terminates

  _ = (independence.merge(histories), independence.settle(histories))
  _ = (independence.clashes(histories), independence.clashes_by(histories, key))
}

// Removing a prefix and putting it back restores an equal trace.
pub fn prefix_can_be_put_back(independence: Declaration, log: [Int], start: [Int]) -> Bool {
  claim result

  whole = independence.trace(log)
  prefix = independence.trace(start)
  rest = whole.strip_prefix(prefix) else return not whole.starts_with(prefix)
  prefix.concat(rest) == whole
}

// An action can be removed just if the trace starts with it, whatever was done to that before.
// Putting it back restores an equal trace, and a removal that's refused changes nothing.
pub fn action_can_be_put_back(whole: Trace<Int, Int>, action: Int) -> Bool {
  claim result

  first = whole.independence.trace([action])
  var rest = copy whole
  is_removed = rest.remove_first(action)
  proof whole.independence.reflexive(whole.some_order())
  is_removed == whole.starts_with(first)
    and (if is_removed { first.concat(rest) } else { rest }) == whole
}

// Joining two traces and removing the first leaves the second.
pub fn concat_can_be_undone(independence: Declaration, first: [Int], second: [Int]) -> Bool {
  claim result

  prefix = independence.trace(first)
  suffix = independence.trace(second)
  proof independence.prefix_by(first + second, first, second)

  rest = prefix.concat(suffix).strip_prefix(prefix) else return false
  proof independence.cancel(first, rest.some_order(), second)
  rest == suffix
}

// Equal traces are still equal when another is joined to them, at either end.
pub fn concat_keeps_equality(independence: Declaration, u: [Int], v: [Int], more: [Int]) -> Bool {
  claim result

  left = independence.trace(u)
  right = independence.trace(v)
  if left != right { return true }

  proof {
    independence.append(u, v, more)
    independence.prepend(more, u, v)
  }

  other = independence.trace(more)
  left.concat(other) == right.concat(other) and other.concat(left) == other.concat(right)
}

// Two sequences have the same rounds, and the same canonical sequence, exactly when swaps turn one
// into the other.
pub fn compare_forms(independence: Declaration, u: [Int], v: [Int]) -> (Bool, Bool) {
  claim result.0 == independence.equivalent(u, v), result.1 == independence.equivalent(u, v)

  left = independence.trace(u)
  right = independence.trace(v)
  (left_rounds, right_rounds) = (left.rounds(), right.rounds())
  (left_actions, right_actions) = (left.actions(), right.actions())
  proof if independence.equivalent(u, v) {
    independence.same_rounds(u, v, left_rounds, right_rounds)
    prove every n, round in left_rounds { round == right_rounds[n] } by {
      permutation_sorted(round, right_rounds[n], (a, b) => a < b)
    }
  } else if left_actions == right_actions {
    independence.symmetric(v, left_actions)
    independence.transitive(u, left_actions, v)
  }

  (left_rounds == right_rounds, left_actions == right_actions)
}

// The same goes for the forms that any key sorts, if it isn't refused. The keys are floats, since
// those have the odd cases: NaNs, and two zeros.
pub fn compare_forms_by(
  independence: Declaration,
  u: [Int],
  v: [Int],
  take key: fn(Int) -> F64,
) -> (Bool, Bool) {
  claim fails == (independence.has_tie(u, key) or independence.has_tie(v, key))
  claim if succeeds {
    result.0 == independence.equivalent(u, v) and result.1 == independence.equivalent(u, v)
  }

  left = independence.trace(u)
  right = independence.trace(v)
  (left_rounds, right_rounds) = (left.rounds_by(key), right.rounds_by(key))
  (left_actions, right_actions) = (left.actions_by(key), right.actions_by(key))
  proof if independence.equivalent(u, v) {
    independence.same_sorted_rounds(u, v, left_rounds, right_rounds, key)
  } else if left_actions == right_actions {
    independence.symmetric(v, left_actions)
    independence.transitive(u, left_actions, v)
  }

  (left_rounds == right_rounds, left_actions == right_actions)
}

// If a key is accepted for one order of a trace, it's accepted for every other.
pub fn key_suits_every_order(
  independence: Declaration,
  u: [Int],
  v: [Int],
  take key: fn(Int) -> F64,
) {
  claim succeeds

  left = independence.trace(u)
  right = independence.trace(v)
  if left != right { return }

  proof independence.same_ties(u, v, key)
  _ = left.rounds_by(key) catch _ { return }
  _ = right.rounds_by(key)
  _ = right.actions_by(key)
}

// The next laws, as far as those on lists, say that a call on one trace or two gives the same
// answer whichever of their orders they were made from.

// A sequence, and another order that swaps can give it.
pub data Reordered { original: List<Int>, swapped: List<Int> }

pub spec fn is_reordered(independence: Declaration, orders: Reordered) -> Bool {
  independence.equivalent(orders.original, orders.swapped)
}

pub fn size_and_push_ignore_order(independence: Declaration, log: Reordered, action: Int) -> Bool {
  claim if is_reordered(independence, log) { result }

  proof if is_reordered(independence, log) {
    independence.append(log.original, log.swapped, [action])
  }

  var first = independence.trace(log.original), second = independence.trace(log.swapped)
  if first.size() != second.size() or first.is_empty() != second.is_empty() { return false }
  first.push(action)
  second.push(action)
  first == second
}

pub fn starts_with_ignores_order(
  independence: Declaration,
  whole: Reordered,
  prefix: Reordered,
) -> Bool {
  claim if is_reordered(independence, whole) and is_reordered(independence, prefix) { result }

  first = independence.trace(whole.original).starts_with(independence.trace(prefix.original))
  second = independence.trace(whole.swapped).starts_with(independence.trace(prefix.swapped))
  proof if is_reordered(independence, whole) and is_reordered(independence, prefix) {
    independence.same_prefixes(whole.original, whole.swapped, prefix.original)
    independence.same_prefixes(prefix.original, prefix.swapped, whole.swapped)
  }

  first == second
}

pub fn strip_prefix_ignores_order(
  independence: Declaration,
  whole: Reordered,
  prefix: Reordered,
) -> Bool {
  claim if is_reordered(independence, whole) and is_reordered(independence, prefix) { result }

  first = independence.trace(whole.original).strip_prefix(independence.trace(prefix.original))
  second = independence.trace(whole.swapped).strip_prefix(independence.trace(prefix.swapped))
  proof if is_reordered(independence, whole) and is_reordered(independence, prefix) {
    independence.same_prefixes(whole.original, whole.swapped, prefix.original)
    independence.same_prefixes(prefix.original, prefix.swapped, whole.swapped)

    // Both rests follow the same prefix in the same trace, and a prefix cancels.
    if first is some(a) and second is some(b) {
      (u, v) = (a.some_order(), b.some_order())
      independence.transitive(prefix.original + u, whole.original, whole.swapped)
      independence.append(prefix.original, prefix.swapped, v)
      independence.transitive(prefix.original + v, prefix.swapped + v, whole.swapped)
      independence.symmetric(prefix.original + v, whole.swapped)
      independence.transitive(prefix.original + u, whole.swapped, prefix.original + v)
      independence.cancel(prefix.original, u, v)
    }
  }

  first == second
}

// It gives what `strip_prefix` does, so the law above covers it too.
pub fn remove_first_strips_prefix(whole: Trace<Int, Int>, action: Int) -> Bool {
  claim result

  independence = whole.independence
  var rest = copy whole
  is_removed = rest.remove_first(action)
  stripped = whole.strip_prefix(independence.trace([action])) else return not is_removed
  proof {
    (u, v) = (rest.some_order(), stripped.some_order())
    independence.symmetric([action] + v, whole.some_order())
    independence.transitive([action] + u, whole.some_order(), [action] + v)
    independence.cancel([action], u, v)
  }

  is_removed and rest == stripped
}

pub fn common_prefix_ignores_order(
  independence: Declaration,
  left: Reordered,
  right: Reordered,
) -> Bool {
  claim if is_reordered(independence, left) and is_reordered(independence, right) { result }

  first = independence.trace(left.original).common_prefix(independence.trace(right.original))
  second = independence.trace(left.swapped).common_prefix(independence.trace(right.swapped))
  proof if is_reordered(independence, left) and is_reordered(independence, right) {
    same_prefixes_of_both(independence, left, right, first.some_order())
    same_prefixes_of_both(independence, left, right, second.some_order())
    (u, v) = (Sequence { actions: first.some_order() }, Sequence { actions: second.some_order() })

    // Each is the greatest common prefix, so it starts with the other.
    prove independence.is_prefix(u.actions, v.actions)
      and independence.is_prefix(v.actions, u.actions)
    independence.antisymmetric(first.some_order(), second.some_order())
  }

  first == second
}

pub fn common_extension_ignores_order(
  independence: Declaration,
  left: Reordered,
  right: Reordered,
) -> Bool {
  claim if is_reordered(independence, left) and is_reordered(independence, right) { result }

  first = independence.trace(left.original).common_extension(independence.trace(right.original))
  second = independence.trace(left.swapped).common_extension(independence.trace(right.swapped))
  proof if is_reordered(independence, left) and is_reordered(independence, right) {
    if first is some(a) {
      same_prefixes_of_both(independence, left, right, a.some_order())
    }

    if second is some(b) {
      same_prefixes_of_both(independence, left, right, b.some_order())
    }

    // Each is the least common extension, so the other starts with it.
    if first is some(a) and second is some(b) {
      independence.antisymmetric(a.some_order(), b.some_order())
    }
  }

  first == second
}

proof fn same_prefixes_of_both(
  independence: Declaration,
  left: Reordered,
  right: Reordered,
  other: [Int],
) {
  require is_reordered(independence, left), is_reordered(independence, right)
  claim independence.begins_both(other, left.original, right.original)
    == independence.begins_both(other, left.swapped, right.swapped)
  claim independence.extends_both(other, left.original, right.original)
    == independence.extends_both(other, left.swapped, right.swapped)

  independence.same_prefixes(left.original, left.swapped, other)
  independence.same_prefixes(right.original, right.swapped, other)
}

// The laws from here on are about the calls on a list of histories.
fn traces_of(independence: Declaration, logs: [List<Int>]) -> List<Trace<Int, Int>> {
  claim logs_of(result) == logs

  logs.map(log => independence.trace(log))
}

// The merged history followed by a held-back part is its common extension with that part's history.
pub fn held_back_part_can_be_put_back(
  independence: Declaration,
  logs: [List<Int>],
  at: Size,
) -> Bool {
  require at < logs.size
  claim result

  merge = independence.merge(traces_of(independence, logs))
  extension = merge.merged.common_extension(independence.trace(logs[at])) else return false
  proof {
    (merged, parts) = (merge.merged.some_order(), logs_of(merge.held_back))
    independence.held_back_follows(logs, merged, parts, at)

    // Two traces have only one common extension.
    independence.reflexive(merged)
    independence.same_extension(
      merged + parts[at],
      merged,
      logs[at],
      extension.some_order(),
      merged,
      logs[at],
    )
  }

  merge.merged.concat(merge.held_back[at]) == extension
}

// Two lists of the same histories have the same merged history, and hold back the same part of
// each. That's so however the lists or the logs are ordered, and whatever is repeated.
pub fn merge_ignores_order_and_repeats(
  independence: Declaration,
  u: [List<Int>],
  v: [List<Int>],
  i: Size,
  j: Size,
) -> Bool {
  claim if independence.have_same_histories(u, v) { result }

  first = independence.merge(traces_of(independence, u))
  second = independence.merge(traces_of(independence, v))
  is_same_history =
    i < u.size and j < v.size and independence.trace(u[i]) == independence.trace(v[j])
  proof if independence.have_same_histories(u, v) {
    (u_merged, u_parts) = (first.merged.some_order(), logs_of(first.held_back))
    (v_merged, v_parts) = (second.merged.some_order(), logs_of(second.held_back))
    independence.same_merged(u, u_merged, u_parts, v, v_merged, v_parts)
    if is_same_history {
      independence.same_held_back(u, u_merged, u_parts, v, v_merged, v_parts, i, j)
    }
  }

  first.merged == second.merged
    and (not is_same_history or first.held_back[i] == second.held_back[j])
}

// The settled history starts with the merged one, and with the first of the list.
pub fn settling_keeps_first_and_merged(independence: Declaration, logs: [List<Int>]) -> Bool {
  claim result

  histories = traces_of(independence, logs)
  Merge { merged, held_back } = independence.merge(histories)
  Settlement { settled, rejected } = independence.settle(histories)
  proof independence.settled_extends_merged(
    logs,
    settled.some_order(),
    logs_of(rejected),
    merged.some_order(),
    logs_of(held_back),
  )

  settled.starts_with(merged) and (histories.is_empty() or settled.starts_with(histories[0]))
}

pub fn settle_ignores_order(
  independence: Declaration,
  u: [List<Int>],
  v: [List<Int>],
  at: Size,
) -> Bool {
  claim if independence.each_equivalent(u, v) { result }

  first = independence.settle(traces_of(independence, u))
  second = independence.settle(traces_of(independence, v))
  proof if independence.each_equivalent(u, v) {
    (u_settled, u_parts) = (first.settled.some_order(), logs_of(first.rejected))
    (v_settled, v_parts) = (second.settled.some_order(), logs_of(second.rejected))
    independence.same_settlement(u, u_settled, u_parts, v, v_settled, v_parts)
  }

  first.settled == second.settled and (at >= u.size or first.rejected[at] == second.rejected[at])
}

// Nothing is held back without a reason: each action that a held-back part starts with has a clash.
pub fn every_leader_has_a_clash(
  independence: Declaration,
  logs: [List<Int>],
  at: Size,
  action: Int,
) -> Bool {
  require at < logs.size
  claim result

  histories = traces_of(independence, logs)
  Merge { merged, held_back } = independence.merge(histories)
  if not held_back[at].starts_with(independence.trace([action])) { return true }

  clashes = independence.clashes(histories)
  parts = held_back.map(part => part.rounds())
  proof independence.leader_has_entry(
    logs,
    merged.some_order(),
    logs_of(held_back),
    parts,
    at,
    action,
  )
  clashes.any(clash => clash.position == at and clash.action == action)
}

pub fn clashes_ignore_order(independence: Declaration, u: [List<Int>], v: [List<Int>]) -> Bool {
  claim if independence.each_equivalent(u, v) { result }

  (left, right) = (traces_of(independence, u), traces_of(independence, v))
  (first, second) = (independence.merge(left), independence.merge(right))
  u_rounds = first.held_back.map(part => part.rounds())
  v_rounds = second.held_back.map(part => part.rounds())
  proof if independence.each_equivalent(u, v) {
    (u_parts, v_parts) = (logs_of(first.held_back), logs_of(second.held_back))
    independence.same_parts_in_place(
      u,
      first.merged.some_order(),
      u_parts,
      v,
      second.merged.some_order(),
      v_parts,
    )
    prove every at, rounds in u_rounds { rounds == v_rounds[at] } by {
      independence.same_rounds(u_parts[at], v_parts[at], rounds, v_rounds[at])
      prove every n, round in rounds { round == v_rounds[at][n] } by {
        permutation_sorted(round, v_rounds[at][n], (a, b) => a < b)
      }
    }
  }

  independence.clashes(left) == independence.clashes(right)
}

// With a key, both calls fail, or they give the same entries.
pub fn clashes_by_ignore_order(
  independence: Declaration,
  u: [List<Int>],
  v: [List<Int>],
  take key: fn(Int) -> F64,
) -> Bool {
  claim if independence.each_equivalent(u, v) { result }

  (left, right) = (traces_of(independence, u), traces_of(independence, v))
  (first, second) = (independence.merge(left), independence.merge(right))
  proof if independence.each_equivalent(u, v) {
    (u_parts, v_parts) = (logs_of(first.held_back), logs_of(second.held_back))
    independence.same_parts_in_place(
      u,
      first.merged.some_order(),
      u_parts,
      v,
      second.merged.some_order(),
      v_parts,
    )
    prove every at, part in u_parts {
      independence.has_tie(part, key) == independence.has_tie(v_parts[at], key)
    } by {
      independence.same_ties(part, v_parts[at], key)
    }

    prove every of_u: List<List<List<Int>>> {
      every of_v: List<List<List<Int>>> {
        if independence.are_sorted_parts(u_parts, of_u, key)
            and independence.are_sorted_parts(v_parts, of_v, key) {
          of_u == of_v
        }
      }
    } by {
      independence.same_sorted_parts(u_parts, v_parts, of_u, of_v, key)
    }
  }

  (independence.clashes_by(left, key) catch _ { none })
    == (independence.clashes_by(right, key) catch _ { none })
}

// The last laws are about translating. Without a key, it never fails.
pub fn translation_needs_no_key(
  from: Declaration,
  log: [Int],
  take translation: fn(Int) -> Int,
  to: Declaration,
) {
  claim succeeds

  _ = from.trace(log).translate(translation, to)
}

// Translating each action to itself, under the trace's own declaration, gives an equal trace.
pub fn translating_to_itself(
  independence: Declaration,
  log: [Int],
  take key: fn(Int) -> F64,
) -> Bool {
  claim succeeds and result

  prove every n: Size {
    not independence.any_dependent_tie(independence.in_round(log, n).map(itself), key)
  } by {
    independence.round_runs_together(log, n)
  }

  original = independence.trace(log)
  original == original.translate(itself, independence)
    and original == original.translate(itself, independence, key)
}

// If x and y can't swap, and nor could the actions that they came from, they keep the log's order.
pub fn translating_keeps_order(
  from: Declaration,
  log: [Int],
  take translation: fn(Int) -> Int,
  to: Declaration,
  x: Int,
  y: Int,
) -> List<Int> {
  spec are_bound = from.originals_depend(log, (old translation), x, y) and not to.independent(x, y)

  claim succeeds
  claim if succeeds and are_bound {
    copies_of(result, x, y) == copies_of(log.map(translation), x, y)
  }

  translated = from.trace(log).translate(translation, to)
  actions = translated.actions()
  proof if are_bound {
    to.same_order(translated.some_order(), actions, itself, x, y)
    prove every order: Sequence<Int> {
      if from.equivalent(log, order.actions) {
        copies_of(order.actions.map(translation), x, y) == copies_of(log.map(translation), x, y)
      }
    } by {
      from.same_order(log, order.actions, translation, x, y)
    }
  }

  actions
}

// Both calls fail, or they give equal traces, even if the new declaration lets less swap.
pub fn translate_ignores_order(
  from: Declaration,
  log: Reordered,
  take translation: fn(Int) -> Int,
  to: Declaration,
  take key: fn(Int) -> F64,
) -> Bool {
  claim if is_reordered(from, log) { result }

  translate_alike(from, log, translation, to, itself)
    and translate_alike(from, log, translation, to, key)
}

fn translate_alike<SortKey: Ordered>(
  from: Declaration,
  log: Reordered,
  translation: fn(Int) -> Int,
  to: Declaration,
  key: fn(Int) -> SortKey,
) -> Bool {
  claim if is_reordered(from, log) { result }

  Reordered { original, swapped } = log
  proof if is_reordered(from, log) {
    from.same_translated_ties(original, swapped, translation, to, key)
    prove every of_u: List<List<Int>> {
      every of_v: List<List<Int>> {
        if not from.has_translated_tie(original, translation, to, key)
            and from.are_translated_rounds(original, translation, of_u, key)
            and from.are_translated_rounds(swapped, translation, of_v, key) {
          to.equivalent(flattened(of_u), flattened(of_v))
        }
      }
    } by {
      from.same_translation(original, swapped, translation, to, of_u, of_v, key)
    }
  }

  (from.trace(original).translate(translation, to, key) catch _ { none })
    == (from.trace(swapped).translate(translation, to, key) catch _ { none })
}
