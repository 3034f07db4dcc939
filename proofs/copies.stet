part of traces

// Removing each action of a sequence from another can be done by counting copies.

spec fn copy_count<Action: Key + Copy + Owned>(actions: [Action], x: Action) -> Int {
  actions.count(action => action == x)
}

spec fn are_counts<Action: Key + Copy + Owned>(
  counts: Map<Action, Int>,
  actions: [Action],
) -> Bool {
  every x: Action { (counts.get(x) else 0) == copy_count(actions, x) }
}

proof fn one_copy_fewer<Action: Key + Copy + Owned>(u: [Action], x: Action, y: Action) {
  rest = without_first(u, x)
  claim if u.has(x) { rest.size == u.size - 1 } else { rest == u }
  claim copy_count(rest, y) == copy_count(u, y) - (if x == y and u.has(x) { 1 } else { 0 })

  if u.size > 0 { one_copy_fewer(u[1..], x, y) }
}

proof fn without_each_of_none<Action: Key + Copy + Owned>(removed: [Action]) {
  claim without_each([], removed).size == 0

  if removed.size > 0 { without_each_of_none(removed[1..]) }
}

proof fn without_each_of_one_more<Action: Key + Copy + Owned>(
  u: [Action],
  x: Action,
  removed: [Action],
) {
  decreases removed.size
  claim without_each(u + [x], removed)
    == without_each(u, removed) + (if copy_count(u, x) < copy_count(removed, x) { [] } else { [x] })

  if removed.first() is some(first) {
    without_first_joined(u, [x], first)
    one_copy_fewer(u, first, x)
    without_each_of_one_more(without_first(u, first), x, removed[1..])
  }
}
