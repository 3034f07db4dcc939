// A declaration that stores a NaN isn't `==` to any, so its functions' answers decide what mixes.
import random
import traces { itself }
import ./support/declaration_groups { Declaration, groups }
import ./support/functions { are_apart, nan, remainder }
import ./support/nan_recipes { Layout, Recipe }
import ./support/refusals {
  combine_every_way, expect_list_refused, expect_refused, expect_refused_both_ways,
}

fn is_above(action: Int, limit: F64) -> Int {
  if F64(action) > limit { 1 } else { 0 }
}

// Machines can work at the same time if they're far apart. A position that isn't known is a NaN.
fn are_far(positions: [F64], a: Int, b: Int) -> Bool { (positions[a] - positions[b]).abs() > 1.0 }

test "traces of a declaration that stores a NaN are equal to themselves, and combine" {
  declaration = each(
    Declaration.of_rule(itself, are_apart(_, _, nan)),
    Declaration.of_pairs(is_above(_, nan), []),
  )
  (a, b) = (declaration.trace([0, 1]), declaration.trace([0, 1]))
  expect a == b and a != declaration.trace([1, 0])
  combine_every_way(a, b)
  expect a.rounds() == [[0], [1]]
}

test "a NaN in a rule's table doesn't stop other actions from swapping" {
  workshop = Declaration.of_rule(itself, are_far([0.0, 5.0, nan], _, _))
  expect workshop.trace([0, 1]) == workshop.trace([1, 0])
  expect workshop.trace([0, 1]).strip_prefix(workshop.trace([1])) == workshop.trace([0])
}

// Only `wide` lets 1 and 2 swap.
fn wide() -> Declaration {
  Declaration.of_rule(itself, are_far([0.0, 5.0, 9.0, nan], _, _))
}

fn close() -> Declaration {
  Declaration.of_rule(itself, are_far([0.0, 5.0, 5.0, nan], _, _))
}

test "an answer has the declaration of the first trace, or the one that the call was made on" {
  var answers = [
    wide().trace([0]).concat(close().trace([1])),
    close().trace([0]).concat(wide().trace([1])),
    close().merge([wide().trace([0]), wide().trace([1])]).merged,
  ]

  for edit answer in answers { answer.push(2) }
  expect answers[0].rounds() == [[0, 1, 2]]
  expect answers[1].rounds() == [[0, 1], [2]]
  expect answers[2].rounds() == [[0, 1], [2]]
}

test "a removed action no longer counts in a mix" {
  var work = wide().trace([0, 1, 2])
  other = close().trace([1, 0])
  expect_refused_both_ways(work, other)
  expect work.remove_first(2)
  expect work == other and other == work
  expect wide().merge([work, other]).merged.rounds() == [[0, 1]]
}

test "an added action does count" {
  var a = wide().trace([1]), b = close().trace([1])
  expect a == b
  a.push(2)
  b.push(2)
  expect a != b and a.rounds() == [[1, 2]] and b.rounds() == [[1], [2]]
}

test "declarations that store NaNs combine only where they let the same actions swap" {
  expect wide().trace([0, 1]) == close().trace([1, 0])
  expect_refused(wide().trace([1, 2]), close().trace([1, 2]))
}

test "that goes for an action from each trace too" {
  first = Declaration.of_rule(itself, are_far([0.0, 5.0, nan], _, _))
  second = Declaration.of_rule(itself, are_far([0.0, 0.0, nan], _, _))
  expect_refused(first.trace([0]), second.trace([1]))
}

test "they also have to give the actions the same kinds" {
  first = Declaration.of_rule(itself, are_apart(_, _, nan))
  second = Declaration.of_rule(remainder(_, 2), are_apart(_, _, nan))
  expect_refused(first.trace([2]), second.trace([2]))
}

test "a declaration that stores a NaN differs from every one that doesn't" {
  with_nan = Declaration.of_rule(itself, are_apart(_, _, nan)).trace([])
  without = groups()[each(0..groups().size)][0].trace([])
  expect_refused_both_ways(with_nan, without)
}

test "declarations that store NaNs have to agree between any two histories of a list" {
  first = Declaration.of_rule(itself, are_far([0.0, 5.0, nan], _, _))
  second = Declaration.of_rule(itself, are_far([0.0, 0.0, nan], _, _))
  expect_list_refused(first, [first.trace([]), second.trace([0]), second.trace([1])])
}

test "declarations that store NaNs mix just if they treat each two histories alike" {
  var rng = random.new(u64(each(0..300)))
  ours = Recipe { layout: each(Layout.all), kinds: [0, 1, 2], dependent: (0, 1) }
  recipes = List.filled_by(rng.between(1, 4), _ => ours.varied(edit rng))
  logs = recipes.map(_ => List.filled_by(rng.below(3), _ => rng.below(3)))
  histories = List.filled_by(logs.size, at => recipes[at].declaration().trace(logs[at]))

  var is_accepted = true
  for at, recipe in recipes {
    expect (ours.declaration().trace(logs[at]) == histories[at])
      == ours.treats_alike(recipe, logs[at])
    if logs.any(other => not ours.treats_alike(recipe, logs[at] + other)) { is_accepted = false }
  }

  if is_accepted {
    expect ours.declaration().settle(histories).rejected.size == logs.size
  } else {
    expect_list_refused(ours.declaration(), histories)
  }
}
