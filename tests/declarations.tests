// When two declarations are the same, and what that means for their traces.
import random
import traces { Independence, Trace, itself }
import ./support/functions { are_different, nan }
import ./support/refusals { combine_every_way, expect_list_refused, expect_refused }

type Declaration = Independence<Int, Int>

fn remainder(action: Int, divisor: Int) -> Int { action % divisor }

fn unchanged(action: Int) -> Int { action }

fn are_apart(a: Int, b: Int, gap: F64) -> Bool { F64((a - b).abs()) >= gap }

fn are_near(a: Int, b: Int, gap: F64) -> Bool { F64((a - b).abs()) < gap }

fn are_both_in(kinds: Set<Int>, a: Int, b: Int) -> Bool { kinds.has(a) and kinds.has(b) }

// The declarations in a group are the same, and differ from those in every other group.
fn groups() -> List<List<Declaration>> {
  [
    [
      Declaration.of_pairs(itself, [(0, 1), (2, 2)]),
      Declaration.of_pairs(itself, [(2, 2), (1, 0), (0, 1)]),
    ],
    [Declaration.of_pairs(itself, [(0, 1)])],

    // These have the same pairs as that one, and another `kind_of`, even if it gives the same
    // kinds.
    [Declaration.of_pairs(unchanged, [(0, 1)])],
    [Declaration.of_pairs(remainder(_, 2), [(0, 1)])],
    [Declaration.of_pairs(remainder(_, 3), [(0, 1)])],

    // After the first, each changes a function or an argument that it stores.
    [Declaration.of_rule(remainder(_, 3), are_apart(_, _, 1.0))],
    [Declaration.of_rule(remainder(_, 3), are_apart(_, _, 2.0))],
    [Declaration.of_rule(remainder(_, 3), are_near(_, _, 1.0))],
    [Declaration.of_rule(remainder(_, 2), are_apart(_, _, 1.0))],
    [Declaration.of_rule(itself, are_apart(_, _, 1.0))],

    // Stored arguments only have to be equal.
    [
      Declaration.of_rule(itself, are_both_in(Set.of([0, 1]), _, _)),
      Declaration.of_rule(itself, are_both_in(Set.of([1, 0]), _, _)),
    ],

    // Each rule here agrees on every kind with the pairs below it.
    [Declaration.of_rule(itself, are_both_in(Set.of([2]), _, _))],
    [Declaration.of_pairs(itself, [(2, 2)])],
    [Declaration.of_rule(itself, are_both_in(Set(), _, _))],
    [Declaration.of_pairs(itself, [])],
  ]
}

test "a declaration that's made again is the same, and its traces combine" {
  group = each(0..groups().size)
  for first in groups()[group] {
    for second in groups()[group] {
      (a, b) = (first.trace([0, 1, 2]), second.trace([0, 1, 2]))
      expect first == second and a == b
      combine_every_way(a, b)
    }
  }
}

test "traces of different declarations are unequal, and can't be combined" {
  declarations = groups().map(group => group[0])
  (i, j) = (each(0..declarations.size), each(0..declarations.size))
  if i == j { return }

  log = List.filled(each(0, 1), 0)
  expect declarations[i] != declarations[j]
  expect_refused(declarations[i].trace(log), declarations[j].trace(log))
}

fn is_above(action: Int, limit: F64) -> Int {
  if F64(action) > limit { 1 } else { 0 }
}

// Machines can work at the same time if they're far apart. A position that isn't known is a NaN.
fn are_far(positions: [F64], a: Int, b: Int) -> Bool { (positions[a] - positions[b]).abs() > 1.0 }

test "traces of a declaration that stores a NaN are equal to themselves, and combine" {
  declaration = each(
    Declaration.of_rule(itself, are_apart(_, _, nan)),
    Declaration.of_pairs(is_above(_, nan), []),
  )
  (a, b) = (declaration.trace([0, 1]), declaration.trace([0, 1]))
  expect a == b and a != declaration.trace([1, 0])
  combine_every_way(a, b)
  expect a.rounds() == [[0], [1]]
}

test "a NaN in a rule's table doesn't stop other actions from swapping" {
  workshop = Declaration.of_rule(itself, are_far([0.0, 5.0, nan], _, _))
  expect workshop.trace([0, 1]) == workshop.trace([1, 0])
  expect workshop.trace([0, 1]).strip_prefix(workshop.trace([1])) == workshop.trace([0])
}

test "declarations that store NaNs combine only where they let the same actions swap" {
  first = Declaration.of_rule(itself, are_far([0.0, 5.0, 9.0, nan], _, _))
  second = Declaration.of_rule(itself, are_far([0.0, 5.0, 5.0, nan], _, _))
  expect first.trace([0, 1]) == second.trace([1, 0])
  expect_refused(first.trace([1, 2]), second.trace([1, 2]))
}

test "that goes for an action from each trace too" {
  first = Declaration.of_rule(itself, are_far([0.0, 5.0, nan], _, _))
  second = Declaration.of_rule(itself, are_far([0.0, 0.0, nan], _, _))
  expect_refused(first.trace([0]), second.trace([1]))
}

test "they also have to give the actions the same kinds" {
  first = Declaration.of_rule(itself, are_apart(_, _, nan))
  second = Declaration.of_rule(remainder(_, 2), are_apart(_, _, nan))
  expect_refused(first.trace([2]), second.trace([2]))
}

test "a declaration that stores a NaN differs from every one that doesn't" {
  with_nan = Declaration.of_rule(itself, are_apart(_, _, nan)).trace([])
  without = groups()[each(0..groups().size)][0].trace([])
  if each(true, false) {
    expect_refused(with_nan, without)
  } else {
    expect_refused(without, with_nan)
  }
}

test "declarations that store 0.0 and -0.0 count as the same" {
  a = Declaration.of_rule(itself, are_apart(_, _, 0.0)).trace([0, 1])
  b = Declaration.of_rule(itself, are_apart(_, _, -0.0)).trace([1, 0])
  expect a == b
  combine_every_way(a, b)
}

test "a history of another declaration is refused wherever it is in a list, even alone" {
  (ours, theirs) = (groups()[0][0], groups()[1][0])
  var histories = List.filled(each(1..=3), ours.trace([0]))
  histories[each(0..histories.size)] = theirs.trace([])
  expect_list_refused(ours, histories)
}

test "declarations that store NaNs have to agree between any two histories of a list" {
  first = Declaration.of_rule(itself, are_far([0.0, 5.0, nan], _, _))
  second = Declaration.of_rule(itself, are_far([0.0, 0.0, nan], _, _))
  expect_list_refused(first, [first.trace([]), second.trace([0]), second.trace([1])])
}

// Where a declaration stores its NaN, and what its functions say of three actions and three kinds.
type Small = Int where 0 <= it < 3

type Layout =
  | in_rule
  | in_rule_with_other_kinds
  | in_rule_with_table
  | in_both
  | in_kind_of
  | in_kind_of_with_other_rule
  | in_kind_of_pairs

data Recipe { layout: Layout, kinds: [Small; 3], dependent: (Small, Small) }

fn kind_in(kinds: [Small; 3], _unused: F64, action: Int) -> Int { kinds[action] }

fn is_not(dependent: (Small, Small), _unused: F64, a: Int, b: Int) -> Bool {
  a != dependent.0 or b != dependent.1
}

fn are_neighbors(a: Int, b: Int) -> Bool { (a - b).abs() == 1 }

fn Recipe.kind_of(self) -> fn(Int) -> Int {
  match @layout {
    :in_rule => itself
    :in_rule_with_other_kinds => parity
    :in_rule_with_table => kind_in(@kinds, 0.0, _)
    else => kind_in(@kinds, nan, _)
  }
}

fn parity(action: Int) -> Int { action % 2 }

fn Recipe.declaration(self) -> Declaration {
  match @layout {
    :in_kind_of => Declaration.of_rule(@kind_of(), are_different)
    :in_kind_of_with_other_rule => Declaration.of_rule(@kind_of(), are_neighbors)
    :in_kind_of_pairs => Declaration.of_pairs(@kind_of(), [(@dependent.0, @dependent.1)])
    else => Declaration.of_rule(@kind_of(), is_not(@dependent, nan, _, _))
  }
}

fn Recipe.treats_alike(self, other: Recipe, actions: [Int]) -> Bool {
  (our_kind, their_kind) = (@kind_of(), other.kind_of())
  (ours, theirs) = (@declaration(), other.declaration())
  actions.all(a => {
    our_kind(a) == their_kind(a) and actions.all(b => ours.can_swap(a, b) == theirs.can_swap(a, b))
  })
}

// Unrelated declarations would nearly always be refused, so this changes at most one part.
fn Recipe.varied(self, edit rng: random.Rng) -> Recipe {
  var varied = self
  match rng.below(5) {
    0 => varied.layout = Layout.all[rng.below(Layout.all.size)]
    1 => varied.kinds[rng.below(3)] = Small(rng.below(3))
    2 => varied.dependent = (Small(rng.below(3)), Small(rng.below(3)))
    else => {}
  }

  varied
}

test "declarations that store NaNs mix just if they treat each two histories alike" {
  var rng = random.new(u64(each(0..300)))
  ours = Recipe { layout: each(Layout.all), kinds: [0, 1, 2], dependent: (0, 1) }
  recipes = List.filled_by(rng.between(1, 4), _ => ours.varied(edit rng))
  logs = recipes.map(_ => List.filled_by(rng.below(3), _ => rng.below(3)))
  histories = List.filled_by(logs.size, at => recipes[at].declaration().trace(logs[at]))

  var is_accepted = true
  for at, recipe in recipes {
    expect (ours.declaration().trace(logs[at]) == histories[at])
      == ours.treats_alike(recipe, logs[at])
    if logs.any(other => not ours.treats_alike(recipe, logs[at] + other)) { is_accepted = false }
  }

  if is_accepted {
    expect ours.declaration().settle(histories).rejected.size == logs.size
  } else {
    expect_list_refused(ours.declaration(), histories)
  }
}

fn sign_of(zero: F64, _action: Int) -> Int {
  if 1.0 / zero > 0.0 { 1 } else { -1 }
}

test "beside a NaN, even 0.0 and -0.0 have to give the same kinds" {
  first = Declaration.of_rule(sign_of(0.0, _), are_apart(_, _, nan))
  second = Declaration.of_rule(sign_of(-0.0, _), are_apart(_, _, nan))
  expect_refused(first.trace([0]), second.trace([0]))
}
