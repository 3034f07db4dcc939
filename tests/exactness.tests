// When one of a declaration's functions stores a NaN, the other may be `==` to its counterpart and
// still answer differently. These tests fail if such a function is trusted without being asked.
import traces { itself }
import ./support/declaration_groups { Declaration }
import ./support/functions { are_apart, are_different, nan }
import ./support/refusals { expect_refused, expect_refused_both_ways }

fn own_kind(_unused: F64, action: Int) -> Int { action }

fn differ_if_positive(zero: F64, a: Int, b: Int) -> Bool { a != b and 1.0 / zero > 0.0 }

fn differ_if_0_is_first(entries: Map<Int, Int>, a: Int, b: Int) -> Bool {
  a != b and entries.keys()[0] == 0
}

fn own_kind_if_positive(zero: F64, action: Int) -> Int {
  if 1.0 / zero > 0.0 { action } else { 0 }
}

fn own_kind_if_0_is_first(entries: Map<Int, Int>, action: Int) -> Int {
  if entries.keys()[0] == 0 { action } else { 0 }
}

fn one_kind(_action: Int) -> Int { 0 }

fn never_swap(_a: Int, _b: Int) -> Bool { false }

const forward = Map.of_pairs([(0, 0), (1, 0)])
const backward = Map.of_pairs([(1, 0), (0, 0)])

// Each of these puts a NaN in the other function.
fn with_rule(take rule: fn(Int, Int) -> Bool) -> Declaration {
  Declaration.of_rule(own_kind(nan, _), rule)
}

fn differ(_unused: F64, a: Int, b: Int) -> Bool { a != b }

fn with_kind_of(take kind_of: fn(Int) -> Int) -> Declaration {
  Declaration.of_rule(kind_of, differ(nan, _, _))
}

// Only the first declaration lets 0 and 1 swap.
fn expect_told_apart(loose: Declaration, strict: Declaration) {
  (a, b) = (loose.trace([0, 1]), strict.trace([0, 1]))
  expect a.rounds() == [[0, 1]] and b.rounds() == [[0], [1]]
  expect_refused_both_ways(a, b)
}

test "rules that tell 0.0 from -0.0 are refused" {
  expect_told_apart(
    with_rule(differ_if_positive(0.0, _, _)),
    with_rule(differ_if_positive(-0.0, _, _)),
  )
}

test "rules that store the same zero mix" {
  a = with_rule(differ_if_positive(0.0, _, _)).trace([0, 1])
  b = with_rule(differ_if_positive(0.0, _, _)).trace([0, 1])
  expect a == b and a.independence.merge([a, b]).merged.rounds() == [[0, 1]]
}

test "rules that go by a Map's order are refused" {
  expect_told_apart(
    with_rule(differ_if_0_is_first(forward, _, _)),
    with_rule(differ_if_0_is_first(backward, _, _)),
  )
}

test "a `kind_of` that tells 0.0 from -0.0 is refused" {
  expect_told_apart(
    with_kind_of(own_kind_if_positive(0.0, _)),
    with_kind_of(own_kind_if_positive(-0.0, _)),
  )
}

test "a `kind_of` that goes by a Map's order is refused" {
  expect_told_apart(
    with_kind_of(own_kind_if_0_is_first(forward, _)),
    with_kind_of(own_kind_if_0_is_first(backward, _)),
  )
}

test "a function that stores nothing, or just pairs, is only trusted if the other is equal" {
  expect_told_apart(with_kind_of(itself), with_kind_of(one_kind))
  expect_told_apart(with_rule(are_different), with_rule(never_swap))
  expect_told_apart(
    Declaration.of_pairs(own_kind(nan, _), [(0, 1)]),
    Declaration.of_pairs(own_kind(nan, _), []),
  )
}

fn sign_of(zero: F64, _action: Int) -> Int {
  if 1.0 / zero > 0.0 { 1 } else { -1 }
}

test "beside a NaN, even 0.0 and -0.0 have to give the same kinds" {
  first = Declaration.of_rule(sign_of(0.0, _), are_apart(_, _, nan))
  second = Declaration.of_rule(sign_of(-0.0, _), are_apart(_, _, nan))
  expect_refused(first.trace([0]), second.trace([0]))
}
