// Which declarations are the same. mixing.tests has those that differ.
import traces { Independence, itself }
import ./support/declaration_groups { Declaration, groups }
import ./support/functions { are_apart }
import ./support/refusals { combine_every_way }

test "the same pairs make an equal declaration, however they're listed" {
  letters = Independence<Char, Char>.of_pairs(itself, [('a', 'b'), ('c', 'd')])
  expect letters == Independence<Char, Char>.of_pairs(itself, [('d', 'c'), ('a', 'b'), ('a', 'b')])
  expect letters != Independence<Char, Char>.of_pairs(itself, [('a', 'b')])
}

test "a declaration that's made again is the same, and its traces combine" {
  group = each(0..groups().size)
  for first in groups()[group] {
    for second in groups()[group] {
      (a, b) = (first.trace([0, 1, 2]), second.trace([0, 1, 2]))
      expect first == second and a == b
      combine_every_way(a, b)
    }
  }
}

test "declarations that store 0.0 and -0.0 count as the same" {
  a = Declaration.of_rule(itself, are_apart(_, _, 0.0)).trace([0, 1])
  b = Declaration.of_rule(itself, are_apart(_, _, -0.0)).trace([1, 0])
  expect a == b
  combine_every_way(a, b)
}
