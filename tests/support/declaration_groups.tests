// Declarations that are the same, or differ, in each way that they can.
import traces { Independence, itself }
import ./functions { are_apart, remainder }

pub type Declaration = Independence<Int, Int>

fn unchanged(action: Int) -> Int { action }

fn are_near(a: Int, b: Int, gap: F64) -> Bool { F64((a - b).abs()) < gap }

fn are_both_in(kinds: Set<Int>, a: Int, b: Int) -> Bool { kinds.has(a) and kinds.has(b) }

// The declarations in a group are the same, and differ from those in every other group.
pub fn groups() -> List<List<Declaration>> {
  [
    [
      Declaration.of_pairs(itself, [(0, 1), (2, 2)]),
      Declaration.of_pairs(itself, [(2, 2), (1, 0), (0, 1)]),
    ],
    [Declaration.of_pairs(itself, [(0, 1)])],

    // These have the same pairs as that one, and another `kind_of`, even if it gives the same
    // kinds.
    [Declaration.of_pairs(unchanged, [(0, 1)])],
    [Declaration.of_pairs(remainder(_, 2), [(0, 1)])],
    [Declaration.of_pairs(remainder(_, 3), [(0, 1)])],

    // After the first, each changes a function or an argument that it stores.
    [Declaration.of_rule(remainder(_, 3), are_apart(_, _, 1.0))],
    [Declaration.of_rule(remainder(_, 3), are_apart(_, _, 2.0))],
    [Declaration.of_rule(remainder(_, 3), are_near(_, _, 1.0))],
    [Declaration.of_rule(remainder(_, 2), are_apart(_, _, 1.0))],
    [Declaration.of_rule(itself, are_apart(_, _, 1.0))],

    // Stored arguments only have to be equal.
    [
      Declaration.of_rule(itself, are_both_in(Set.of([0, 1]), _, _)),
      Declaration.of_rule(itself, are_both_in(Set.of([1, 0]), _, _)),
    ],

    // Each rule here agrees on every kind with the pairs below it.
    [Declaration.of_rule(itself, are_both_in(Set.of([2]), _, _))],
    [Declaration.of_pairs(itself, [(2, 2)])],
    [Declaration.of_rule(itself, are_both_in(Set(), _, _))],
    [Declaration.of_pairs(itself, [])],
  ]
}
