// Generates small declarations that store NaNs, and says which of them should mix.
import random
import traces { itself }
import ./declaration_groups { Declaration }
import ./functions { are_different, nan }

pub type Small = Int where 0 <= it < 3

pub type Layout =
  | in_rule
  | in_rule_with_other_kinds
  | in_rule_with_table
  | in_both
  | in_kind_of
  | in_kind_of_with_other_rule
  | in_kind_of_pairs

// Where a declaration stores its NaN, and what its functions say of three actions and three kinds.
pub data Recipe { layout: Layout, kinds: [Small; 3], dependent: (Small, Small) }

fn kind_in(kinds: [Small; 3], _unused: F64, action: Int) -> Int { kinds[action] }

fn parity(action: Int) -> Int { action % 2 }

fn is_not(dependent: (Small, Small), _unused: F64, a: Int, b: Int) -> Bool {
  a != dependent.0 or b != dependent.1
}

fn are_neighbors(a: Int, b: Int) -> Bool { (a - b).abs() == 1 }

fn Recipe.kind_of(self) -> fn(Int) -> Int {
  match @layout {
    :in_rule => itself
    :in_rule_with_other_kinds => parity
    :in_rule_with_table => kind_in(@kinds, 0.0, _)
    else => kind_in(@kinds, nan, _)
  }
}

pub fn Recipe.declaration(self) -> Declaration {
  match @layout {
    :in_kind_of => Declaration.of_rule(@kind_of(), are_different)
    :in_kind_of_with_other_rule => Declaration.of_rule(@kind_of(), are_neighbors)
    :in_kind_of_pairs => Declaration.of_pairs(@kind_of(), [(@dependent.0, @dependent.1)])
    else => Declaration.of_rule(@kind_of(), is_not(@dependent, nan, _, _))
  }
}

pub fn Recipe.treats_alike(self, other: Recipe, actions: [Int]) -> Bool {
  (our_kind, their_kind) = (@kind_of(), other.kind_of())
  (ours, theirs) = (@declaration(), other.declaration())
  actions.all(a => {
    our_kind(a) == their_kind(a) and actions.all(b => ours.can_swap(a, b) == theirs.can_swap(a, b))
  })
}

// Unrelated declarations would nearly always be refused, so this changes at most one part.
pub fn Recipe.varied(self, edit rng: random.Rng) -> Recipe {
  var varied = self
  match rng.below(5) {
    0 => varied.layout = Layout.all[rng.below(Layout.all.size)]
    1 => varied.kinds[rng.below(3)] = Small(rng.below(3))
    2 => varied.dependent = (Small(rng.below(3)), Small(rng.below(3)))
    else => {}
  }

  varied
}
