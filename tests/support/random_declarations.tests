// Makes a random declaration of up to 40 kinds, along with the long model of it.
import random
import traces { Independence }
import ../long_model { Model }
import ./functions { is_allowed }

// Each kind has this many different actions.
const actions_per_kind = 3

fn kind_of(action: Int) -> Int { action / actions_per_kind }

pub fn random_declaration(edit rng: random.Rng) -> (Model, Independence<Int, Int>) {
  kinds = rng.between(1, if rng.chance(0.5) { 8 } else { 40 })
  actions = kinds * actions_per_kind

  // The table isn't symmetric, and two kinds are independent if it allows both orders.
  density = [0.5, 0.8, 0.95, 0.99][rng.below(4)]
  allowed = List.filled_by(kinds, _ => List.filled_by(kinds, _ => rng.chance(density)))
  pairs = List
    .filled_by(kinds * kinds, n => (n / kinds, n % kinds))
    .filter(((a, b)) => allowed[a][b] and allowed[b][a])
  independence = if rng.chance(0.5) {
    Independence<Int, Int>.of_rule(kind_of, is_allowed(allowed, _, _))
  } else {
    Independence<Int, Int>.of_pairs(kind_of, pairs.filter(((a, b)) => a <= b))
  }

  independent = Set.of(pairs)
  model = Model {
    can_swap: List.filled_by(actions, a => {
      List.filled_by(actions, b => independent.has((kind_of(a), kind_of(b))))
    }),
  }

  (model, independence)
}
