// Compares every call with the second model, on logs of up to 200 actions and 40 kinds.
import random
import traces { Independence }
import ./long_model { Log, Model }
import ./support/functions { is_allowed }

// Each kind has this many different actions.
const actions_per_kind = 3

data Case { model: Model, independence: Independence<Int, Int>, left: Log, right: Log }

fn kind_of(action: Int) -> Int { action / actions_per_kind }

pub fn random_declaration(edit rng: random.Rng) -> (Model, Independence<Int, Int>) {
  kinds = rng.between(1, if rng.chance(0.5) { 8 } else { 40 })
  actions = kinds * actions_per_kind

  // The table isn't symmetric, and two kinds are independent if it allows both orders.
  density = [0.5, 0.8, 0.95, 0.99][rng.below(4)]
  allowed = List.filled_by(kinds, _ => List.filled_by(kinds, _ => rng.chance(density)))
  pairs = List
    .filled_by(kinds * kinds, n => (n / kinds, n % kinds))
    .filter(((a, b)) => allowed[a][b] and allowed[b][a])
  independence = if rng.chance(0.5) {
    Independence<Int, Int>.of_rule(kind_of, is_allowed(allowed, _, _))
  } else {
    Independence<Int, Int>.of_pairs(kind_of, pairs.filter(((a, b)) => a <= b))
  }

  independent = Set.of(pairs)
  model = Model {
    can_swap: List.filled_by(actions, a => {
      List.filled_by(actions, b => independent.has((kind_of(a), kind_of(b))))
    }),
  }

  (model, independence)
}

// Unrelated logs would nearly always conflict at once. So these are two views of one run, which may
// be cut short, and of which one may have a wrong action.
fn random_case(seed: u64) -> Case {
  var rng = random.new(seed)
  (model, independence) = random_declaration(edit rng)
  actions = model.can_swap.size
  run = List.filled_by(rng.between(8, 200), _ => rng.below(actions))
  var left = model.shuffled(run, edit rng), right = model.shuffled(run, edit rng)
  if rng.chance(0.5) { right[rng.below(run.size)] = rng.below(actions) }
  if rng.chance(0.6) {
    size = rng.below(run.size)
    left.truncate(size + rng.below(8))
    right.truncate(size + rng.below(8))
  }

  Case { model, independence, left, right }
}

fn expect_models_answers(case: Case) {
  Case { model, independence, left, right } = case
  for (u, v) in [(left, right), (right, left)] {
    (a, b) = (independence.trace(u), independence.trace(v))
    expect a.rounds() == model.rounds(u)
    expect a.rounds_by(action => -action) == model.rounds(u).map(round => round.reversed())
    expect (a == b) == (model.rounds(u) == model.rounds(v))
    expect a.concat(b).actions() == model.actions(u + v)

    rest = model.strip_prefix(u, v)
    expect a.starts_with(b) == (rest is not none)
    expect a.strip_prefix(b)?.actions() == rest.map(log => model.actions(log))
    expect a.common_prefix(b).actions() == model.actions(model.common_prefix(u, v))
    expect a.common_extension(b)?.actions()
      == model.common_extension(u, v).map(log => model.actions(log))
  }
}

test "long logs get the model's answers" (seed: u64) { expect_models_answers(random_case(seed)) }

type Relation = equal | prefix | merge | conflict

fn Case.relation(self) -> Relation {
  whole = @model.common_extension(@left, @right) else return :conflict
  if whole.size > max(@left.size, @right.size) { return :merge }
  if @left.size == @right.size { :equal } else { :prefix }
}

test "they do for logs that are equal, that begin one another, that merge and that conflict" {
  cases = List.filled_by(100, seed => random_case(u64(seed)))
  for case in cases { expect_models_answers(case) }
  for relation in Relation.all { expect cases.count(case => case.relation() == relation) >= 5 }
}
