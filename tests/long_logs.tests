// Compares every call with the second model, on logs of up to 200 actions and 40 kinds.
import random
import traces { Independence }
import ./long_model { Log, Model }
import ./support/random_declarations { random_declaration }

data Case { model: Model, independence: Independence<Int, Int>, left: Log, right: Log }

// Unrelated logs would nearly always conflict at once. So these are two views of one run, which may
// be cut short, and of which one may have a wrong action.
fn random_case(seed: u64) -> Case {
  var rng = random.new(seed)
  (model, independence) = random_declaration(edit rng)
  actions = model.can_swap.size
  run = List.filled_by(rng.between(8, 200), _ => rng.below(actions))
  var left = model.shuffled(run, edit rng), right = model.shuffled(run, edit rng)
  if rng.chance(0.5) { right[rng.below(run.size)] = rng.below(actions) }
  if rng.chance(0.6) {
    size = rng.below(run.size)
    left.truncate(size + rng.below(8))
    right.truncate(size + rng.below(8))
  }

  Case { model, independence, left, right }
}

fn expect_models_answers(case: Case) {
  Case { model, independence, left, right } = case
  for (u, v) in [(left, right), (right, left)] {
    (a, b) = (independence.trace(u), independence.trace(v))
    expect a.rounds() == model.rounds(u)
    expect a.rounds_by(action => -action) == model.rounds(u).map(round => round.reversed())
    expect (a == b) == (model.rounds(u) == model.rounds(v))
    expect a.concat(b).actions() == model.actions(u + v)

    rest = model.strip_prefix(u, v)
    expect a.starts_with(b) == (rest is not none)
    expect a.strip_prefix(b)?.actions() == rest.map(log => model.actions(log))
    expect a.common_prefix(b).actions() == model.actions(model.common_prefix(u, v))
    expect a.common_extension(b)?.actions()
      == model.common_extension(u, v).map(log => model.actions(log))
  }
}

test "long logs get the model's answers" (seed: u64) { expect_models_answers(random_case(seed)) }

type Relation = equal | prefix | merge | conflict

fn Case.relation(self) -> Relation {
  whole = @model.common_extension(@left, @right) else return :conflict
  if whole.size > max(@left.size, @right.size) { return :merge }
  if @left.size == @right.size { :equal } else { :prefix }
}

test "they do for logs that are equal, that begin one another, that merge and that conflict" {
  cases = List.filled_by(100, seed => random_case(u64(seed)))
  for case in cases { expect_models_answers(case) }
  for relation in Relation.all { expect cases.count(case => case.relation() == relation) >= 5 }
}
