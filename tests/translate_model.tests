// Checks `translate` with both models, between any two declarations.
import random
import traces { TiedKeys, itself }
import ./support/random_declarations { random_declaration }
import ./model { Action, Sequence, World }

test "every order gets the model's translation, or the same failure" (
  from: World,
  to: World,
  sequence: Sequence,
  names: [Action; 4],
  ranks: [Bool; 4],
) {
  rounds = from.rounds(sequence).map(round => round.map(a => names[a]).sorted_by(a => ranks[a]))
  has_tie = rounds.any(round => {
    round.any(a => round.any(b => a != b and ranks[a] == ranks[b] and not to.can_swap(a, b)))
  })

  expected = to.trace(rounds.flatten())
  for order in from.orders(sequence) {
    log = from.trace(order)
    if has_tie {
      expect log.translate(a => names[a], expected.independence, a => ranks[a]) fails TiedKeys {}
    } else {
      expect log.translate(a => names[a], expected.independence, a => ranks[a]) == expected
    }
  }
}

test "the answer is one of the original's orders, translated action by action" (
  from: World,
  to: World,
  sequence: Sequence,
  names: [Action; 4],
) {
  translated = from.trace(sequence).translate(a => names[a], to.trace([]).independence)
  expect from.orders(sequence).any(order => translated == to.trace(order.map(a => names[a])))
}

test "long logs get the model's translation, and translate to themselves" (seed: u64) {
  var rng = random.new(seed)
  (model, from) = random_declaration(edit rng)
  (new_model, to) = random_declaration(edit rng)
  names = model.can_swap.map(_ => rng.below(new_model.can_swap.size))
  run = List.filled_by(rng.below(200), _ => rng.below(names.size))
  expected = model.rounds(run).flat_map(round => round.map(a => names[a]).sorted())

  log = from.trace(model.shuffled(run, edit rng))
  expect log.translate(a => names[a], to).rounds() == new_model.rounds(expected)
  expect log.translate(itself, from) == log
  expect log.translate(itself, from, _ => 0) == log
}
