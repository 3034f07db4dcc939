import random
import traces { Independence, Trace, itself }
import ./support/functions { are_different, last_digit }
import ./support/letters { letters }
import ./support/random_declarations { random_declaration }
import ./model { Action, Sequence, World }

test "an action can be removed past those that it can swap with, and only once" {
  var work = letters("acb")
  expect not work.remove_first('c') and work == letters("acb")
  expect work.remove_first('b') and work == letters("ac")
  expect not work.remove_first('b') and work == letters("ac")
  expect work.remove_first('a') and work.remove_first('c') and work.is_empty()
}

test "removing from a copy leaves the original as it was" {
  var work = letters("abcrrr")
  expect work.remove_first('b')
  var other = copy work
  expect other.remove_first('a') and other == letters("crrr")
  expect work == letters("acrrr") and work.remove_first('a')
}

test "merging and its clashes go by what's left after a removal" {
  digits = Independence<Int, Int>.of_rule(last_digit, are_different)
  var histories = [digits.trace([0, 10, 1, 11, 2]), digits.trace([20, 1])]
  var disputed: List<Int> = [0, 10]
  if each(false, true) {
    expect histories[0].remove_first(0)
    disputed = [10]
  }

  merge = digits.merge(histories)
  expect merge.merged.actions() == [1, 2, 11]
  expect merge.held_back.map(part => part.actions()) == [disputed, [20]]

  clashes = digits.clashes(histories)
  expect clashes.map(c => (c.position, c.action, c.other_position, c.other_action))
    == [(0, disputed[0], 1, 20), (1, 20, 0, disputed[0])]
  expect digits.clashes_by(histories, action => -action) == clashes
}

test "an action is removed just if some reordering begins with it, and can be put back" (
  world: World,
  sequence: Sequence,
  action: Action,
) {
  var work = world.trace(sequence)
  is_removed = work.remove_first(action)
  expect is_removed == world.prefixes(sequence).has([action])
  expect (if is_removed { world.trace([action]).concat(work) } else { work })
    == world.trace(sequence)
}

fn expect_same_answers(used: Trace<Int, Int>, fresh: Trace<Int, Int>, other: Trace<Int, Int>) {
  independence = fresh.independence
  expect used == fresh and fresh == used
  expect used.size() == fresh.size() and used.is_empty() == fresh.is_empty()
  expect used.rounds() == fresh.rounds() and used.actions_by(itself) == fresh.actions()
  expect used.translate(itself, independence) == fresh
  expect used.concat(other) == fresh.concat(other) and other.concat(used) == other.concat(fresh)
  expect fresh.concat(other).strip_prefix(used) == other and used.starts_with(fresh)
  expect used.common_prefix(other) == fresh.common_prefix(other)
  expect used.common_extension(other) == fresh.common_extension(other)
  expect independence.merge([used, other, used]) == independence.merge([fresh, other, fresh])
  expect independence.settle([other, used]) == independence.settle([other, fresh])
}

test "after removals and additions, every call answers as for a new trace" (seed: u64) {
  var rng = random.new(seed)
  (model, independence) = random_declaration(edit rng)
  actions = model.can_swap.size
  var log = List.filled_by(rng.below(20), _ => rng.below(actions))
  var work = independence.trace(log)
  for _ in 0..40 {
    action = if rng.chance(0.8) {
      rng.choice(log.first_items(4)) else 0
    } else {
      rng.below(actions)
    }

    match rng.below(8) {
      0 => {
        work.push(action)
        log.push(action)
      }
      1 => {
        work = work.concat(independence.trace([action]))
        log.push(action)
      }
      else => {
        rest = model.strip_prefix(log, [action])
        expect work.remove_first(action) == (rest is not none)
        if rest is some(shorter) { log = shorter }
      }
    }

    expect_same_answers(work, independence.trace(log), independence.trace([action]))
  }
}
