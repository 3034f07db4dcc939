// Empties long traces from the front, one action at a time, as a scheduler does.
import random
import traces { Independence, Trace }
import ./support/limits { confirm_within, promised_limit }
import /tests/support/functions { are_different, last_digit }

const size = 100_000

fn confirm_emptying(title: Str, order: [Int]) {
  digits = Independence<Int, Int>.of_rule(last_digit, are_different)
  numbers = List.filled_by(size, n => n)
  confirm_within(promised_limit, title, () => {
    var work = digits.trace(numbers)
    not work.remove_first(10)
      and work == digits.trace(numbers)
      and order[..size - 10].all(action => work.remove_first(action))
      and work.rounds() == [numbers[size - 10..]]
      and order[size - 10..].all(action => work.remove_first(action))
      and work == digits.trace([])
      and not work.remove_first(0)
  })
}

// The rest tries other traces, made in one order and emptied in another.
type Dependence = within_kinds | none_at_all
type Order = by_round | by_kind | by_kind_backward | at_random

// The kinds are the digits, and -1 for an extra job.
// This uses `of_pairs`, since the prover can't prove that in a program that never calls it.
fn Dependence.declaration(self) -> Independence<Int, Int> {
  pairs = List.filled_by(121, n => (n / 11 - 1, n % 11 - 1))
  Independence.of_pairs(last_digit, pairs.filter(((a, b)) => self is :none_at_all or a != b))
}

// Each of these keeps the numbers of one kind in order.
fn Order.numbers(self, seed: u64) -> List<Int> {
  var kinds = List.filled_by(size, last_digit), rng = random.new(seed)
  match self {
    :by_round => {}
    :by_kind => kinds.sort()
    :by_kind_backward => kinds.sort_by(kind => -kind)
    :at_random => rng.shuffle(edit kinds)
  }

  var next = List.filled_by(10, kind => kind)
  kinds.map(kind => replace(edit next[kind], next[kind] + 10))
}

// What else the scheduler does each time that it removes an action.
type Chore = nothing | try_too_soon | run_extra_job | add_later_job

fn Chore.run(self, edit work: Trace<Int, Int>, action: Int) -> Bool {
  match self {
    :nothing => true
    :try_too_soon => not work.remove_first(size + action)
    :run_extra_job => {
      work.push(-1)
      work.remove_first(-1)
    }
    :add_later_job => {
      work.push(size + action)
      true
    }
  }
}

// The actions go round and round this many different numbers.
fn confirm_orders(dependence: Dependence, cycle: Int, chore: Chore) {
  Console.print("{cycle} different actions that depend {dependence}, and {chore}")
  independence = dependence.declaration()
  for made in Order.all {
    for emptied in Order.all {
      confirm_within(promised_limit, "made {made}, emptied {emptied}", () => {
        var work = independence.trace(made.numbers(seed: 1).map(n => n % cycle))
        emptied.numbers(seed: 2).all(n => chore.run(edit work, n) and work.remove_first(n % cycle))
          and work.size() == if chore is :add_later_job { size } else { 0 }
      })
    }
  }
}

fn main() {
  for dependence in Dependence.all {
    for cycle in [size, 20] {
      for chore in Chore.all { confirm_orders(dependence, cycle, chore) }
    }
  }

  Console.print("The numbers below {size}")
  confirm_emptying("in order", List.filled_by(size, n => n))
  confirm_emptying("each round backward", List.filled_by(size, n => n / 10 * 10 + 9 - n % 10))
}
