// Empties long traces from the front, one action at a time, as a scheduler does.
import random
import traces { Independence, Trace }
import ./support/limits { confirm_within }

const size = 100_000
const promised_limit = 10s

fn last_digit(action: Int) -> Int { action % 10 }

fn are_different(a: Int, b: Int) -> Bool { a != b }

fn remove_first(edit work: Trace<Int, Int>, action: Int) -> Bool {
  work = work.strip_prefix(work.independence.trace([action])) else return false
  true
}

fn confirm_emptying(title: Str, order: [Int]) {
  digits = Independence<Int, Int>.of_rule(last_digit, are_different)
  numbers = List.filled_by(size, n => n)
  confirm_within(promised_limit, title, () => {
    var work = digits.trace(numbers)
    not remove_first(edit work, 10)
      and work == digits.trace(numbers)
      and order[..size - 10].all(action => remove_first(edit work, action))
      and work.rounds() == [numbers[size - 10..]]
      and order[size - 10..].all(action => remove_first(edit work, action))
      and work == digits.trace([])
      and not remove_first(edit work, 0)
  })
}

// The rest tries other traces, made in one order and emptied in another.
type Dependence = within_kinds | none_at_all
type Order = by_round | by_kind | by_kind_backward | at_random

fn Dependence.allows(self, a: Int, b: Int) -> Bool { self is :none_at_all or a != b }

// Each of these keeps the numbers of one kind in order.
fn Order.numbers(self, seed: u64) -> List<Int> {
  var kinds = List.filled_by(size, last_digit), rng = random.new(seed)
  match self {
    :by_round => {}
    :by_kind => kinds.sort()
    :by_kind_backward => kinds.sort_by(kind => -kind)
    :at_random => rng.shuffle(edit kinds)
  }

  var next = List.filled_by(10, kind => kind)
  kinds.map(kind => replace(edit next[kind], next[kind] + 10))
}

// What else the scheduler does each time that it removes an action.
type Chore = nothing | try_too_soon | run_extra_job | add_later_job

fn Chore.run(self, edit work: Trace<Int, Int>, action: Int) -> Bool {
  match self {
    :nothing => true
    :try_too_soon => not remove_first(edit work, size + action)
    :run_extra_job => {
      work.push(-1)
      remove_first(edit work, -1)
    }
    :add_later_job => {
      work.push(size + action)
      true
    }
  }
}

// The actions go round and round this many different numbers.
fn confirm_orders(dependence: Dependence, cycle: Int, chore: Chore) {
  Console.print("{cycle} different actions that depend {dependence}, and {chore}")
  independence = Independence<Int, Int>.of_rule(last_digit, Dependence.allows(dependence, _, _))
  for made in Order.all {
    for emptied in Order.all {
      confirm_within(promised_limit, "made {made}, emptied {emptied}", () => {
        var work = independence.trace(made.numbers(seed: 1).map(n => n % cycle))
        emptied.numbers(seed: 2)
            .all(n => chore.run(edit work, n) and remove_first(edit work, n % cycle))
          and work.size() == if chore is :add_later_job { size } else { 0 }
      })
    }
  }
}

fn main() {
  for dependence in Dependence.all {
    for cycle in [size, 20] {
      for chore in Chore.all { confirm_orders(dependence, cycle, chore) }
    }
  }

  Console.print("The numbers below {size}")
  confirm_emptying("in order", List.filled_by(size, n => n))
  confirm_emptying("each round backward", List.filled_by(size, n => n / 10 * 10 + 9 - n % 10))
}
