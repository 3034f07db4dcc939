// Empties long traces from the front, one action at a time, as a scheduler does.
import traces { Independence, Trace }
import ./support/limits { confirm_within }

const size = 100_000
const promised_limit = 10s

fn last_digit(action: Int) -> Int { action % 10 }

fn are_different(a: Int, b: Int) -> Bool { a != b }

fn remove_first(edit work: Trace<Int, Int>, action: Int) -> Bool {
  work = work.strip_prefix(work.independence.trace([action])) else return false
  true
}

fn confirm_emptying(title: Str, order: [Int]) {
  digits = Independence<Int, Int>.of_rule(last_digit, are_different)
  numbers = List.filled_by(size, n => n)
  confirm_within(promised_limit, title, () => {
    var work = digits.trace(numbers)
    not remove_first(edit work, 10)
      and work == digits.trace(numbers)
      and order[..size - 10].all(action => remove_first(edit work, action))
      and work.rounds() == [numbers[size - 10..]]
      and order[size - 10..].all(action => remove_first(edit work, action))
      and work == digits.trace([])
      and not remove_first(edit work, 0)
  })
}

fn main() {
  Console.print("The numbers below {size}")
  confirm_emptying("in order", List.filled_by(size, n => n))
  confirm_emptying("each round backward", List.filled_by(size, n => n / 10 * 10 + 9 - n % 10))
}
