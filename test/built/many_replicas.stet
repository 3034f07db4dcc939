// Merges many histories that agree, along with one that's empty, behind or in conflict.
import traces { Clash, Independence, Trace }
import ../support/limits { confirm_within, promised_limit }
import /tests/support/functions { are_different, last_digit }

type History = Trace<Int, Int>

fn numbers_below(end: Int) -> List<Int> { List.filled_by(end, n => n) }

fn placed(odd: History, position: Int, others: [History]) -> List<History> {
  others[..position] + [odd] + others[position..]
}

fn confirm_the_hundred(position: Size) {
  digits = Independence<Int, Int>.of_rule(last_digit, are_different)
  logs = List.filled_by(100, h => numbers_below(100_000 - h))
  hundred = logs.map(log => digits.trace(log))
  for size in [0, 50_000] {
    Console.print("A hundred long histories, and their first {size} actions at {position}")
    histories = placed(digits.trace(numbers_below(size)), position, hundred)
    confirm_within(promised_limit, "merge", () => {
      merge = digits.merge(histories)
      merge.merged == hundred[0] and merge.held_back == List.filled(101, digits.trace([]))
    })

    confirm_within(promised_limit, "clashes", () => digits.clashes(histories).is_empty())
  }

  Console.print("A hundred long histories, and one conflicting action at {position}")
  odd = digits.trace([100_000])
  histories = placed(odd, position, hundred)
  tens = logs.map(log => digits.trace(log.filter(n => n % 10 == 0)))
  confirm_within(promised_limit, "merge", () => {
    merge = digits.merge(histories)
    merge.merged == digits.trace(logs[0].filter(n => n % 10 != 0))
      and merge.held_back == placed(odd, position, tens)
      and merge.held_back.sum(part => part.size()) == 999_551
  })

  var expected = List<Clash<Int>>()
  for h in 0..=100 {
    if h == position { continue }
    expected.push(Clash { position: h, action: 0, other_position: position, other_action: 100_000 })
    expected.push(Clash { position, action: 100_000, other_position: h, other_action: 0 })
  }

  expected.sort_by(clash => clash.position)
  confirm_within(promised_limit, "clashes", () => digits.clashes(histories) == expected)
}

// Every read is in the first round of its held-back part, and clashes with just the write.
fn confirm_readers(title: Str, reads_of: fn(Int) -> List<Int>) {
  Console.print("2,000 histories with {title}, and one write")

  // This uses `of_pairs`, since the prover can't prove that in a program that never calls it.
  store = Independence<Int, Int>.of_pairs(last_digit, [(0, 0)])
  readers = List.filled_by(2000, h => store.trace(reads_of(h).map(n => 10 * n)))
  histories = placed(store.trace([1]), 0, readers)
  confirm_within(promised_limit, "clashes", () => store.clashes(histories).size == 2_002_000)
}

fn confirm_long_against_short() {
  Console.print("10,000 short histories, and a million actions that conflict with them")
  digits = Independence<Int, Int>.of_rule(last_digit, are_different)
  short = List.filled(10_000, digits.trace([10]))
  histories = placed(digits.trace(numbers_below(1_000_000)), 0, short)
  confirm_within(promised_limit, "merge", () => digits.merge(histories).merged.size() == 900_000)
  confirm_within(promised_limit, "clashes", () => digits.clashes(histories).size == 20_000)
}

fn main() {
  for position in [0, 50, 100] { confirm_the_hundred(position) }
  confirm_long_against_short()
  confirm_readers("the same 1,000 reads", _ => numbers_below(1000))
  confirm_readers("1,000 reads of their own", h => numbers_below(1000).map(n => 1000 * h + n))
}
