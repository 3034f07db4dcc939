// Where all but one of the histories agree, merging and listing the clashes should take a few times
// as long as settling. This tries each way to agree, with each odd history, in each place.
import traces { Independence }
import ./support/limits { confirm_within, few_times }
import /tests/support/functions { last_digit }

data Scale { replicas: Size, size: Size }

const scales = [Scale { replicas: 100, size: 800 }, Scale { replicas: 4000, size: 20 }]

// An action's kind is its last digit. Reads swap with each other too, and a barrier with nothing.
const reading = 9
const barrier = -1

// This uses `of_pairs`, since the prover can't prove that in a program that never calls it.
fn declaration() -> Independence<Int, Int> {
  pairs = List.filled_by(100, n => (n / 10, n % 10)).filter(((a, b)) => a != b or a == reading)
  Independence.of_pairs(last_digit, pairs)
}

fn numbers(start: Int, count: Int) -> List<Int> { List.filled_by(count, n => start + n) }

type Agreement =
  | nearly_level
  | each_further_behind
  | each_further_ahead
  | each_ahead_in_one_kind
  | each_with_another_read
  | short_until_the_last

fn Agreement.log(self, replica: Int, scale: Scale) -> List<Int> {
  Scale { replicas, size } = scale
  match self {
    :nearly_level => numbers(0, size - replica % 5)
    :each_further_behind => numbers(0, size * (replicas - replica) / replicas)
    :each_further_ahead => numbers(0, size * (replica + 1) / replicas)
    :each_ahead_in_one_kind => numbers(0, size).filter(n => n < size / 2 or n % 10 == replica % 10)
    :each_with_another_read => numbers(0, size) + [10 * (size + replica % size) + reading]
    :short_until_the_last =>
      numbers(0, if replica == replicas - 1 { replicas * size / 2 } else { size / 3 })
  }
}

type Oddity =
  | empty
  | behind
  | one_conflicting_action
  | one_barrier
  | conflicting_late
  | conflicting_throughout
  | long_and_conflicting

// No history that agrees has an action as large as this.
const unknown = 1_000_000

fn Oddity.log(self, size: Size) -> List<Int> {
  match self {
    :empty => []
    :behind => numbers(0, size / 4)
    :one_conflicting_action => [unknown]
    :one_barrier => [barrier]
    :conflicting_late => numbers(0, size / 2) + [unknown]
    :conflicting_throughout => numbers(unknown, size)
    :long_and_conflicting => numbers(unknown, 50 * size).map(n => 10 * n)
  }
}

fn confirm_list(agreement: Agreement, oddity: Oddity, position: Size, scale: Scale) {
  Console.print("{scale.replicas} {agreement}, with one that's {oddity} at {position}")
  independence = declaration()
  var logs = List.filled_by(scale.replicas, replica => agreement.log(replica, scale))
  logs.insert(position, oddity.log(scale.size))
  histories = logs.map(log => independence.trace(log))
  is_calm = oddity is :empty | :behind

  limit = few_times("settle", () => { _ = independence.settle(histories) })
  confirm_within(limit, "merge", () => {
    independence.merge(histories).held_back.all(part => part.is_empty()) == is_calm
  })

  confirm_within(limit, "clashes", () => independence.clashes(histories).is_empty() == is_calm)
}

fn main() {
  for agreement in Agreement.all {
    for oddity in Oddity.all {
      for scale in scales {
        for position in [0, scale.replicas / 2, scale.replicas] {
          confirm_list(agreement, oddity, position, scale)
        }
      }
    }
  }
}
