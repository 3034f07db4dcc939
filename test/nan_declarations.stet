// A declaration that stores a NaN isn't `==` to itself, which shouldn't make its calls slow.
import traces { Independence, Trace, itself }
import ./support/limits { confirm_within }

const promised_limit = 10s
const nan = 0.0 / 0.0

fn confirm_agreement<Action: Key + Copy + Owned + Ordered, Kind: Key + Copy + Owned>(
  histories: [Trace<Action, Kind>],
  whole: Trace<Action, Kind>,
) {
  independence = whole.independence
  empty_parts = List.filled(histories.size, independence.trace([]))
  confirm_within(promised_limit, "settle", () => {
    settlement = independence.settle(histories)
    settlement.settled == whole and settlement.rejected == empty_parts
  })

  confirm_within(promised_limit, "merge", () => {
    merge = independence.merge(histories)
    merge.merged == whole and merge.held_back == empty_parts
  })

  confirm_within(promised_limit, "clashes", () => independence.clashes(histories).is_empty())
}

fn are_far(distances: [List<F64>], a: Int, b: Int) -> Bool { distances[a][b] > 0.5 }

fn distances_with(unknown: F64, machines: Size) -> List<List<F64>> {
  var distances = List.filled_by(machines, a => List.filled_by(machines, b => F64((a - b).abs())))
  distances[machines - 1][machines - 2] = unknown
  distances
}

fn confirm_workshop() {
  Console.print("300 short histories, under a large table with one NaN")
  workshop = Independence<Int, Int>.of_rule(itself, are_far(distances_with(nan, 1000), _, _))
  histories = List.filled_by(300, i => workshop.trace([0, 1, 2 + i % 8]))
  machines = List.filled_by(10, machine => machine)
  whole = workshop.trace(machines)
  confirm_agreement(histories, whole)
  confirm_within(promised_limit, "rounds", () => whole.rounds() == [machines])
}

fn key_of(write: Text) -> Text { write.cut('=').0 }

fn keys_differ(_unused: F64, a: Text, b: Text) -> Bool { a != b }

fn confirm_store() {
  Console.print("60 long histories, under a rule that stores one NaN")
  store = Independence<Text, Text>.of_rule(key_of, keys_differ(nan, _, _))
  log = List.filled_by(100_000, n => "key{n % 10}={n}")
  histories = List.filled_by(60, lacking => store.trace(log[..log.size - lacking]))
  confirm_agreement(histories, store.trace(log))
}

fn main() {
  confirm_workshop()
  confirm_store()
}
