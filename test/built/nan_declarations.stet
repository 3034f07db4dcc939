// A declaration that stores a NaN isn't `==` to itself, which shouldn't make its calls slow.
import traces { Independence, Trace, itself }
import ../support/limits { confirm_within, few_times, promised_limit }
import /tests/support/functions { are_different, nan }

fn confirm_agreement<Action: Key + Copy + Owned + Ordered, Kind: Key + Copy + Owned>(
  histories: [Trace<Action, Kind>],
  whole: Trace<Action, Kind>,
) {
  independence = whole.independence
  empty_parts = List.filled(histories.size, independence.trace([]))
  confirm_within(promised_limit, "settle", () => {
    settlement = independence.settle(histories)
    settlement.settled == whole and settlement.rejected == empty_parts
  })

  confirm_within(promised_limit, "merge", () => {
    merge = independence.merge(histories)
    merge.merged == whole and merge.held_back == empty_parts
  })

  confirm_within(promised_limit, "clashes", () => independence.clashes(histories).is_empty())
}

fn are_far(distances: [List<F64>], a: Int, b: Int) -> Bool { distances[a][b] > 0.5 }

fn distances_with(unknown: F64, machines: Size) -> List<List<F64>> {
  var distances = List.filled_by(machines, a => List.filled_by(machines, b => F64((a - b).abs())))
  distances[machines - 1][machines - 2] = unknown
  distances
}

fn confirm_workshop() {
  Console.print("300 short histories, under a large table with one NaN")
  workshop = Independence<Int, Int>.of_rule(itself, are_far(distances_with(nan, 1000), _, _))
  histories = List.filled_by(300, i => workshop.trace([0, 1, 2 + i % 8]))
  machines = List.filled_by(10, machine => machine)
  whole = workshop.trace(machines)
  confirm_agreement(histories, whole)
  confirm_within(promised_limit, "rounds", () => whole.rounds() == [machines])
}

fn key_of(write: Text) -> Text { write.cut('=').0 }

fn keys_differ(_unused: F64, a: Text, b: Text) -> Bool { a != b }

fn confirm_store() {
  Console.print("60 long histories, under a rule that stores one NaN")
  store = Independence<Text, Text>.of_rule(key_of, keys_differ(nan, _, _))
  log = List.filled_by(100_000, n => "key{n % 10}={n}")
  histories = List.filled_by(60, lacking => store.trace(log[..log.size - lacking]))
  confirm_agreement(histories, store.trace(log))
}

// The rest times each call with a NaN against the same call with 0.0 in its place.
type Place = in_table | in_rule | in_kind_of | in_kind_of_pairs

fn kind_of(action: Int) -> Int { action % 10_000 }

fn kind_with(_unused: F64, action: Int) -> Int { kind_of(action) }

fn differ_with(_unused: F64, a: Int, b: Int) -> Bool { a != b }

fn different_pairs(kinds: Int) -> List<(Int, Int)> {
  List.filled_by(kinds * kinds, n => (n / kinds, n % kinds)).filter(((a, b)) => a < b)
}

fn Place.declaration(self, stored: F64) -> Independence<Int, Int> {
  match self {
    :in_table => Independence.of_rule(kind_of, are_far(distances_with(stored, 100), _, _))
    :in_rule => Independence.of_rule(kind_of, differ_with(stored, _, _))
    :in_kind_of => Independence.of_rule(kind_with(stored, _), are_different)
    :in_kind_of_pairs => Independence.of_pairs(kind_with(stored, _), different_pairs(50))
  }
}

type Shape = many_and_short | long_and_agreeing | all_in_conflict | of_many_kinds

fn log_of(start: Int, size: Int, kinds: Int) -> List<Int> {
  List.filled_by(size, n => (start + n) * 10_000 + (start + n) % kinds)
}

fn Shape.logs(self) -> List<List<Int>> {
  match self {
    :many_and_short => List.filled_by(5000, h => log_of(h % 48, 3, kinds: 50))
    :long_and_agreeing => List.filled_by(200, h => log_of(0, 2000 - h, kinds: 10))
    :all_in_conflict => List.filled_by(2000, h => log_of(100 * h, 100, kinds: 10))
    :of_many_kinds => List.filled_by(5, h => log_of(0, 4000 - h, kinds: 4000))
  }
}

type Call =
  | equals
  | concat
  | starts_with
  | strip_prefix
  | common_prefix
  | common_extension
  | merge
  | clashes
  | settle

// Each answer is reduced to a number.
fn Call.make(self, histories: [Trace<Int, Int>]) -> Int? {
  (a, b) = (histories[0], histories[1])
  match self {
    :equals => Int(a == b)
    :concat => a.concat(b).size()
    :starts_with => Int(a.starts_with(b))
    :strip_prefix => a.strip_prefix(b)?.size()
    :common_prefix => a.common_prefix(b).size()
    :common_extension => a.common_extension(b)?.size()
    :merge => a.independence.merge(histories).merged.size()
    :clashes => a.independence.clashes(histories).size
    :settle => a.independence.settle(histories).settled.size()
  }
}

fn confirm_each_call(place: Place, shape: Shape) {
  // To notice a mix-up, each history's rule that stores a NaN has to be asked about each two kinds,
  // and such a `kind_of` about every history's actions. README.md gives these costs.
  if shape is :of_many_kinds and place is :in_table | :in_rule { return }
  if shape is :all_in_conflict and place is :in_kind_of | :in_kind_of_pairs { return }

  Console.print("Histories that are {shape}, with 0.0 and then a NaN {place}")
  (plain, odd) = (place.declaration(0.0), place.declaration(nan))
  without_nan = shape.logs().map(log => plain.trace(log))
  with_nan = shape.logs().map(log => odd.trace(log))
  for call in Call.all {
    // With or without a NaN, these compare each two histories.
    if shape is :all_in_conflict and call is :merge | :clashes { continue }

    var expected: Int? = none
    limit = few_times(call.name, () => expected = call.make(without_nan))
    confirm_within(limit, call.name, () => call.make(with_nan) == expected)
  }
}

fn main() {
  for place in Place.all {
    for shape in Shape.all { confirm_each_call(place, shape) }
  }

  confirm_workshop()
  confirm_store()
}
