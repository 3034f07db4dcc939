// Makes many short traces from one large declaration, as a model checker does. They shouldn't each
// pay for its size.
import tasks
import traces { Independence, Trace, itself }
import ./support/limits { confirm_under, confirm_within }
import /tests/support/functions { are_different, is_allowed }

const kinds = 1000
const trace_count = 10_000

// A declaration takes a megabyte or more, so a copy for each trace would go far over this.
const memory_limit = 200_000_000

// The calls take milliseconds, and would take minutes if each went through all the pairs.
const cpu_limit = 10s

type Declaration = Independence<Int, Int>

fn confirm(call: Str, is_right: concurrent fn() -> Bool) {
  confirm_under(tasks.Limits { cpu: :total(cpu_limit), memory: memory_limit }, call, is_right)
}

// All of the traces are kept until the last is made.
fn confirm_traces<Kind: Key + Copy + Owned>(
  call: Str,
  expected: [Int],
  make: concurrent fn() -> Trace<Int, Kind>?,
) {
  confirm(
    call,
    () => List.filled_by(trace_count, _ => make()).all(run => run?.actions() == expected),
  )
}

// The declaration has to let 0, 1 and 2 swap with each other.
fn confirm_each_call<Kind: Key + Copy + Owned>(title: Str, independence: Independence<Int, Kind>) {
  Console.print(title)
  (a, b) = (independence.trace([1, 0]), independence.trace([2, 1]))

  confirm_traces("trace", [0, 1], () => independence.trace([1, 0]))
  confirm_traces("copy", [0, 1], () => copy a)
  confirm_traces("concat", [0, 1, 2, 1], () => a.concat(b))
  confirm_traces("strip_prefix", [1], () => a.strip_prefix(independence.trace([0])))
  confirm_traces("common_prefix", [1], () => a.common_prefix(b))
  confirm_traces("common_extension", [0, 1, 2], () => a.common_extension(b))
  confirm_traces("merge", [0, 1, 2], () => independence.merge([a, b]).merged)
  confirm_traces("settle", [0, 1, 2], () => independence.settle([a, b]).settled)

  runs = List.filled(trace_count, independence.trace([0, 1]))
  confirm("==", () => runs.all(run => run == a))
  confirm("starts_with", () => runs.all(run => run.starts_with(a)))
}

fn look_up(kind_table: [Int], action: Int) -> Int { kind_table[action] }

fn name_of(action: Int) -> Text { "kind {action}" }

// With a bare `names[action]` here and `name_of` in one program, the proofs run out of time.
fn name_in(names: Frozen<List<Text>>, action: Int) -> Text { "{names[action]}" }

// This follows the advice in README.md.
fn confirm_frozen_table() {
  Console.print("A frozen table of a million names")
  names = Frozen.of(List.filled_by(1_000_000, n => "name {n}"))
  by_name = Independence<Int, Text>.of_rule(name_in(names, _), are_different)
  runs = List.filled(trace_count, by_name.trace([0, 1]))
  confirm_within(1s, "==", () => runs.all(run => run == by_name.trace([1, 0])))
}

fn main() {
  confirm_frozen_table()

  allowed = List.filled_by(kinds, a => List.filled_by(kinds, b => a != b))
  confirm_each_call("A rule with a table", Declaration.of_rule(itself, is_allowed(allowed, _, _)))

  kind_of = look_up(List.filled_by(200 * kinds, action => action % kinds), _)
  confirm_each_call("A table of kinds, and a rule", Declaration.of_rule(kind_of, are_different))
  confirm_each_call("A table of kinds, and pairs", Declaration.of_pairs(kind_of, [
    (0, 1),
    (0, 2),
    (1, 2),
  ]))

  pairs = List.filled_by(kinds * kinds, n => (n / kinds, n % kinds)).filter(((a, b)) => a < b)
  confirm_each_call("Many pairs of numbers", Declaration.of_pairs(itself, pairs))

  names = pairs.map(((a, b)) => (name_of(a), name_of(b)))
  confirm_each_call("Many pairs of names", Independence<Int, Text>.of_pairs(name_of, names))
}
