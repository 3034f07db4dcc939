// Runs each call on logs of a million events, in orders that are far apart. A call that took
// quadratic time would go over its limit.
import traces { Independence, Trace, itself }
import ./support/limits { confirm_within, promised_limit }
import /tests/support/accesses { without_number }

const workers = 10
const steps = 100_000
const size = workers * steps

// A call takes well under a second, and a quadratic one would take many minutes.
const cpu_limit = 15s

data Event { worker: Int, step: Int }
Event is Ordered

type Declaration = Independence<Event, Int>

// Different workers are independent, and each keeps its own events in order. Two more are special:
// the reader's events also swap with each other, and the barrier's swap with nothing.
const reader = workers
const barrier = workers + 1

fn worker_of(event: Event) -> Int { event.worker }

fn are_independent(a: Int, b: Int) -> Bool {
  a != barrier and b != barrier and (a != b or a == reader)
}

fn sort_key(event: Event) -> (Int, Int) { (event.worker, event.step) }

fn confirm(call: Str, is_right: concurrent fn() -> Bool) {
  confirm_within(cpu_limit, call, is_right)
}

// Each worker goes round and round this many different actions.
fn confirm_each_call(independence: Declaration, cycle: Int) {
  Console.print("Workers that have {cycle} different actions each")
  by_worker = List.filled_by(size, at => Event { worker: at / steps, step: at % steps % cycle })
  by_step = List.filled_by(size, at => Event { worker: at % workers, step: at / workers % cycle })

  run = independence.trace(by_worker)
  first_workers = independence.trace(by_worker[..size / 2])
  first_steps = independence.trace(by_step[..size / 2])

  confirm("==", () => run == independence.trace(by_step))
  confirm("push", () => pushed(independence, by_step) == run)
  confirm("concat", () => first_workers.concat(first_steps).size() == size)
  confirm("starts_with", () => run.starts_with(first_steps))
  confirm("strip_prefix", () => run.strip_prefix(first_steps)?.size() == size / 2)
  confirm("common_prefix", () => first_workers.common_prefix(first_steps).size() == size / 4)
  confirm(
    "common_extension",
    () => first_workers.common_extension(first_steps)?.size() == size * 3 / 4,
  )
  confirm("rounds", () => run.rounds().size == steps)
  confirm("actions", () => run.actions() == by_step)
  confirm("actions_by", () => (run.actions_by(sort_key) catch _ { return false }) == by_step)
  confirm("translate", () => (run.translate(itself, independence) catch _ { return false }) == run)
}

fn pushed(independence: Declaration, events: [Event]) -> Trace<Event, Int> {
  var run = independence.trace([])
  for event in events { run.push(event) }
  run
}

fn events_of(worker: Int, count: Size) -> List<Event> {
  List.filled_by(count, step => Event { worker, step })
}

// All of these events are in one round.
fn confirm_reads(independence: Declaration, cycle: Int) {
  Console.print("Reads of {cycle} different actions")
  reads = List.filled_by(size, at => Event { worker: reader, step: at % cycle })
  sorted = reads.sorted()
  forward = independence.trace(reads)
  backward = independence.trace(reads.reversed())
  first_half = independence.trace(sorted[..size / 2])
  second_half = independence.trace(sorted[size / 2..])

  confirm("==", () => forward == backward)
  confirm("strip_prefix", () => forward.strip_prefix(second_half) == first_half)
  confirm("common_prefix", () => backward.common_prefix(first_half).size() == size / 2)
  confirm("common_extension", () => first_half.common_extension(second_half)?.size() == size)
  confirm("rounds", () => backward.rounds() == [sorted])
  confirm("rounds_by", () => (backward.rounds_by(sort_key) catch _ { return false }) == [sorted])
  confirm("rounds_by, with a tie at the end", () => {
    _ = backward.rounds_by(event => min(event.step, cycle - 2)) catch _ { return true }
    false
  })

  confirm("translate, with keys that all tie", () => {
    (backward.translate(itself, independence, _ => 0) catch _ { return false }) == forward
  })
}

fn confirm_conflict(title: Str, left: Trace<Event, Int>, right: Trace<Event, Int>, shared: Size) {
  Console.print(title)
  confirm("==", () => left != right)
  confirm("starts_with", () => not left.starts_with(right))
  confirm("strip_prefix", () => right.strip_prefix(left) is none)
  confirm("common_prefix", () => left.common_prefix(right).size() == shared)
  confirm("common_extension", () => left.common_extension(right) is none)

  independence = left.independence
  confirm("merge", () => independence.merge([left, right]).held_back.all(part => part.size() > 0))
  confirm("clashes", () => independence.clashes([left, right]).size >= 2)
  confirm("settle", () => independence.settle([left, right]).rejected[1].size() > 0)
}

fn confirm_conflicts(independence: Declaration) {
  reads = events_of(reader, size / 2)
  work = events_of(0, size / 2)
  pause: List<Event> = [Event { worker: barrier, step: 0 }]
  stop: List<Event> = [Event { worker: barrier, step: 1 }]

  confirm_conflict(
    "A conflict in the first events",
    independence.trace(pause + reads + work),
    independence.trace(stop + reads + work),
    shared: 0,
  )
  confirm_conflict(
    "A conflict after all else is shared",
    independence.trace(reads + work + pause),
    independence.trace(work + reads + stop),
    shared: size,
  )

  // Each event that could lead one log can pass half of the other before it's blocked.
  confirm_conflict(
    "A conflict in the middle",
    independence.trace(reads + pause + work),
    independence.trace(work + pause + reads),
    shared: 0,
  )
  confirm_conflict(
    "A conflict between just the last events, with nothing shared",
    independence.trace(reads + [Event { worker: 1, step: 0 }]),
    independence.trace(work + [Event { worker: 1, step: 1 }]),
    shared: 0,
  )
}

fn confirm_each_shape(independence: Declaration) {
  for cycle in [steps, 2] { confirm_each_call(independence, cycle) }
  for cycle in [size, 2] { confirm_reads(independence, cycle) }
  confirm_conflicts(independence)
}

fn sizes(parts: [Trace<Text, Text>]) -> List<Int> { parts.map(part => part.size()) }

// Each of the first history's reads clashes with only the very last action of the second.
fn confirm_replicas() {
  Console.print("\nThree replicas that share a million writes")
  store = accesses.store()
  keys = "abcdefghij".char_list()
  shared = List.filled_by(size, at => "w{keys[at % keys.size]}{at}")
  histories = [
    store.trace(shared + List.filled_by(steps, at => "rx{at + 1}")),
    store.trace(shared + List.filled_by(steps, at => "wy{at + 1}") + ["wxy1"]),
    store.trace(shared + ["wy0"]),
  ]

  confirm_within(promised_limit, "merge", () => {
    merge = store.merge(histories)
    merge.merged.size() == 1_000_000 and sizes(merge.held_back) == [100_000, 100_001, 1]
  })

  confirm_within(promised_limit, "clashes", () => store.clashes(histories).size == 100_002)
  confirm_within(promised_limit, "clashes_by", () => {
    (store.clashes_by(histories, itself) catch _ { return false }).size == 100_002
  })

  confirm_within(promised_limit, "settle", () => {
    settlement = store.settle(histories)
    settlement.settled.size() == 1_200_000 and sizes(settlement.rejected) == [0, 1, 1]
  })
}

fn confirm_blanking() {
  Console.print("\nA million writes whose numbers are set to 0")
  store = accesses.store()
  keys = "abcdefghij".char_list()
  log = store.trace(List.filled_by(size, at => "w{keys[at % keys.size]}{at + 1}"))
  expected = List.filled(100_000, keys.map(key => "w{key}0"))

  confirm_within(promised_limit, "translate", () => {
    blanked = log.translate(access => "{without_number(access)}0", store) catch _ { return false }
    blanked.rounds() == expected
  })
}

fn main() {
  Console.print("By a rule")
  confirm_each_shape(Independence.of_rule(worker_of, are_independent))

  Console.print("\nBy pairs")
  var pairs = List<(Int, Int)>()
  for a in 0..=barrier {
    for b in 0..=a {
      if are_independent(a, b) { pairs.push((a, b)) }
    }
  }

  confirm_each_shape(Independence.of_pairs(worker_of, pairs))
  confirm_replicas()
  confirm_blanking()

  // This is only for the prover, which checks the calls that a program leaves out with Ints, and
  // needs a declaration of those to do so.
  _ = Independence<Int, Int>.of_pairs(itself, [])
}
