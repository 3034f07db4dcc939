// Runs each call on logs of a million events, in orders that are far apart. A call that took
// quadratic time wouldn't finish.
import traces { Independence }

const workers = 10
const steps = 100_000

data Event { worker: Int, step: Int }
Event is Ordered

data WrongAnswer { call: Text }

fn worker_of(event: Event) -> Int { event.worker }

fn differ(a: Int, b: Int) -> Bool { a != b }

fn confirm(call: Str, is_right: fn() -> Bool) {
  started = Clock.monotonic()
  if not is_right() { fail WrongAnswer { call } }
  Console.print("{call}: {(Clock.monotonic() - started).ms()} ms")
}

fn confirm_each_call(independence: Independence<Event, Int>) {
  size = workers * steps
  by_worker = List.filled_by(size, at => Event { worker: at / steps, step: at % steps })
  by_step = List.filled_by(size, at => Event { worker: at % workers, step: at / workers })

  run = independence.trace(by_worker)
  first_workers = independence.trace(by_worker[..size / 2])
  first_steps = independence.trace(by_step[..size / 2])

  confirm("==", () => run == independence.trace(by_step))
  confirm("concat", () => first_workers.concat(first_steps).size() == size)
  confirm("strip_prefix", () => run.strip_prefix(first_steps)?.size() == size / 2)
  confirm("common_prefix", () => first_workers.common_prefix(first_steps).size() == size / 4)
  confirm(
    "common_extension",
    () => first_workers.common_extension(first_steps)?.size() == size * 3 / 4,
  )
  confirm("rounds", () => run.rounds().size == steps)
  confirm("actions", () => run.actions() == by_step)
}

fn main() {
  Console.print("By a rule")
  confirm_each_call(Independence.of_rule(worker_of, differ))

  Console.print("By pairs")
  var pairs = List<(Int, Int)>()
  for a in 0..workers {
    for b in 0..a { pairs.push((a, b)) }
  }

  confirm_each_call(Independence.of_pairs(worker_of, pairs))
}
