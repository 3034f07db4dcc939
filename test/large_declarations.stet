// Makes many short traces from one large declaration, as a model checker does. They shouldn't each
// pay for its size.
import tasks
import traces { Independence, itself }

const kinds = 1000
const trace_count = 10_000

// A declaration takes a megabyte or more, so a copy for each trace would go far over this.
const memory_limit = 200_000_000

type Declaration = Independence<Int, Int>

data WrongAnswer { call: Text }

fn confirm(call: Str, is_right: concurrent fn() -> Bool) {
  started = Clock.monotonic()
  limits = tasks.Limits { memory: memory_limit }
  is_confirmed = tasks.isolated(limits: limits, is_right) catch stop {
    Log.line("{call} was stopped")
    fail stop
  }

  if not is_confirmed { fail WrongAnswer { call } }
  Console.print("  {call}: {(Clock.monotonic() - started).ms()} ms")
}

fn is_allowed(allowed: [List<Bool>], a: Int, b: Int) -> Bool { allowed[a][b] }

fn by_table() -> Declaration {
  allowed = List.filled_by(kinds, a => List.filled_by(kinds, b => a != b))
  Declaration.of_rule(itself, is_allowed(allowed, _, _))
}

fn main() {
  confirm("trace", () => {
    independence = by_table()
    List.filled_by(trace_count, _ => independence.trace([0, 1, 2])).all(run => run.size() == 3)
  })
}
