// Lets the scripts check a call's answer and its time together.
import tasks

// The calls that are given this limit are promised to take well under it.
pub const promised_limit = 10s

pub data WrongAnswer { call: Text }

pub fn confirm_within(limit: Duration, call: Str, is_right: concurrent fn() -> Bool) {
  confirm_under(tasks.Limits { cpu: :total(limit) }, call, is_right)
}

pub fn confirm_under(limits: tasks.Limits, call: Str, is_right: concurrent fn() -> Bool) {
  started = Clock.monotonic()
  is_confirmed = tasks.isolated(limits: limits, is_right) catch stop {
    Log.line("{call} was stopped")
    fail stop
  }

  if not is_confirmed { fail WrongAnswer { call } }
  Console.print("  {call}: {(Clock.monotonic() - started).ms()} ms")
}

// The limit for what should take "a few times" as long as this work. It allows for a busy machine.
pub fn few_times(call: Str, work: fn()) -> Duration {
  started = Clock.monotonic()
  work()
  time = Clock.monotonic() - started
  Console.print("  {call}: {time.ms()} ms")
  time * 10 + 300ms
}
