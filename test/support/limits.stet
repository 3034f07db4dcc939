// Lets the scripts check a call's answer and its time together.
import tasks

pub data WrongAnswer { call: Text }

pub fn confirm_within(limit: Duration, call: Str, is_right: concurrent fn() -> Bool) {
  started = Clock.monotonic()
  is_confirmed = tasks.isolated(limits: tasks.Limits { cpu: :total(limit) }, is_right) catch stop {
    Log.line("{call} was stopped")
    fail stop
  }

  if not is_confirmed { fail WrongAnswer { call } }
  Console.print("  {call}: {(Clock.monotonic() - started).ms()} ms")
}
