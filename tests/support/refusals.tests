// Checks that traces are combined, or refused as a mix-up of two declarations.
import runtime
import sim
import tasks
import traces { Independence, Trace, itself }

type Call =
  | concat
  | starts_with
  | strip_prefix
  | common_prefix
  | common_extension
  | merge
  | clashes
  | clashes_by
  | settle

fn combine(call: Call, a: Trace<Int, Int>, b: Trace<Int, Int>) {
  match call {
    :concat => _ = a.concat(b)
    :starts_with => _ = a.starts_with(b)
    :strip_prefix => _ = a.strip_prefix(b)
    :common_prefix => _ = a.common_prefix(b)
    :common_extension => _ = a.common_extension(b)
    :merge => _ = a.independence.merge([a, b])
    :clashes => _ = a.independence.clashes([a, b])
    :clashes_by => _ = a.independence.clashes_by([a, b], itself) catch _ {}
    :settle => _ = a.independence.settle([a, b])
  }
}

// Makes every call that combines two traces, so it panics if any of them is refused.
pub fn combine_every_way(a: Trace<Int, Int>, b: Trace<Int, Int>) {
  for call in Call.all { combine(call, a, b) }
}

pub fn expect_mix_up(call: concurrent fn()) {
  sim.allow_panics(1)
  expect tasks.isolated(call) fails tasks.StopReport { reason: :panic, .. }
  expect runtime.last_stop()?.message
    == "these traces were made from different declarations of independence"
}

pub fn expect_refused(a: Trace<Int, Int>, b: Trace<Int, Int>) {
  expect a != b
  for call in Call.all { expect_mix_up(() => combine(call, a, b)) }
}

pub fn expect_list_refused(declaration: Independence<Int, Int>, histories: [Trace<Int, Int>]) {
  expect_mix_up(() => { _ = declaration.merge(histories) })
  expect_mix_up(() => { _ = declaration.clashes(histories) })
  expect_mix_up(() => {
    _ = declaration.clashes_by(histories, itself) catch _ {}
  })

  expect_mix_up(() => { _ = declaration.settle(histories) })
}

pub fn expect_refused_both_ways(a: Trace<Int, Int>, b: Trace<Int, Int>) {
  expect_refused(a, b)
  expect_refused(b, a)
}
