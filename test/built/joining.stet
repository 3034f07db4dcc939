// Joins a million actions one at a time. Copying the trace for each would take minutes.
// Only an optimized build drops that copy from `a = a.concat(b)`.
import traces { Independence, itself }
import ../support/limits { confirm_within }

fn main() {
  // This uses `of_pairs`, since the prover can't prove that in a program that never calls it.
  independence = Independence<Int, Int>.of_pairs(itself, [])
  confirm_within(10s, "concat", () => {
    var work = independence.trace([])
    for n in 0..1_000_000 { work = work.concat(independence.trace([n])) }
    work.size() == 1_000_000
  })
}
