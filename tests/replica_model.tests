// A slow model of the calls on many histories, and random histories to try them on. The model
// grows a beginning one action at a time, and doesn't call the package.
import random
import traces { Independence, Trace }
import ./long_logs { random_declaration }
import ./long_model { Log, Model }

pub data Replicas { model: Model, independence: Independence<Int, Int>, logs: List<Log> }

// Each log goes on from a beginning of an earlier one, so that some share more than others do.
pub fn random_replicas(seed: u64) -> Replicas {
  var rng = random.new(seed), logs = List<Log>()
  (model, independence) = random_declaration(edit rng)
  for _ in 0..rng.below(6) {
    var log = model.shuffled(rng.choice(logs) else [], edit rng)
    log.truncate(max(0, log.size - rng.below(4)))
    for _ in 0..rng.below(8) { log.push(rng.below(model.can_swap.size)) }
    logs.push(log)
  }

  rng.shuffle(edit logs)
  Replicas { model, independence, logs }
}

pub fn Replicas.histories(self) -> List<Trace<Int, Int>> {
  @logs.map(log => @independence.trace(log))
}

// The greatest beginning that conflicts with none of the others, and the rest.
fn Replicas.keep(self, log: [Int], others: [Log]) -> (Log, Log) {
  var kept = Log(), rest = copy log
  loop {
    next = rest.find_where(action => {
      @model.strip_prefix(rest, [action]) is not none
        and others.all(other => @model.common_extension(kept + [action], other) is not none)
    }) else return (kept, rest)

    kept.push(rest.remove(next))
  }
}

fn Replicas.join(self, left: [Int], right: [Int]) -> Log {
  @model.common_extension(left, right) else panic("what's kept never conflicts")
}

// The settled history and the rejected parts, in canonical order.
pub fn Replicas.expected_settlement(self) -> (Log, List<Log>) {
  var settled = Log(), rejected = List<Log>()
  for log in @logs {
    (kept, rest) = @keep(log, [settled])
    settled = @join(settled, kept)
    rejected.push(@model.actions(rest))
  }

  (@model.actions(settled), rejected)
}

// The merged history and the held-back parts, in canonical order.
pub fn Replicas.expected_merge(self) -> (Log, List<Log>) {
  var merged = Log(), held_back = List<Log>()
  for at, log in @logs {
    (kept, rest) = @keep(log, @logs[..at] + @logs[at + 1..])
    merged = @join(merged, kept)
    held_back.push(@model.actions(rest))
  }

  (@model.actions(merged), held_back)
}
