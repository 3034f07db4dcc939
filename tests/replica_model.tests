// A slow model of the calls on many histories, and random histories to try them on. The model
// grows a beginning one action at a time, and doesn't call the package.
import random
import traces { Clash, Independence, Trace }
import ./support/random_declarations { random_declaration }
import ./long_model { Log, Model }

pub data Replicas { model: Model, independence: Independence<Int, Int>, logs: List<Log> }

// Each log goes on from a beginning of an earlier one, so that some share more than others do.
pub fn random_replicas(seed: u64) -> Replicas {
  var rng = random.new(seed), logs = List<Log>()
  (model, independence) = random_declaration(edit rng)
  for _ in 0..rng.below(6) {
    var log = model.shuffled(rng.choice(logs) else [], edit rng)
    log.truncate(max(0, log.size - rng.below(4)))
    for _ in 0..rng.below(8) { log.push(rng.below(model.can_swap.size)) }
    logs.push(log)
  }

  rng.shuffle(edit logs)
  Replicas { model, independence, logs }
}

// More logs, which all begin one run, apart from up to three that have an action of their own.
pub fn random_crowd(seed: u64) -> Replicas {
  var rng = random.new(seed), logs = List<Log>()
  (model, independence) = random_declaration(edit rng)
  run = List.filled_by(12, _ => rng.below(model.can_swap.size))
  for _ in 0..rng.between(4, 12) {
    var log = model.shuffled(run, edit rng)
    log.truncate(rng.below(run.size + 1))
    logs.push(log)
  }

  for at in 0..rng.below(4) {
    logs[at].insert(rng.below(logs[at].size + 1), rng.below(model.can_swap.size))
  }

  rng.shuffle(edit logs)
  Replicas { model, independence, logs }
}

pub fn Replicas.histories(self) -> List<Trace<Int, Int>> {
  @logs.map(log => @independence.trace(log))
}

// The greatest beginning that conflicts with none of the others, and the rest.
fn Replicas.keep(self, log: [Int], others: [Log]) -> (Log, Log) {
  var kept = Log(), rest = copy log
  loop {
    next = rest.find_where(action => {
      @model.strip_prefix(rest, [action]) is not none
        and others.all(other => @model.common_extension(kept + [action], other) is not none)
    }) else return (kept, rest)

    kept.push(rest.remove(next))
  }
}

fn Replicas.join(self, left: [Int], right: [Int]) -> Log {
  @model.common_extension(left, right) else panic("what's kept never conflicts")
}

// The settled history and the rejected parts, in canonical order.
pub fn Replicas.expected_settlement(self) -> (Log, List<Log>) {
  var settled = Log(), rejected = List<Log>()
  for log in @logs {
    (kept, rest) = @keep(log, [settled])
    settled = @join(settled, kept)
    rejected.push(@model.actions(rest))
  }

  (@model.actions(settled), rejected)
}

// The merged history and the held-back parts, in canonical order.
pub fn Replicas.expected_merge(self) -> (Log, List<Log>) {
  var merged = Log(), held_back = List<Log>()
  for at, log in @logs {
    (kept, rest) = @keep(log, @logs[..at] + @logs[at + 1..])
    merged = @join(merged, kept)
    held_back.push(@model.actions(rest))
  }

  (@model.actions(merged), held_back)
}

// This is none if the key ties two different actions in one round of a held-back part.
pub fn Replicas.expected_clashes(self, key: fn(Int) -> Int) -> List<Clash<Int>>? {
  (_, parts) = @expected_merge()
  rounds = parts.map(part => @model.rounds(part).map(round => round.sorted_by(key)))
  for round in rounds.flat_map(of_part => of_part) {
    if round.any(a => round.any(b => a != b and key(a) == key(b))) { return none }
  }

  var clashes = List<Clash<Int>>()
  for position, of_part in rounds {
    for other_position, other in parts {
      for action in Set.of(of_part.first() else []) {
        if @model.strip_prefix(other, [action]) is not none { continue }
        canonical = rounds[other_position].flat_map(round => round)
        if canonical.first_where(a => not @model.can_swap[a][action]) is some(other_action) {
          clashes.push(Clash { position, action, other_position, other_action })
        }
      }
    }
  }

  clashes.sorted_by(clash => (clash.position, key(clash.action), clash.other_position))
}
