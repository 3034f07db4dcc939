// A second model, for logs that have too many orders to list. All that it does is move one action
// at a time to the front. It doesn't call the package.
import random
import ./model { Action, Sequence, World }

pub type Log = List<Int>

// Actions are numbered from 0, and `can_swap[a][b]` says whether two are independent.
pub data Model { can_swap: List<List<Bool>> }

// The positions of the actions that swaps can bring to the front.
fn Model.leaders(self, log: [Int]) -> List<Int> {
  List.filled_by(log.size, at => at).filter(at => log[..at].all(a => @can_swap[a][log[at]]))
}

// What remains once an action has been brought to the front, or none if it can't be.
fn Model.after(self, log: [Int], action: Int) -> Log? {
  at = try log.find(action)
  if not log[..at].all(earlier => @can_swap[earlier][action]) { return none }
  log[..at] + log[at + 1..]
}

pub fn Model.strip_prefix(self, log: [Int], prefix: [Int]) -> Log? {
  var rest = copy log
  for action in prefix { rest = try @after(rest, action) }
  rest
}

pub fn Model.common_prefix(self, left: [Int], right: [Int]) -> Log {
  for at in @leaders(left) {
    if @after(right, left[at]) is some(rest) {
      return [left[at]] + @common_prefix(left[..at] + left[at + 1..], rest)
    }
  }

  []
}

// Adds to the left the copies of each action that only the right has, and sees whether that works.
pub fn Model.common_extension(self, left: [Int], right: [Int]) -> Log? {
  var whole = copy left
  for at, action in right {
    if right[..at].count(a => a == action) >= left.count(a => a == action) { whole.push(action) }
  }

  if @strip_prefix(whole, right) is none { none } else { whole }
}

pub fn Model.rounds(self, log: [Int]) -> List<Log> {
  var rest = copy log, rounds = List<Log>()
  while not rest.is_empty() {
    leaders = @leaders(rest)
    rounds.push(leaders.map(at => rest[at]).sorted())
    for at in reverse leaders { rest.remove(at) }
  }

  rounds
}

pub fn Model.actions(self, log: [Int]) -> Log { @rounds(log).flat_map(round => round) }

// Any of the orders that swaps can reach.
pub fn Model.shuffled(self, log: [Int], edit rng: random.Rng) -> Log {
  var rest = copy log, order = Log()
  while rng.choice(@leaders(rest)) is some(at) { order.push(rest.remove(at)) }
  order
}

fn as_actions(log: [Int]) -> List<Action> { log.map(action => Action(action)) }

test "the two models agree on short logs" (world: World, left: Sequence, right: Sequence) {
  model = Model { can_swap: List.filled_by(4, a => List.filled_by(4, b => world.can_swap(a, b))) }
  expect model.rounds(left).map(as_actions) == world.rounds(left)

  prefixes = world.prefixes(left)
  for start in world.prefixes(right) {
    expect (model.strip_prefix(left, start) is not none) == prefixes.has(start)
  }

  expect world.prefixes(as_actions(model.common_prefix(left, right)))
    == prefixes.intersection(world.prefixes(right))
}
