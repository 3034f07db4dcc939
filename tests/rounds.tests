import traces { Independence, TiedKeys, itself }
import ./support/letters { letters }
import ./model { DeclaredBy, Sequence, World, all_sequences }

fn rounds_of(text: Str) -> Text {
  letters(text).rounds().map(round => round.map(letter => "{letter}").join("")).join(" ")
}

expect letters("").rounds().is_empty()
expect rounds_of("bac") == "ab c"
expect rounds_of("acacb") == "ab c a c"
expect rounds_of("acxb") == "a c x b"
expect rounds_of("aabbb") == "ab ab b"
expect rounds_of("rrxr") == "rr x r"

test "rounds are the model's, in every order" (world: World, sequence: Sequence) {
  expected = world.rounds(sequence)
  for order in world.orders(sequence) { expect world.trace(order).rounds() == expected }
}

test "a key sorts each round, in every order" (world: World, sequence: Sequence) {
  expected = world.rounds(sequence).map(round => round.reversed())
  for order in world.orders(sequence) {
    expect world.trace(order).rounds_by(action => -action) == expected
    expect world.trace(order).actions_by(action => -action) == expected.flat_map(round => round)
  }
}

test "the canonical sequence picks one order of each short trace" {
  world = World { pair_bits: each(0..64), declared_by: each(DeclaredBy.all) }
  for sequence in all_sequences(4) {
    orders = world.orders(sequence)
    canonical = world.trace(sequence).actions()
    expect orders.has(canonical)
    expect orders.all(order => world.trace(order).actions() == canonical)
  }
}

type Access = get(Text) | put(Int)

fn is_get(access: Access) -> Bool { access is :get(_) }

test "actions that have no order are sorted by a key" {
  accesses = Independence<Access, Bool>.of_pairs(is_get, [(true, true)])
  log = accesses.trace([:get("bo"), :get("al"), :put(2), :put(1)])
  expect "{log.rounds_by(access => "{access}")}" == `[[get("al"), get("bo")], [put(2)], [put(1)]]`
  expect log.actions_by(access => "{access}") == [:get("al"), :get("bo"), :put(2), :put(1)]
}

test "different actions that tie in a round are refused, in either order" {
  words = Independence<Text, Text>.of_pairs(itself, [("aa", "bb")])
  log = words.trace(each(["bb", "aa"], ["aa", "bb"]))
  expect log.rounds_by(word => word.size) fails TiedKeys {}
  expect log.actions_by(word => word.size) fails TiedKeys {}
}

test "keys may tie in different rounds, or between copies of one action" {
  expect letters("rrxac").rounds_by(_ => 0) == [['r', 'r'], ['x'], ['a'], ['c']]
}

test "keys that hold a NaN tie with each other, and follow the rest" {
  nan = 0.0 / 0.0
  log = letters(each("ab", "ba"))
  expect log.rounds_by(_ => nan) fails TiedKeys {}
  expect log.rounds_by(letter => (letter, nan)) fails TiedKeys {}
  expect log.actions_by(letter => if letter == 'a' { nan } else { 1.0 }) == ['b', 'a']
  expect letters("rr").actions_by(_ => nan) == ['r', 'r']
}

test "the two zeros tie" {
  log = letters(each("ab", "ba"))
  expect log.rounds_by(letter => if letter == 'a' { -0.0 } else { 0.0 }) fails TiedKeys {}
}

fn always_independent(_a: Int, _b: Int) -> Bool { true }

// Long lists are sorted another way than short ones.
test "a tie is found between the two ends of a long round" {
  numbers = Independence<Int, Int>.of_rule(itself, always_independent)
  log = numbers.trace(List.filled_by(500, at => at))
  tied = each(-1.0, 250.5, 999.0, 0.0 / 0.0)
  expect log.rounds_by(n => if n is 0 | 499 { tied } else { F64(n) }) fails TiedKeys {}
  expect log.rounds_by(n => if n == 0 { tied } else { F64(n) }).size == 1
}

type Rank = Int where 0 <= it <= 3

test "any key sorts every order alike, or refuses them all" (
  world: World,
  sequence: Sequence,
  ranks: [Rank; 4],
) {
  rounds = world.rounds(sequence).map(round => round.sorted_by(action => ranks[action]))
  has_tie = rounds.any(round => round.any(a => round.any(b => a != b and ranks[a] == ranks[b])))
  for order in world.orders(sequence) {
    log = world.trace(order)
    if has_tie {
      expect log.rounds_by(action => ranks[action]) fails TiedKeys {}
      expect log.actions_by(action => ranks[action]) fails TiedKeys {}
    } else {
      expect log.rounds_by(action => ranks[action]) == rounds
      expect log.actions_by(action => ranks[action]) == rounds.flat_map(round => round)
    }
  }
}
