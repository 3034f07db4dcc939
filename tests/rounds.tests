import traces { Independence }
import ./letters { letters }
import ./model { Sequence, World, all_sequences }

fn rounds_of(text: Str) -> Text {
  letters(text).rounds().map(round => round.map(letter => "{letter}").join("")).join(" ")
}

expect letters("").rounds().is_empty()
expect rounds_of("bac") == "ab c"
expect rounds_of("acacb") == "ab c a c"
expect rounds_of("acxb") == "a c x b"
expect rounds_of("aabbb") == "ab ab b"
expect rounds_of("rrxr") == "rr x r"

test "rounds are the model's, in every order" (world: World, sequence: Sequence) {
  expected = world.rounds(sequence)
  for order in world.orders(sequence) { expect world.trace(order).rounds() == expected }
}

test "a key sorts each round, in every order" (world: World, sequence: Sequence) {
  expected = world.rounds(sequence).map(round => round.reversed())
  for order in world.orders(sequence) {
    expect world.trace(order).rounds_by(action => -action) == expected
    expect world.trace(order).actions_by(action => -action) == expected.flat_map(round => round)
  }
}

test "the canonical sequence picks one order of each short trace" {
  world = World { pair_bits: each(0..64) }
  for sequence in all_sequences(4) {
    orders = world.orders(sequence)
    canonical = world.trace(sequence).actions()
    expect orders.has(canonical)
    expect orders.all(order => world.trace(order).actions() == canonical)
  }
}

type Access = get(Text) | put(Int)

fn is_get(access: Access) -> Bool { access is :get(_) }

test "actions that have no order are sorted by a key" {
  accesses = Independence<Access, Bool>.of_pairs(is_get, [(true, true)])
  log = accesses.trace([:get("bo"), :get("al"), :put(2), :put(1)])
  expect "{log.rounds_by(access => "{access}")}" == `[[get("al"), get("bo")], [put(2)], [put(1)]]`
  expect log.actions_by(access => "{access}") == [:get("al"), :get("bo"), :put(2), :put(1)]
}
