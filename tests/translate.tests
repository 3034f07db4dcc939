import traces { Independence, TiedKeys, Trace, itself }
import ./support/accesses { histories, store, without_number, written }
import ./support/refusals { expect_mix_up }

fn history(log: Str) -> Trace<Text, Text> { histories([log])[0] }

fn nothing_swaps() -> Independence<Text, Text> { Independence.of_pairs(itself, []) }

fn blanked(log: Str) -> Trace<Text, Text> {
  history(log).translate(action => "{without_number(action)}0", store())
}

test "a trace with a renamed key merges like any other, and the original is left as it was" {
  original = history("wx1 wy2 rx3")
  renamed = original.translate(action => action.replace("x", "z"), original.independence)
  expect renamed.rounds() == [["wy2", "wz1"], ["rz3"]]

  merge = store().merge([renamed, history("wz1 rz4")])
  expect written(merge.merged) == "wy2 wz1 rz3 rz4"
  expect merge.held_back.map(written) == ["", ""]
  expect original.rounds() == [["wx1", "wy2"], ["rx3"]]
}

test "two logs are equal without their numbers" {
  expect history("wx17 wy18 rx19") != history("wy4 wx5 rx6")
  expect blanked("wx17 wy18 rx19") == blanked("wy4 wx5 rx6")
  expect blanked(each("wx17 wy18 rx19", "wy4 wx5 rx6")).rounds() == [["wx0", "wy0"], ["rx0"]]
}

test "repeats are kept" {
  translated = blanked("rx1 rx2 wx3 wx4")
  expect translated.size() == 4
  expect translated.rounds() == [["rx0", "rx0"], ["wx0"], ["wx0"]]
}

test "the new declaration may let more swap" {
  original = nothing_swaps().trace(["wy1", "wx2", "rx3", "rx4"])
  expect original.rounds().size == 4

  translated = original.translate(itself, store())
  expect translated.rounds() == [["wx2", "wy1"], ["rx3", "rx4"]]
  expect translated == history("wx2 rx4 wy1 rx3")
  expect_mix_up(() => _ = translated.concat(original))
  expect nothing_swaps().trace([]).translate(itself, store()) == store().trace([])
}

fn number_of(action: Text) -> Int { action[2..].to_int() else panic("an action has one key") }

fn is_odd(number: Int) -> Bool { number % 2 != 0 }

test "translations may be of another type" {
  numbers = Independence<Int, Bool>.of_pairs(is_odd, [(true, false)])
  expect history("wx3 wy2 wx1 wy4").translate(number_of, numbers).rounds() == [[2, 3], [1, 4]]
}

type Step = boil | brew | toast | eat

fn kitchen() -> Independence<Step, Step> {
  Independence.of_pairs(itself, [(Step.boil, Step.toast), (Step.brew, Step.toast)])
}

test "actions that have no order can be translated" {
  names = Independence<Text, Text>.of_pairs(itself, [("boil", "toast"), ("brew", "toast")])
  breakfast = kitchen().trace([:boil, :brew, :toast, :eat])
  expect breakfast.translate(step => "{step}", names).rounds()
    == [["boil", "toast"], ["brew"], ["eat"]]
}

test "actions that had no order go by their rounds, and then by their translations" {
  log = history(each("wx3 wx1 wy2", "wx3 wy2 wx1", "wy2 wx3 wx1"))
  expect written(log.translate(action => action.replace("x", "y"), store())) == "wy2 wy3 wy1"
  expect written(log.translate(itself, nothing_swaps())) == "wx3 wy2 wx1"
}

fn x_as_y(log: Trace<Text, Text>) -> Trace<Text, Text> {
  log.translate(action => action.replace("x", "y"), store())
}

test "histories that agree can conflict once they're translated, unless they're merged first" {
  originals = histories(["wx1 wx2", "wx1 wx2 wy3"])
  translated = originals.map(x_as_y)
  expect translated.map(written) == ["wy1 wy2", "wy1 wy3 wy2"]

  late = store().merge(translated)
  expect written(late.merged) == "wy1" and late.held_back.map(written) == ["wy2", "wy3 wy2"]

  early = store().merge(originals)
  expect written(x_as_y(early.merged)) == "wy1 wy3 wy2" and early.held_back.map(written) == ["", ""]
}

test "an order that came through a third action is kept, even if that one can now swap" {
  names = Map.of_pairs([("wx1", "wz9"), ("wxy2", "wv5"), ("wy3", "wz1")])
  translated = history("wx1 wxy2 wy3").translate(action => "{names[action]}", store())
  expect translated == history("wz9 wz1 wv5")
}

test "a key sorts translations that have no order, and may tie if they can swap or are equal" {
  breakfast = kitchen().trace(each([:boil, :toast, :eat], [:toast, :boil, :eat]))
  one_cook = Independence<Step, Step>.of_pairs(itself, [])
  expect breakfast.translate(itself, one_cook, step => -Int(step))
    == one_cook.trace([:toast, :boil, :eat])
  expect breakfast.translate(itself, one_cook, _ => 0) fails TiedKeys {}
  expect breakfast.translate(itself, kitchen(), _ => 0) == breakfast
  expect breakfast.translate(_ => Step.eat, one_cook, _ => 0) == one_cook.trace([:eat, :eat, :eat])
}

test "a tie is found past translations that can swap, whatever the key is" {
  log = history(each("wx1 wz2 wy3", "wy3 wz2 wx1"))
  key = each(0.0, 0.0 / 0.0)
  expect log.translate(action => action.replace("x", "y"), store(), _ => key) fails TiedKeys {}
}
