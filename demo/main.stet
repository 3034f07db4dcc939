// Plans a breakfast, and compares the logs that three replicas of a bank kept.
import traces { Independence, Trace, itself }

type Event = deposit(Text, Int) | pay_interest(Text)

// All that decides whether two events can swap. The amount doesn't, so it's left out.
data Kind { account: Text, is_deposit: Bool }

fn kind_of(event: Event) -> Kind {
  match event {
    :deposit(account, _) => Kind { account, is_deposit: true }
    :pay_interest(account) => Kind { account, is_deposit: false }
  }
}

// Deposits add up to the same in any order, but interest depends on the balance.
fn are_independent(a: Kind, b: Kind) -> Bool {
  a.account != b.account or (a.is_deposit and b.is_deposit)
}

// No two events have the same description, so as a sort key it never ties.
fn describe(event: Event) -> Text { "{event}" }

fn print_rounds(title: Str, history: Trace<Event, Kind>) {
  Console.print("{title}:")
  for index, round in history.rounds_by(describe) { Console.print("  round {index + 1}: {round}") }
}

fn print_merged(a: Trace<Event, Kind>, b: Trace<Event, Kind>) {
  shared = a.common_prefix(b)
  print_rounds("Both have", shared)
  if b.strip_prefix(shared) is some(rest) { print_rounds("The second goes on with", rest) }

  match a.common_extension(b) {
    some(merged) => print_rounds("They merge into", merged)
    none => Console.print("They conflict.")
  }
}

// With only a few kinds, it's simplest to list the pairs that are independent.
fn plan_breakfast() {
  kitchen = Independence<Text, Text>.of_pairs(itself, [("boil", "toast"), ("brew", "toast")])
  Console.print("Breakfast: {kitchen.trace(["boil", "brew", "toast", "eat"]).rounds()}")
}

// There's no end to the accounts that a bank may have, so this needs a rule.
fn compare_replicas() {
  bank = Independence<Event, Kind>.of_rule(kind_of, are_independent)

  north = bank.trace([:deposit("ann", 5), :deposit("ann", 7), :pay_interest("ann")])
  replay = bank.trace([:deposit("ann", 7), :deposit("ann", 5), :pay_interest("ann")])
  Console.print("North and its replay are the same run: {north == replay}")

  Console.print("\nNorth and south")
  print_merged(north, bank.trace([:deposit("bob", 9), :deposit("ann", 7)]))

  Console.print("\nNorth and west")
  print_merged(north, bank.trace([:deposit("ann", 5), :pay_interest("ann")]))
}

fn main() {
  plan_breakfast()
  compare_replicas()
}
