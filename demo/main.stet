// Plans a breakfast, and compares the logs that three replicas of a bank kept.
import traces { Clash, Independence, Trace, itself }

type Event = deposit(Text, Int) | pay_interest(Text)

// All that decides whether two events can swap. The amount doesn't, so it's left out.
data Kind { account: Text, is_deposit: Bool }

fn kind_of(event: Event) -> Kind {
  match event {
    :deposit(account, _) => Kind { account, is_deposit: true }
    :pay_interest(account) => Kind { account, is_deposit: false }
  }
}

// Deposits add up to the same in any order, but interest depends on the balance.
fn are_independent(a: Kind, b: Kind) -> Bool {
  a.account != b.account or (a.is_deposit and b.is_deposit)
}

// No two events have the same description, so as a sort key it never ties.
fn describe(event: Event) -> Text { "{event}" }

fn print_rounds(title: Str, history: Trace<Event, Kind>) {
  Console.print("{title}:")
  for index, round in history.rounds_by(describe) { Console.print("  round {index + 1}: {round}") }
}

fn print_merged(a: Trace<Event, Kind>, b: Trace<Event, Kind>) {
  shared = a.common_prefix(b)
  print_rounds("Both have", shared)
  if b.strip_prefix(shared) is some(rest) { print_rounds("The second goes on with", rest) }

  match a.common_extension(b) {
    some(merged) => print_rounds("They merge into", merged)
    none => {
      Console.print("They conflict.")
      print_rescued(a.independence, [a, b])
    }
  }
}

fn print_rescued(bank: Independence<Event, Kind>, replicas: [Trace<Event, Kind>]) {
  merge = bank.merge(replicas)
  print_rounds("Nobody disputes", merge.merged)
  print_parts("holds back", merge.held_back)
  for clash in bank.clashes_by(replicas, describe) {
    Clash { position, action, other_position, other_action } = clash
    Console.print(
      "{action} of replica {position} clashes with {other_action} of replica {other_position}"
    )
  }

  settlement = bank.settle(replicas)
  print_rounds("They settle into", settlement.settled)
  print_parts("loses", settlement.rejected)
}

fn print_parts(verb: Str, parts: [Trace<Event, Kind>]) {
  for position, part in parts {
    Console.print("Replica {position} {verb} {part.actions_by(describe)}")
  }
}

// With only a few kinds, it's simplest to list the pairs that are independent.
fn plan_breakfast() {
  kitchen = Independence<Text, Text>.of_pairs(itself, [("boil", "toast"), ("brew", "toast")])
  Console.print("Breakfast: {kitchen.trace(["boil", "brew", "toast", "eat"]).rounds()}")
}

// There's no end to the accounts that a bank may have, so this needs a rule.
fn compare_replicas() {
  bank = Independence<Event, Kind>.of_rule(kind_of, are_independent)

  north = bank.trace([:deposit("ann", 5), :deposit("ann", 7), :pay_interest("ann")])
  replay = bank.trace([:deposit("ann", 7), :deposit("ann", 5), :pay_interest("ann")])
  Console.print("North and its replay are the same run: {north == replay}")

  Console.print("\nNorth and south")
  print_merged(north, bank.trace([:deposit("bob", 9), :deposit("ann", 7)]))

  Console.print("\nNorth and west")
  print_merged(north, bank.trace([:deposit("ann", 5), :pay_interest("ann")]))
}

fn main() {
  plan_breakfast()
  compare_replicas()

  // This is only for the prover, which checks the calls that a program leaves out with Ints, and
  // needs a declaration of those to do so. A program in another project doesn't need it.
  _ = Independence<Int, Int>.of_pairs(itself, [])
}
