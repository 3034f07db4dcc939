import system { FakeStdout }

test "north merges with south, and conflicts with west" {
  var stdout = FakeStdout.new()
  with Console = edit stdout { expect main() == 0 }
  expect stdout.out.utf8_lossy() == """
    Breakfast: [["boil", "toast"], ["brew"], ["eat"]]
    North and its replay are the same run: true

    North and south
    Both have:
      round 1: [deposit("ann", 7)]
    The second goes on with:
      round 1: [deposit("bob", 9)]
    They merge into:
      round 1: [deposit("ann", 5), deposit("ann", 7), deposit("bob", 9)]
      round 2: [pay_interest("ann")]

    North and west
    Both have:
      round 1: [deposit("ann", 5)]
    The second goes on with:
      round 1: [pay_interest("ann")]
    They conflict.
    Nobody disputes:
      round 1: [deposit("ann", 5)]
    Replica 0 holds back [deposit("ann", 7), pay_interest("ann")]
    Replica 1 holds back [pay_interest("ann")]
    deposit("ann", 7) of replica 0 clashes with pay_interest("ann") of replica 1
    pay_interest("ann") of replica 1 clashes with deposit("ann", 7) of replica 0
    They settle into:
      round 1: [deposit("ann", 5), deposit("ann", 7)]
      round 2: [pay_interest("ann")]
    Replica 0 loses []
    Replica 1 loses [pay_interest("ann")]

    """
}
