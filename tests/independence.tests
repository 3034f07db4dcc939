import traces { Independence, itself }

type Access = get(Text) | put(Text, Int)

fn verb(access: Access) -> Text {
  if access is :get(_) { "get" } else { "put" }
}

fn is_at_most(a: Int, b: Int) -> Bool { a <= b }

test "a pair swaps in either order, and nothing else does" {
  letters = Independence<Char, Char>.of_pairs(itself, [('a', 'b')])
  expect letters.can_swap('a', 'b') and letters.can_swap('b', 'a')
  expect not letters.can_swap('a', 'z')
  expect not letters.can_swap('a', 'a')
}

test "a kind can be independent of itself" {
  accesses = Independence<Access, Text>.of_pairs(verb, [("get", "get")])
  expect accesses.can_swap(:get("x"), :get("y"))
  expect not accesses.can_swap(:get("x"), :put("y", 1))
  expect not accesses.can_swap(:put("x", 1), :put("y", 1))
}

test "a rule has to hold in both orders" {
  numbers = Independence<Int, Int>.of_rule(itself, is_at_most)
  expect numbers.can_swap(1, 1)
  expect not numbers.can_swap(1, 2) and not numbers.can_swap(2, 1)
}
