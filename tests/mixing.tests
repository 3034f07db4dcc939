// Traces of different declarations are refused.
import ./support/declaration_groups { groups }
import ./support/refusals { expect_list_refused, expect_refused }

test "traces of different declarations are unequal, and can't be combined" {
  declarations = groups().map(group => group[0])
  (i, j) = (each(0..declarations.size), each(0..declarations.size))
  if i == j { return }

  log = List.filled(each(0, 1), 0)
  expect declarations[i] != declarations[j]
  expect_refused(declarations[i].trace(log), declarations[j].trace(log))
}

test "a history of another declaration is refused wherever it is in a list, even alone" {
  (ours, theirs) = (groups()[0][0], groups()[1][0])
  var histories = List.filled(each(1..=3), ours.trace([0]))
  histories[each(0..histories.size)] = theirs.trace([])
  expect_list_refused(ours, histories)
}
