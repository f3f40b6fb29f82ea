import ./helpers { chained_rules }
import ./rulebook

fn in_order(sets: [Inputs]) -> Text { "{sets.map(inputs => inputs.keys().sorted())}" }

test "a rule depends on what it tests, and on all that's behind a word that it tests" {
  found = find(rulebook.parse(chained_rules))
  expect in_order(found.of_rules) == "[[0, 1], [0], [0], [1], [1]]"

  // The defoamer tests one word of the stirring, so it doesn't depend on what's behind the other.
  expect in_order(found.of_outputs) == "[[0, 1], [1]]"
}

test "an output with no rules depends on nothing" {
  rules = "{chained_rules}\noutput idle from 0 to 1\n on: rises from 0 to 1"
  expect find(rulebook.parse(rules)).of_outputs[2].is_empty()
}
