import ./helpers { degree_of }

fn link(condition: Condition, conclusion: Size) -> Link { Link { condition, conclusion } }

// Words 0 and 1 come from readings, and words 2 to 4 from rules.
fn inferred(links: [Link]) -> Text {
  given = [degree_of(1, 4), degree_of(2, 3)] + List.filled(3, Degree.zero())
  "{Chain(5, links).infer(given)[2..]}"
}

test "and takes the weaker, or the stronger, and not the rest" {
  expect inferred([
    link(:both(:word(0), :word(1)), 2),
    link(:either(:word(0), :word(1)), 3),
    link(:negated(:word(0)), 4),
  ]) == "[1/4, 2/3, 3/4]"
}

test "a word is as true as its strongest rule, and false if it has none" {
  expect inferred([link(:word(0), 2), link(:word(1), 2), link(:word(0), 2)]) == "[2/3, 0, 0]"
}

test "a negation waits for every rule about its word" {
  expect inferred([
    link(:word(3), 2),
    link(:word(0), 4),
    link(:negated(:word(4)), 3),
    link(:word(1), 4),
  ]) == "[1/3, 1/3, 2/3]"
}

test "a word can't depend on itself" {
  expect inferred([link(:negated(:word(2)), 2)]) fails Circle { words: [2] }
  expect inferred([link(:word(3), 2), link(:both(:word(0), :word(2)), 3)]) fails Circle {
    words: [2, 3],
  }
}
