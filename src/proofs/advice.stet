// Lemmas for the claims in advice.stet.
part of advice

proof fn outcome_follows_book(
  book: Rulebook,
  readings: [Fraction],
  given: [Degree],
  degrees: [Degree],
) {
  require is_measured(given, book.vocabulary, book.vocabulary.inputs, readings)
  require is_outcome(book.chain.links, given, degrees)
  claim follows_book(degrees, book, readings)
  claim every output in book.vocabulary.outputs {
    some_rule_applies(book.rules, output, degrees)
      == any word, _ in output.shapes { word < degrees.size and degrees[word].fraction.top() > 0 }
  }

  prove every word, declared in book.vocabulary.words {
    if declared.role is :input { degrees[word] == given[word] }
  } by {
    prove inference.is_settled(word, book.chain.links, given[word], degrees)
    fraction.equals_by_value(degrees[word].fraction, given[word].fraction)
  }

  prove every word in 0..degrees.size {
    if not belongs_to(word, book.vocabulary.inputs) { follows_rules(degrees, word, book.rules) }
  } by {
    prove inference.is_settled(word, book.chain.links, given[word], degrees)
  }

  prove every output in book.vocabulary.outputs {
    some_rule_applies(book.rules, output, degrees)
      == any word, _ in output.shapes { word < degrees.size and degrees[word].fraction.top() > 0 }
  } by {
    applying_rules_give_support(book.rules, output, degrees)
  }
}

pub proof fn applying_rules_give_support(rules: [Rule], output: Variable, degrees: [Degree]) {
  require every word, _ in output.shapes { follows_rules(degrees, word, rules) }
  claim some_rule_applies(rules, output, degrees)
    == any word, _ in output.shapes { word < degrees.size and degrees[word].fraction.top() > 0 }
}

proof fn same_words_give_same_setting(output: Variable, x: [Degree], y: [Degree]) {
  require every word, shape in output.shapes {
    word < x.size and word < y.size and shape.fits(output.range)
  }

  require if output.dial is some(dial) { dial.fits(output.range) }

  claim if every word, _ in output.shapes { x[word] == y[word] } {
    if setting_for(output, x) returns from_x and setting_for(output, y) returns from_y {
      from_x == from_y
    }
  }

  if every word, _ in output.shapes { x[word] == y[word] } {
    if conclusions_for(output, x) returns from_x and conclusions_for(output, y) returns from_y {
      prove from_x == from_y
    }
  }
}
