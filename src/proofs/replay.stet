// Lemmas for the claims in replay.stet.
part of replay

spec fn is_clear(inputs: Inputs, bad: [Size]) -> Bool {
  every input in bad { not inputs.has(input) }
}

proof fn clear_input_words_agree(
  inputs: [Variable],
  of_words: [Inputs],
  bad: [Size],
  a: [Fraction],
  b: [Fraction],
  x: [Degree],
  y: [Degree],
) {
  require a.size == b.size, x.size == of_words.size, y.size == x.size
  require every at in 0..a.size { bad.has(at) or a[at] == b[at] }
  require follows_readings(x, inputs, a), follows_readings(y, inputs, b)
  require every word, found in of_words {
    every at, input in inputs {
      if input.shapes.has(word) { found.has(at) }
    }
  }

  claim every word, found in of_words {
    if belongs_to(word, inputs) and is_clear(found, bad) { x[word] == y[word] }
  }

  prove every at, input in inputs {
    every word, shape in input.shapes { bad.has(at) or x[word] == y[word] }
  } by {
    if not bad.has(at) {
      prove is_equal(value_of(x[word]), shape.height(a[at]))
      prove is_equal(value_of(y[word]), shape.height(a[at]))
      fraction.equals_by_value(x[word].fraction, y[word].fraction)
    }
  }
}

// Readings that differ only at bad inputs give the same degree to each word that's clear of those
// inputs. This shows it for the words that the first `done` links settle.
proof fn clear_words_agree(
  book: Rulebook,
  of_words: [Inputs],
  bad: [Size],
  x: [Degree],
  y: [Degree],
  done: Int,
) {
  require 0 <= done <= book.chain.links.size, x.size == of_words.size, y.size == x.size
  require of_words.size == book.vocabulary.words.size
  require is_traced(of_words, book.vocabulary.inputs, book.chain.links)
  require every word, found in of_words {
    if belongs_to(word, book.vocabulary.inputs) {
      if is_clear(found, bad) { x[word] == y[word] }
    } else {
      follows_rules(x, word, book.rules) and follows_rules(y, word, book.rules)
    }
  }

  claim every word, found in of_words {
    if is_clear(found, bad) and is_settled_by(word, book.chain.links, done) { x[word] == y[word] }
  }

  decreases done

  links = book.chain.links
  if done > 0 {
    clear_words_agree(book, of_words, bad, x, y, done - 1)
    prove every i in 0..done {
      if is_clear(of_words[links[i].conclusion], bad) {
        is_equal(truth(links[i].condition, x), truth(links[i].condition, y))
      }
    } by {
      if is_clear(of_words[links[i].conclusion], bad) {
        prove every input in bad { not reaches(input, links[i].condition, of_words) }
        inference.truth_follows_words(links[i].condition, x, y)
      }
    }
  }

  prove every word, found in of_words {
    if is_clear(found, bad) and is_settled_by(word, links, done) { x[word] == y[word] }
  } by {
    if is_clear(found, bad)
        and is_settled_by(word, links, done)
        and not belongs_to(word, book.vocabulary.inputs) {
      same_strengths_give_same_degree(word, book.rules, x, y)
    }
  }
}

spec fn is_settled_by(word: Int, links: [Link], done: Int) -> Bool {
  every i, link in links { i < done or link.conclusion != word }
}

proof fn same_strengths_give_same_degree(word: Size, rules: [Rule], x: [Degree], y: [Degree]) {
  require follows_rules(x, word, rules), follows_rules(y, word, rules)
  require every rule in rules {
    if rule.conclusions.has(word) { is_equal(truth(rule.condition, x), truth(rule.condition, y)) }
  }

  claim x[word] == y[word]

  fraction.equals_by_value(x[word].fraction, y[word].fraction)
}

// Bad readings can change no strength and no setting that doesn't depend on them.
proof fn bad_readings_stay_apart(
  book: Rulebook,
  sources: Sources,
  bad: [Size],
  a: [Fraction],
  b: [Fraction],
) {
  require sources.are_of(book), a.size == book.vocabulary.inputs.size, b.size == a.size
  require every at in 0..a.size { bad.has(at) or a[at] == b[at] }
  claim if advise(book, a) returns from_a and advise(book, b) returns from_b {
    (every at, rule in book.rules {
      if is_clear(sources.of_rules[at], bad) {
        is_equal(truth(rule.condition, from_a.degrees), truth(rule.condition, from_b.degrees))
      }
    })
      and every at, found in sources.of_outputs {
        if is_clear(found, bad) { from_a.settings[at] == from_b.settings[at] }
      }
  }

  if advise(book, a) returns from_a and advise(book, b) returns from_b {
    (x, y) = (from_a.degrees, from_b.degrees)
    clear_input_words_agree(book.vocabulary.inputs, sources.of_words, bad, a, b, x, y)
    clear_words_agree(book, sources.of_words, bad, x, y, book.chain.links.size)
    prove every at, rule in book.rules {
      if is_clear(sources.of_rules[at], bad) {
        is_equal(truth(rule.condition, x), truth(rule.condition, y))
      }
    } by {
      if is_clear(sources.of_rules[at], bad) { inference.truth_follows_words(rule.condition, x, y) }
    }

    prove every at, found in sources.of_outputs {
      if is_clear(found, bad) { from_a.settings[at] == from_b.settings[at] }
    } by {
      if is_clear(found, bad) {
        prove every word, _ in book.vocabulary.outputs[at].shapes {
          word < x.size and is_clear(sources.of_words[word], bad)
        }

        advice.setting_follows_words(book, a, b, at)
      }
    }
  }
}
