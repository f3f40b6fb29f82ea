// What a Coverage means, and lemmas for the claims in coverage.stet.
//
// A list of levels has one for each word, as a position in `Level.all`.
part of coverage

import ../ratio

pub spec fn levels_of(degrees: [Degree]) -> [Int] {
  degrees.map(degree => level_in(value_of(degree)))
}

pub spec fn level_at(levels: [Int], word: Int) -> Int { levels.get(word) else 0 }

pub spec fn has_levels(levels: [Int], words: [Size], chosen: [Level]) -> Bool {
  words.size == chosen.size
    and every at, word in words { level_at(levels, word) == Int(chosen[at]) }
}

pub spec fn Coverage.holds(self, levels: [Int]) -> Bool { is_true(@goal, @definitions, levels) }

spec fn is_partly(level: Int, is_negated: Bool) -> Bool {
  if is_negated { level < 2 } else { level > 0 }
}

// A fact means what its last definition says. One that has none is looked up in `levels`.
spec fn is_true(formula: Formula, definitions: [Definition], levels: [Int]) -> Bool {
  decreases (definitions.size, depth(formula))

  match formula {
    :known(answer) => answer
    :fact(fact) => {
      last = definitions.last() else return is_partly(level_at(levels, fact.word), fact.is_negated)
      is_true(
        if last.fact == fact { last.formula } else { formula },
        definitions[..definitions.size - 1],
        levels,
      )
    }
    :both(left, right) => is_true(left, definitions, levels) and is_true(right, definitions, levels)
    :either(left, right) =>
      is_true(left, definitions, levels) or is_true(right, definitions, levels)
  }
}

spec fn level_of(condition: Condition, levels: [Int]) -> Int {
  match condition {
    :word(word) => level_at(levels, word)
    :negated(inner) => 2 - level_of(inner, levels)
    :both(left, right) => min(level_of(left, levels), level_of(right, levels))
    :either(left, right) => max(level_of(left, levels), level_of(right, levels))
  }
}

spec fn reads(formula: Formula, fact: Fact) -> Bool {
  match formula {
    :known(_) => false
    :fact(named) => named == fact
    :both(left, right) | :either(left, right) => reads(left, fact) or reads(right, fact)
  }
}

spec fn is_read(fact: Fact, goal: Formula, definitions: [Definition]) -> Bool {
  reads(goal, fact) or any definition in definitions { reads(definition.formula, fact) }
}

// What's known and what's still open give each fact the meaning that `all` gave it.
spec fn stands_in(
  known: Map<Fact, Bool>,
  open: [Definition],
  all: [Definition],
  levels: [Int],
) -> Bool {
  every fact: Fact {
    is_true(:fact(fact), all, levels) == (known.get(fact) else is_true(:fact(fact), open, levels))
  }
}

spec fn is_filled_in(filled: Formula, formula: Formula, known: Map<Fact, Bool>) -> Bool {
  every open: List<Definition> {
    every all: List<Definition> {
      every levels: List<Int> {
        if stands_in(known, open, all, levels) {
          is_true(filled, open, levels) == is_true(formula, all, levels)
        }
      }
    }
  }
}

spec fn depth(formula: Formula) -> Int {
  claim result >= 0

  match formula {
    :known(_) | :fact(_) => 0
    :both(left, right) | :either(left, right) => 1 + max(depth(left), depth(right))
  }
}

// Each definition says just what `levels` says of its fact.
spec fn are_true(definitions: [Definition], levels: [Int]) -> Bool {
  every definition in definitions {
    is_true(definition.formula, [], levels) == is_true(:fact(definition.fact), [], levels)
  }
}

// The word has the highest level of these links' conditions, or 0 if there are none.
spec fn is_highest(word: Int, links: [Link], levels: [Int]) -> Bool {
  (every link in links { level_of(link.condition, levels) <= level_at(levels, word) })
    and (level_at(levels, word) == 0
      or any link in links { level_of(link.condition, levels) == level_at(levels, word) })
}

spec fn follows_links(levels: [Int], book: Rulebook) -> Bool {
  every word, declared in book.vocabulary.words {
    declared.role is :input or is_concluded(word, book.chain.links, levels)
  }
}

// The same as `is_highest`, for those of the links that conclude the word.
spec fn is_concluded(word: Int, links: [Link], levels: [Int]) -> Bool {
  (every link in links {
    if link.conclusion == word { level_of(link.condition, levels) <= level_at(levels, word) }
  })
    and (level_at(levels, word) == 0 or any link in links {
      link.conclusion == word and level_of(link.condition, levels) == level_at(levels, word)
    })
}

proof fn true_definitions_change_nothing(
  formula: Formula,
  definitions: [Definition],
  levels: [Int],
) {
  require are_true(definitions, levels)
  claim is_true(formula, definitions, levels) == is_true(formula, [], levels)
  decreases (definitions.size, depth(formula))

  match formula {
    :known(_) => {}
    :fact(fact) => if definitions.last() is some(last) {
      true_definitions_change_nothing(
        if last.fact == fact { last.formula } else { formula },
        definitions[..definitions.size - 1],
        levels,
      )
    }
    :both(left, right) | :either(left, right) => {
      true_definitions_change_nothing(left, definitions, levels)
      true_definitions_change_nothing(right, definitions, levels)
    }
  }
}

proof fn unread_definition_is_idle(
  formula: Formula,
  before: [Definition],
  unread: Definition,
  after: [Definition],
  levels: [Int],
) {
  require not is_read(unread.fact, formula, after)
  claim is_true(formula, before + [unread] + after, levels)
    == is_true(formula, before + after, levels)
  decreases (after.size, depth(formula))

  match formula {
    :known(_) => {}
    :fact(fact) => if after.last() is some(last) {
      rest = after[..after.size - 1]
      prove (before + [unread] + after)[..before.size + after.size] == before + [unread] + rest
      prove (before + after)[..before.size + after.size - 1] == before + rest
      unread_definition_is_idle(
        if last.fact == fact { last.formula } else { formula },
        before,
        unread,
        rest,
        levels,
      )
    }
    :both(left, right) | :either(left, right) => {
      unread_definition_is_idle(left, before, unread, after, levels)
      unread_definition_is_idle(right, before, unread, after, levels)
    }
  }
}

proof fn level_follows_truth(condition: Condition, degrees: [Degree]) {
  claim level_of(condition, levels_of(degrees)) == level_in(truth(condition, degrees))

  match condition {
    :word(_) => {}
    :negated(inner) => level_follows_truth(inner, degrees)
    :both(left, right) | :either(left, right) => {
      level_follows_truth(left, degrees)
      level_follows_truth(right, degrees)
    }
  }
}

// A concluded word has the highest level of the links that conclude it.
proof fn links_give_level(book: Rulebook, word: Size, degrees: [Degree]) {
  require advice.follows_rules(degrees, word, book.rules)
  claim is_concluded(word, book.chain.links, levels_of(degrees))

  found = value_of(degrees[word])
  prove every rule in book.rules {
    (if ratio.is_at_most(truth(rule.condition, degrees), found) {
      level_of(rule.condition, levels_of(degrees)) <= level_in(found)
    })
      and (if ratio.is_equal(truth(rule.condition, degrees), found) {
        level_of(rule.condition, levels_of(degrees)) == level_in(found)
      })
  } by {
    level_follows_truth(rule.condition, degrees)
  }
}

proof fn levels_follow_links(book: Rulebook, readings: [Fraction], degrees: [Degree]) {
  require follows_book(degrees, book, readings)
  claim follows_links(levels_of(degrees), book)

  prove every word, declared in book.vocabulary.words {
    if declared.role is not :input { is_concluded(word, book.chain.links, levels_of(degrees)) }
  } by {
    links_give_level(book, word, degrees)
  }
}

proof fn targets_give_answer(
  book: Rulebook,
  output: Variable,
  targets: [Formula],
  readings: [Fraction],
  degrees: [Degree],
) {
  require is_well_declared(output, :output, book.vocabulary.words),
    follows_book(degrees, book, readings)
  require targets
    == output.shapes.keys().map(word => Formula.fact(Fact { word, is_negated: false }))
  claim some_rule_applies(book.rules, output, degrees)
    == any target in targets { is_true(target, [], levels_of(degrees)) }

  advice.applying_rules_give_support(book.rules, output, degrees)
}
