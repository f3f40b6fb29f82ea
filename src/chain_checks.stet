// Checks on how a whole file's rules fit together. A chain has two halves: a rule that concludes a
// word, and one that tests it. Neither may be missing, and no chain may go in a circle.
import ./inference { Circle, mentions }
import ./mistake { Mistake }
import ./rule { Rule }
import ./vocabulary { Vocabulary }

// Fails at the file's first test of a state's or an output's word that no rule concludes.
pub fn check_tested_words_are_concluded(vocabulary: Vocabulary, rules: [Rule]) {
  claim if succeeds { tested_words_are_concluded(rules, vocabulary) }

  concluded = Set.of(rules.flat_map(rule => rule.conclusions))
  for at, rule in rules {
    invariant every word, declared in vocabulary.words {
      if declared.role is not :input and is_tested(word, rules[..at]) { concluded.has(word) }
    }

    for word in rule.condition.words() {
      declared = vocabulary.words[word]
      if declared.role is not :input and not concluded.has(word) {
        fail Mistake { line: rule.line, message: "no rule concludes `{declared}`" }
      }
    }
  }
}

// Fails at the file's first conclusion of a state that has no tested word.
pub fn check_concluded_states_are_tested(vocabulary: Vocabulary, rules: [Rule]) {
  claim if succeeds { concluded_states_are_tested(rules, vocabulary) }

  tested = tested_variables(vocabulary, rules)
  for at, rule in rules {
    invariant every word, declared in vocabulary.words {
      if declared.role is :state and is_concluded(word, rules[..at]) {
        tested.has(declared.variable)
      }
    }

    for word in rule.conclusions {
      declared = vocabulary.words[word]
      if declared.role is :state and not tested.has(declared.variable) {
        fail Mistake { line: rule.line, message: "no rule tests `{declared.variable}`" }
      }
    }
  }
}

fn tested_variables(vocabulary: Vocabulary, rules: [Rule]) -> Set<Text> {
  claim every name in result { has_tested_word(name, rules, vocabulary) }

  var tested = Set<Text>()
  for rule in rules {
    for word in rule.condition.words() { tested.add(vocabulary.words[word].variable) }
  }

  tested
}

pub fn explain_circle(vocabulary: Vocabulary, rules: [Rule], circle: Circle) -> Mistake {
  words = circle.words + [circle.words[0]]
  culprit = rules.first_where(
    rule => rule.conclusions.has(words[0]) and rule.condition.words().has(words[1])
  ) else panic("each step of a circle comes from a rule")
  steps = words.map(word => "`{vocabulary.words[word]}`").join(" depends on ")
  Mistake { line: culprit.line, message: "the rules go in a circle: {steps}" }
}

// The rest is for claims.

pub spec fn tested_words_are_concluded(rules: [Rule], vocabulary: Vocabulary) -> Bool {
  every word, declared in vocabulary.words {
    if declared.role is not :input and is_tested(word, rules) { is_concluded(word, rules) }
  }
}

pub spec fn concluded_states_are_tested(rules: [Rule], vocabulary: Vocabulary) -> Bool {
  every word, declared in vocabulary.words {
    if declared.role is :state and is_concluded(word, rules) {
      has_tested_word(declared.variable, rules, vocabulary)
    }
  }
}

spec fn has_tested_word(variable: Text, rules: [Rule], vocabulary: Vocabulary) -> Bool {
  any word, declared in vocabulary.words {
    declared.variable == variable and is_tested(word, rules)
  }
}

spec fn is_tested(word: Int, rules: [Rule]) -> Bool {
  any rule in rules { mentions(rule.condition, word) }
}

spec fn is_concluded(word: Int, rules: [Rule]) -> Bool {
  any rule in rules { rule.conclusions.has(word) }
}
