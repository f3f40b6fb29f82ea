// Reads a whole rule file: its declarations, and the rules that use them.
import ./inference { Chain, Circle, Link, mentions }
import ./mistake { Mistake }
import ./rule { Rule, concludes_no_input, read_rule }
import ./sections { split_sections }
import ./tokens { Tokens }
import ./vocabulary { Vocabulary }

pub type Rulebook {
  pub readonly vocabulary: Vocabulary,
  pub readonly rules: List<Rule>,
  pub readonly chain: Chain,
}
  // The chain has a link for each conclusion of each rule, and no others.
  claim every rule in @rules {
    every conclusion in rule.conclusions {
      @chain.links.has(Link { condition: rule.condition, conclusion })
    }
  }
  claim every link in @chain.links {
    any rule in @rules {
      rule.condition == link.condition and rule.conclusions.has(link.conclusion)
    }
  }
  // No rule can overrule a reading.
  claim every rule in @rules { concludes_no_input(rule, @vocabulary) }
  // No condition rests on a word that's false only because nothing could make it true.
  claim forgets_no_rule(@rules, @vocabulary)
  // No state is worked out only to be ignored.
  claim ignores_no_state(@rules, @vocabulary)

spec fn forgets_no_rule(rules: [Rule], vocabulary: Vocabulary) -> Bool {
  every word, declared in vocabulary.words {
    if declared.role is not :input and is_tested(word, rules) { is_concluded(word, rules) }
  }
}

spec fn ignores_no_state(rules: [Rule], vocabulary: Vocabulary) -> Bool {
  every word, declared in vocabulary.words {
    if declared.role is :state and is_concluded(word, rules) {
      has_tested_word(declared.variable, rules, vocabulary)
    }
  }
}

spec fn has_tested_word(variable: Text, rules: [Rule], vocabulary: Vocabulary) -> Bool {
  any word, declared in vocabulary.words {
    declared.variable == variable and is_tested(word, rules)
  }
}

spec fn is_tested(word: Int, rules: [Rule]) -> Bool {
  any rule in rules { mentions(rule.condition, word) }
}

spec fn is_concluded(word: Int, rules: [Rule]) -> Bool {
  any rule in rules { rule.conclusions.has(word) }
}

pub fn parse(source: Str) -> Rulebook {
  // Rules are read last, so that they can come before the declarations that they use.
  var vocabulary = Vocabulary(), rule_tokens = List<Tokens>()
  for section in take split_sections(source) {
    match take section {
      :declaration(role, heading, lines) => vocabulary.declare(role, heading, lines)
      :rule(tokens) => rule_tokens.push(tokens)
    }
  }

  var rules = Map<Text, Rule>()
  for tokens in take rule_tokens {
    rule = read_rule(vocabulary, tokens)
    if rules.has(rule.name) {
      fail Mistake { line: rule.line, message: "there's already a rule named `{rule.name}`" }
    }

    rules[rule.name] = rule
  }

  if vocabulary.outputs.is_empty() {
    fail Mistake { line: none, message: "no output is declared" }
  }

  Rulebook(vocabulary, rules.values())
}

fn Rulebook.new(take vocabulary: Vocabulary, take rules: List<Rule>) -> Rulebook {
  proved require every rule in rules { concludes_no_input(rule, vocabulary) }
  claim if succeeds {
    identical(result.vocabulary, vocabulary) and result.rules == rules
  }

  links = rules.flat_map(rule => rule.conclusions.map(conclusion => Link {
    condition: rule.condition,
    conclusion,
  }))

  chain = Chain(vocabulary.words.size, links) catch circle {
    fail explain_circle(vocabulary, rules, circle)
  }

  // These come last, because any other mistake is reported ahead of them.
  check_none_forgotten(vocabulary, rules)
  check_none_ignored(vocabulary, rules)
  Rulebook { vocabulary, rules, chain }
}

// Fails at the file's first test of a state's or an output's word that no rule concludes.
fn check_none_forgotten(vocabulary: Vocabulary, rules: [Rule]) {
  claim if succeeds { forgets_no_rule(rules, vocabulary) }

  concluded = Set.of(rules.flat_map(rule => rule.conclusions))
  for at, rule in rules {
    invariant every word, declared in vocabulary.words {
      if declared.role is not :input and is_tested(word, rules[..at]) { concluded.has(word) }
    }

    for word in rule.condition.words() {
      declared = vocabulary.words[word]
      if declared.role is not :input and not concluded.has(word) {
        fail Mistake { line: rule.line, message: "no rule concludes `{declared}`" }
      }
    }
  }
}

// Fails at the file's first conclusion of a state that has no tested word.
fn check_none_ignored(vocabulary: Vocabulary, rules: [Rule]) {
  claim if succeeds { ignores_no_state(rules, vocabulary) }

  tested = tested_variables(vocabulary, rules)
  for at, rule in rules {
    invariant every word, declared in vocabulary.words {
      if declared.role is :state and is_concluded(word, rules[..at]) {
        tested.has(declared.variable)
      }
    }

    for word in rule.conclusions {
      declared = vocabulary.words[word]
      if declared.role is :state and not tested.has(declared.variable) {
        fail Mistake { line: rule.line, message: "no rule tests `{declared.variable}`" }
      }
    }
  }
}

fn tested_variables(vocabulary: Vocabulary, rules: [Rule]) -> Set<Text> {
  claim every name in result { has_tested_word(name, rules, vocabulary) }

  var tested = Set<Text>()
  for rule in rules {
    for word in rule.condition.words() { tested.add(vocabulary.words[word].variable) }
  }

  tested
}

fn explain_circle(vocabulary: Vocabulary, rules: [Rule], circle: Circle) -> Mistake {
  words = circle.words + [circle.words[0]]
  culprit = rules.first_where(
    rule => rule.conclusions.has(words[0]) and rule.condition.words().has(words[1])
  ) else panic("each step of a circle comes from a rule")
  steps = words.map(word => "`{vocabulary.words[word]}`").join(" depends on ")
  Mistake { line: culprit.line, message: "the rules go in a circle: {steps}" }
}
