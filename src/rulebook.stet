// A whole rule file that has no mistakes: its declarations, and the rules that use them.
import ./chain_checks { concluded_states_are_tested, tested_words_are_concluded }
import ./inference { Chain, Link }
import ./mistake { Mistake }
import ./rule { Rule, concludes_no_input, read_rule }
import ./sections { split_sections }
import ./tokens { Tokens }
import ./vocabulary { Vocabulary }

pub type Rulebook {
  pub readonly vocabulary: Vocabulary,
  pub readonly rules: List<Rule>,
  pub readonly chain: Chain,
}
  // The chain has a link for each conclusion of each rule, and no others.
  claim every rule in @rules {
    every conclusion in rule.conclusions {
      @chain.links.has(Link { condition: rule.condition, conclusion })
    }
  }
  claim every link in @chain.links {
    any rule in @rules {
      rule.condition == link.condition and rule.conclusions.has(link.conclusion)
    }
  }
  // No rule can overrule a reading.
  claim every rule in @rules { concludes_no_input(rule, @vocabulary) }
  // No condition rests on a word that's false only because nothing could make it true.
  claim tested_words_are_concluded(@rules, @vocabulary)
  // No state is worked out only to be ignored.
  claim concluded_states_are_tested(@rules, @vocabulary)

pub fn parse(source: Str) -> Rulebook {
  // Rules are read last, so that they can come before the declarations that they use.
  var vocabulary = Vocabulary(), rule_tokens = List<Tokens>()
  for section in take split_sections(source) {
    match take section {
      :declaration(role, heading, lines) => vocabulary.declare(role, heading, lines)
      :rule(tokens) => rule_tokens.push(tokens)
    }
  }

  var rules = Map<Text, Rule>()
  for tokens in take rule_tokens {
    rule = read_rule(vocabulary, tokens)
    if rules.has(rule.name) {
      fail Mistake { line: rule.line, message: "there's already a rule named `{rule.name}`" }
    }

    rules[rule.name] = rule
  }

  if vocabulary.outputs.is_empty() {
    fail Mistake { line: none, message: "no output is declared" }
  }

  Rulebook(vocabulary, rules.values())
}

fn Rulebook.new(take vocabulary: Vocabulary, take rules: List<Rule>) -> Rulebook {
  proved require every rule in rules { concludes_no_input(rule, vocabulary) }
  claim if succeeds {
    identical(result.vocabulary, vocabulary) and result.rules == rules
  }

  links = rules.flat_map(rule => rule.conclusions.map(conclusion => Link {
    condition: rule.condition,
    conclusion,
  }))

  chain = Chain(vocabulary.words.size, links) catch circle {
    fail chain_checks.explain_circle(vocabulary, rules, circle)
  }

  // These come last, because any other mistake is reported ahead of them.
  chain_checks.check_tested_words_are_concluded(vocabulary, rules)
  chain_checks.check_concluded_states_are_tested(vocabulary, rules)
  Rulebook { vocabulary, rules, chain }
}
