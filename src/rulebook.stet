// Reads a whole rule file: its declarations, and the rules that use them.
import ./inference { Chain, Circle, Condition, Link, mentions }
import ./mistake { Mistake }
import ./tokens { Tokens, split_lines }
import ./vocabulary { Role, Vocabulary }

pub data Rule { name: Text, line: Int, condition: Condition, conclusions: List<Size> }

pub type Rulebook {
  pub readonly vocabulary: Vocabulary,
  pub readonly rules: List<Rule>,
  pub readonly chain: Chain,
}
  // The chain has a link for each conclusion of each rule, and no others.
  claim every rule in @rules {
    every conclusion in rule.conclusions {
      @chain.links.has(Link { condition: rule.condition, conclusion })
    }
  }
  claim every link in @chain.links {
    any rule in @rules {
      rule.condition == link.condition and rule.conclusions.has(link.conclusion)
    }
  }
  // No rule can overrule a reading.
  claim every rule in @rules { concludes_no_input(rule, @vocabulary) }
  // No condition rests on a word that's false only because nothing could make it true.
  claim forgets_no_rule(@rules, @vocabulary)
  // No state is worked out only to be ignored.
  claim ignores_no_state(@rules, @vocabulary)

spec fn forgets_no_rule(rules: [Rule], vocabulary: Vocabulary) -> Bool {
  every word, declared in vocabulary.words {
    if declared.role is not :input and is_tested(word, rules) { is_concluded(word, rules) }
  }
}

spec fn ignores_no_state(rules: [Rule], vocabulary: Vocabulary) -> Bool {
  every word, declared in vocabulary.words {
    if declared.role is :state and is_concluded(word, rules) {
      has_tested_word(declared.variable, rules, vocabulary)
    }
  }
}

spec fn has_tested_word(variable: Text, rules: [Rule], vocabulary: Vocabulary) -> Bool {
  any word, declared in vocabulary.words {
    declared.variable == variable and is_tested(word, rules)
  }
}

spec fn is_tested(word: Int, rules: [Rule]) -> Bool {
  any rule in rules { mentions(rule.condition, word) }
}

spec fn is_concluded(word: Int, rules: [Rule]) -> Bool {
  any rule in rules { rule.conclusions.has(word) }
}

pub spec fn concludes_no_input(rule: Rule, vocabulary: Vocabulary) -> Bool {
  every word in rule.conclusions { can_conclude(word, vocabulary) }
}

pub spec fn can_conclude(word: Size, vocabulary: Vocabulary) -> Bool {
  word < vocabulary.words.size and vocabulary.words[word].role is not :input
}

// A line that begins with `input`, `state`, `output` or `rule`, and those below it until the next.
// A rule has no role.
data Section { role: Role?, heading: Tokens, lines: List<Tokens> = [] }

pub fn parse(source: Str) -> Rulebook {
  // Rules are read last, so that they can come before the declarations that they use.
  var vocabulary = Vocabulary(), rule_tokens = List<Tokens>()
  var sections = split_sections(source)
  for edit section in sections {
    if section.role is some(role) {
      vocabulary.declare(role, section.heading, section.lines)
    } else {
      for line in section.lines { section.heading.append(line) }
      rule_tokens.push(section.heading)
    }
  }

  var rules = Map<Text, Rule>()
  for tokens in take rule_tokens {
    rule = read_rule(vocabulary, tokens)
    if rules.has(rule.name) {
      fail Mistake { line: rule.line, message: "there's already a rule named `{rule.name}`" }
    }

    rules[rule.name] = rule
  }

  if vocabulary.outputs.is_empty() {
    fail Mistake { line: none, message: "no output is declared" }
  }

  Rulebook(vocabulary, rules.values())
}

fn Rulebook.new(take vocabulary: Vocabulary, take rules: List<Rule>) -> Rulebook {
  proved require every rule in rules { concludes_no_input(rule, vocabulary) }
  claim if succeeds {
    identical(result.vocabulary, vocabulary) and result.rules == rules
  }

  links = rules.flat_map(rule => rule.conclusions.map(conclusion => Link {
    condition: rule.condition,
    conclusion,
  }))

  chain = Chain(vocabulary.words.size, links) catch circle {
    fail explain_circle(vocabulary, rules, circle)
  }

  // These come last, because any other mistake is reported ahead of them.
  check_none_forgotten(vocabulary, rules)
  check_none_ignored(vocabulary, rules)
  Rulebook { vocabulary, rules, chain }
}

// Fails at the file's first test of a state's or an output's word that no rule concludes.
fn check_none_forgotten(vocabulary: Vocabulary, rules: [Rule]) {
  claim if succeeds { forgets_no_rule(rules, vocabulary) }

  concluded = Set.of(rules.flat_map(rule => rule.conclusions))
  for at, rule in rules {
    invariant every word, declared in vocabulary.words {
      if declared.role is not :input and is_tested(word, rules[..at]) { concluded.has(word) }
    }

    for word in rule.condition.words() {
      declared = vocabulary.words[word]
      if declared.role is not :input and not concluded.has(word) {
        fail Mistake { line: rule.line, message: "no rule concludes `{declared}`" }
      }
    }
  }
}

// Fails at the file's first conclusion of a state that has no tested word.
fn check_none_ignored(vocabulary: Vocabulary, rules: [Rule]) {
  claim if succeeds { ignores_no_state(rules, vocabulary) }

  tested = tested_variables(vocabulary, rules)
  for at, rule in rules {
    invariant every word, declared in vocabulary.words {
      if declared.role is :state and is_concluded(word, rules[..at]) {
        tested.has(declared.variable)
      }
    }

    for word in rule.conclusions {
      declared = vocabulary.words[word]
      if declared.role is :state and not tested.has(declared.variable) {
        fail Mistake { line: rule.line, message: "no rule tests `{declared.variable}`" }
      }
    }
  }
}

fn tested_variables(vocabulary: Vocabulary, rules: [Rule]) -> Set<Text> {
  claim every name in result { has_tested_word(name, rules, vocabulary) }

  var tested = Set<Text>()
  for rule in rules {
    for word in rule.condition.words() { tested.add(vocabulary.words[word].variable) }
  }

  tested
}

fn explain_circle(vocabulary: Vocabulary, rules: [Rule], circle: Circle) -> Mistake {
  words = circle.words + [circle.words[0]]
  culprit = rules.first_where(
    rule => rule.conclusions.has(words[0]) and rule.condition.words().has(words[1])
  ) else panic("each step of a circle comes from a rule")
  steps = words.map(word => "`{vocabulary.words[word]}`").join(" depends on ")
  Mistake { line: culprit.line, message: "the rules go in a circle: {steps}" }
}

fn split_sections(source: Str) -> List<Section> {
  var sections = List<Section>(), lines = split_lines(source)
  for edit line in lines {
    role = Role.all.first_where(each => line.peek() == each.name)
    if line.eat(role?.name else "rule") {
      sections.push(Section { role, heading: line })
    } else {
      edit last = sections.last() else fail line.unexpected("`input`, `state`, `output` or `rule`")
      last.lines.push(line)
    }
  }

  sections
}

fn read_rule(vocabulary: Vocabulary, take tokens: Tokens) -> Rule {
  claim if succeeds { concludes_no_input(result, vocabulary) }

  line = tokens.line()
  name = tokens.name("a name for the rule")
  tokens.keyword(":")
  tokens.keyword("if")
  condition = read_condition(vocabulary, edit tokens) catch TooDeep {} {
    fail Mistake { line, message: "the condition is nested too deeply" }
  }

  tokens.keyword("then")
  var conclusions: List<Size> = [read_conclusion(vocabulary, edit tokens)]
  while tokens.eat("and") {
    conclusions.push_unique(read_conclusion(vocabulary, edit tokens))
  }

  tokens.end()
  Rule { name, line, condition, conclusions }
}

fn read_conclusion(vocabulary: Vocabulary, edit tokens: Tokens) -> Size {
  claim if succeeds { can_conclude(result, vocabulary) }

  line = tokens.line()
  variable = tokens.name("the name of a state or an output")
  tokens.keyword("is")
  word = vocabulary.find(variable, tokens.word(), line)
  if vocabulary.words[word].role is :input {
    fail Mistake { line, message: "`{variable}` is an input, so a rule can't conclude it" }
  }

  word
}

// People disagree about what "a and b or c" means, so that needs parentheses.
fn read_condition(vocabulary: Vocabulary, edit tokens: Tokens) -> Condition {
  var parts: List<Condition> = [read_part(vocabulary, edit tokens)]
  needs_all = tokens.peek() == "and"
  while tokens.eat(if needs_all { "and" } else { "or" }) {
    parts.push(read_part(vocabulary, edit tokens))
  }

  if tokens.peek() is some("and" | "or") {
    fail tokens.mistake("use parentheses to mix `and` with `or`")
  }

  join(parts, needs_all)
}

// Joins by halves, so that a long condition doesn't make a deep tree.
fn join(parts: [Condition], needs_all: Bool) -> Condition {
  if parts is [only] { return only }
  left = join(parts[..parts.size / 2], needs_all)
  right = join(parts[parts.size / 2..], needs_all)
  if needs_all { :both(left, right) } else { :either(left, right) }
}

fn read_part(vocabulary: Vocabulary, edit tokens: Tokens) -> Condition {
  max_depth 1000  // This only keeps the stack from overflowing.

  if tokens.eat("not") { return :negated(read_part(vocabulary, edit tokens)) }
  if tokens.eat("(") {
    inner = read_condition(vocabulary, edit tokens)
    tokens.keyword(")")
    return inner
  }

  line = tokens.line()
  variable = tokens.name("a variable's name")
  tokens.keyword("is")
  is_negated = tokens.eat("not")
  word = Condition.word(vocabulary.find(variable, tokens.word(), line))
  if is_negated { :negated(word) } else { word }
}
