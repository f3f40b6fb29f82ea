// The grammar of a rule, such as `rule calm: if surface is frothy then stirring is slower`.
import ./inference { Condition }
import ./mistake { Mistake }
import ./tokens { Tokens }
import ./vocabulary { Vocabulary }

pub data Rule { name: Text, line: Int, condition: Condition, conclusions: List<Size> }

// Reads what comes after `rule`.
pub fn read_rule(vocabulary: Vocabulary, take tokens: Tokens) -> Rule {
  claim if succeeds { concludes_no_input(result, vocabulary) }

  line = tokens.line()
  name = tokens.name("a name for the rule")
  tokens.keyword(":")
  tokens.keyword("if")
  condition = read_condition(vocabulary, edit tokens) catch TooDeep {} {
    fail Mistake { line, message: "the condition is nested too deeply" }
  }

  tokens.keyword("then")
  var conclusions: List<Size> = [read_conclusion(vocabulary, edit tokens)]
  while tokens.eat("and") {
    conclusions.push_unique(read_conclusion(vocabulary, edit tokens))
  }

  tokens.end()
  Rule { name, line, condition, conclusions }
}

fn read_conclusion(vocabulary: Vocabulary, edit tokens: Tokens) -> Size {
  claim if succeeds { can_conclude(result, vocabulary) }

  line = tokens.line()
  variable = tokens.name("the name of a state or an output")
  tokens.keyword("is")
  word = vocabulary.find(variable, tokens.word(), line)
  if vocabulary.words[word].role is :input {
    fail Mistake { line, message: "`{variable}` is an input, so a rule can't conclude it" }
  }

  word
}

// People disagree about what "a and b or c" means, so that needs parentheses.
fn read_condition(vocabulary: Vocabulary, edit tokens: Tokens) -> Condition {
  var parts: List<Condition> = [read_part(vocabulary, edit tokens)]
  needs_all = tokens.peek() == "and"
  while tokens.eat(if needs_all { "and" } else { "or" }) {
    parts.push(read_part(vocabulary, edit tokens))
  }

  if tokens.peek() is some("and" | "or") {
    fail tokens.mistake("use parentheses to mix `and` with `or`")
  }

  join(parts, needs_all)
}

// Joins by halves, so that a long condition doesn't make a deep tree.
fn join(parts: [Condition], needs_all: Bool) -> Condition {
  if parts is [only] { return only }
  left = join(parts[..parts.size / 2], needs_all)
  right = join(parts[parts.size / 2..], needs_all)
  if needs_all { :both(left, right) } else { :either(left, right) }
}

fn read_part(vocabulary: Vocabulary, edit tokens: Tokens) -> Condition {
  max_depth 1000  // This only keeps the stack from overflowing.

  if tokens.eat("not") { return :negated(read_part(vocabulary, edit tokens)) }
  if tokens.eat("(") {
    inner = read_condition(vocabulary, edit tokens)
    tokens.keyword(")")
    return inner
  }

  line = tokens.line()
  variable = tokens.name("a variable's name")
  tokens.keyword("is")
  is_negated = tokens.eat("not")
  word = Condition.word(vocabulary.find(variable, tokens.word(), line))
  if is_negated { :negated(word) } else { word }
}

// The rest is for claims.

pub spec fn concludes_no_input(rule: Rule, vocabulary: Vocabulary) -> Bool {
  every word in rule.conclusions { can_conclude(word, vocabulary) }
}

pub spec fn can_conclude(word: Size, vocabulary: Vocabulary) -> Bool {
  word < vocabulary.words.size and vocabulary.words[word].role is not :input
}
