// The question of whether any rule applies to an output, which gets simpler as more is known.
//
// It's asked in terms of facts that are plainly true or false. So two readings that make no
// difference to the answer, such as "partly thick" and "fully thick", leave the very same question.
part coverage_guesses, proofs/coverage

import ./advice { follows_book, some_rule_applies }
import ./degree { Degree, value_of }
import ./fraction { Fraction }
import ./inference { Condition, Link, truth }
import ./rule { can_conclude }
import ./rulebook { Rulebook }
import ./vocabulary { Variable, is_well_declared }
import ./zones { Level, level_in }

// That a word is at least partly true or, if it's negated, at least partly false.
data Fact { word: Size, is_negated: Bool }

type Formula = known(Bool) | fact(Fact) | both(Formula, Formula) | either(Formula, Formula)

// When a fact about a concluded word is true.
data Definition { fact: Fact, formula: Formula }

// Some rule applies if the goal is true. A formula reads facts about the inputs' words, and those
// that earlier definitions give.
pub type Coverage { definitions: List<Definition>, goal: Formula }

pub Coverage is Equal

pub fn Coverage.new(book: Rulebook, output: Variable) -> Coverage {
  proved require is_well_declared(output, :output, book.vocabulary.words)
  claim every readings: List<Fraction> {
    every degrees: List<Degree> {
      if follows_book(degrees, book, readings) {
        result.holds(levels_of(degrees)) == some_rule_applies(book.rules, output, degrees)
      }
    }
  }

  targets = output.shapes.keys().map(word => Formula.fact(Fact { word, is_negated: false }))
  whole = Coverage { definitions: definitions_of(book), goal: join(targets, false) }
  prove every readings: List<Fraction> {
    every degrees: List<Degree> {
      if follows_book(degrees, book, readings) {
        whole.holds(levels_of(degrees)) == some_rule_applies(book.rules, output, degrees)
      }
    }
  } by {
    levels_follow_links(book, readings, degrees)
    true_definitions_change_nothing(whole.goal, whole.definitions, levels_of(degrees))
    targets_give_answer(book, output, targets, readings, degrees)
  }

  whole.given([], [])
}

// The chain's order carries over, so each word is defined before it's read.
fn definitions_of(book: Rulebook) -> List<Definition> {
  claim every levels: List<Int> {
    if follows_links(levels, book) { are_true(result, levels) }
  }

  concluding = book.chain.links.group_by(link => link.conclusion)
  var definitions = List<Definition>()
  for word, declared in book.vocabulary.words {
    if declared.role is not :input and not concluding.has(word) { definitions += define(word, []) }
  }

  for word, links in concluding {
    // The group has just the word's own links, so the word's level is the highest of theirs.
    prove can_conclude(word, book.vocabulary)
    prove every link in links { book.chain.links.has(link) and link.conclusion == word }
    prove every levels: List<Int> {
      if follows_links(levels, book) { is_highest(word, links, levels) }
    }

    definitions += define(word, links)
  }

  definitions
}

// A word is partly true if any of its links makes it so, and partly false if all leave it so.
fn define(word: Size, links: [Link]) -> List<Definition> {
  claim every levels: List<Int> {
    if is_highest(word, links, levels) { are_true(result, levels) }
  }

  [false, true].map(is_negated => Definition {
    fact: Fact { word, is_negated },
    formula: join(links.map(link => formula_of(link.condition, is_negated)), is_negated),
  })
}

fn formula_of(condition: Condition, is_negated: Bool) -> Formula {
  claim every levels: List<Int> {
    is_true(result, [], levels) == is_partly(level_of(condition, levels), is_negated)
  }

  match condition {
    :word(word) => :fact(Fact { word, is_negated })
    :negated(inner) => formula_of(inner, not is_negated)
    :both(left, right) =>
      pair(formula_of(left, is_negated), formula_of(right, is_negated), not is_negated)
    :either(left, right) =>
      pair(formula_of(left, is_negated), formula_of(right, is_negated), is_negated)
  }
}

// Joins by halves, so that a word with many rules doesn't make a deep tree.
fn join(parts: [Formula], needs_all: Bool) -> Formula {
  claim every levels: List<Int> {
    is_true(result, [], levels)
      == if needs_all {
        every part in parts { is_true(part, [], levels) }
      } else {
        any part in parts { is_true(part, [], levels) }
      }
  }

  if parts.is_empty() { return :known(needs_all) }
  if parts is [only] { return only }
  half = parts.size / 2
  pair(join(parts[..half], needs_all), join(parts[half..], needs_all), needs_all)
}

// A side that's known either settles the answer or drops out.
fn pair(take left: Formula, take right: Formula, needs_both: Bool) -> Formula {
  if left is :known(answer) {
    return if answer == needs_both { right } else { left }
  }

  if right is :known(answer) {
    return if answer == needs_both { left } else { right }
  }

  if needs_both { :both(left, right) } else { :either(left, right) }
}

// The question where some rule always applies.
pub fn Coverage.complete() -> Coverage {
  claim every levels: List<Int> { result.holds(levels) }

  Coverage { definitions: [], goal: :known(true) }
}

// Whether some rule applies, or none if that's still open.
pub fn Coverage.answer(self) -> Bool? {
  claim every levels: List<Int> {
    if result is some(answer) { @holds(levels) == answer }
  }

  if @goal is :known(answer) { answer } else { none }
}

// The words that the answer depends on.
pub fn Coverage.words(self) -> Set<Size> {
  var facts = Set<Fact>()
  @goal.add_facts(edit facts)
  for definition in @definitions { definition.formula.add_facts(edit facts) }
  Set.of(facts.map(fact => fact.word))
}

// How many parts its formulas have, as a measure of its memory.
pub fn Coverage.size(self) -> Int {
  @goal.size() + @definitions.sum(definition => definition.formula.size())
}

fn Formula.size(self) -> Int {
  match self {
    :known(_) | :fact(_) => 1
    :both(left, right) | :either(left, right) => 1 + left.size() + right.size()
  }
}

// Returns what's left to ask once these words of the inputs have these levels.
pub fn Coverage.given(self, words: [Size], chosen: [Level]) -> Coverage {
  proved require words.size == chosen.size
  claim every levels: List<Int> {
    if has_levels(levels, words, chosen) { result.holds(levels) == @holds(levels) }
  }

  var known = Map<Fact, Bool>(), open = List<Definition>()
  for at, word in words {
    invariant every levels: List<Int> {
      if has_levels(levels, words, chosen) { stands_in(known, [], [], levels) }
    }

    known[Fact { word, is_negated: false }] = chosen[at] is not :not_at_all
    known[Fact { word, is_negated: true }] = chosen[at] is not :fully
  }

  for at, definition in @definitions {
    invariant every levels: List<Int> {
      if has_levels(levels, words, chosen) { stands_in(known, open, @definitions[..at], levels) }
    }

    formula = definition.formula.given(known)
    if formula is :known(answer) {
      known[definition.fact] = answer
    } else {
      _ = known.swap_remove(definition.fact)
      open.push(Definition { fact: definition.fact, formula })
    }
  }

  goal = @goal.given(known)
  Coverage { definitions: needed_by(goal, open), goal }
}

fn Formula.given(self, known: Map<Fact, Bool>) -> Formula {
  claim is_filled_in(result, self, known)

  match self {
    :known(answer) => :known(answer)
    :fact(fact) => if known.get(fact) is some(answer) { :known(answer) } else { :fact(fact) }
    :both(left, right) => pair(left.given(known), right.given(known), true)
    :either(left, right) => pair(left.given(known), right.given(known), false)
  }
}

// Leaves out the definitions that the goal no longer depends on.
fn needed_by(goal: Formula, take definitions: List<Definition>) -> List<Definition> {
  claim every levels: List<Int> {
    is_true(goal, result, levels) == is_true(goal, old definitions, levels)
  }

  var needed = Set<Fact>(), kept = List<Definition>()
  goal.add_facts(edit needed)
  while definitions.pop() is some(definition) {
    invariant every fact: Fact { needed.has(fact) or not is_read(fact, goal, kept.reversed()) }
    invariant every levels: List<Int> {
      is_true(goal, definitions + kept.reversed(), levels) == is_true(goal, old definitions, levels)
    }

    if needed.has(definition.fact) {
      definition.formula.add_facts(edit needed)
      kept.push(definition)
    } else {
      prove every levels: List<Int> {
        is_true(goal, definitions + [definition] + kept.reversed(), levels)
          == is_true(goal, definitions + kept.reversed(), levels)
      } by {
        unread_definition_is_idle(goal, definitions, definition, kept.reversed(), levels)
      }
    }
  }

  kept.reverse()
  kept
}

fn Formula.add_facts(self, edit facts: Set<Fact>) {
  claim every fact: Fact {
    facts.has(fact) == ((old facts).has(fact) or reads(self, fact))
  }

  match self {
    :known(_) => {}
    :fact(fact) => facts.add(fact)
    :both(left, right) | :either(left, right) => {
      left.add_facts(edit facts)
      right.add_facts(edit facts)
    }
  }
}
