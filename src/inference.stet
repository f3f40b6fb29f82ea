// Works out how true each word is, by following chained rules from the readings.
//
// Words are numbered, and a list of degrees has one for each word.
part proofs/inference

import graph
import ./degree { Degree, stronger, value_of, weaker }
import ./fraction
import ./ratio { Ratio, complement, greatest, is_at_most, is_equal, least }

pub type Condition =
  | word(Size)
  | negated(Condition)
  | both(Condition, Condition)
  | either(Condition, Condition)

// One conclusion of one rule.
pub data Link { condition: Condition, conclusion: Size }

// Each of these words is concluded from the next, and the last from the first.
pub data Circle { words: List<Size> }

// Links in an order in which each word is settled before any condition reads it.
pub type Chain { pub readonly links: List<Link> }
  claim is_in_order(@links)

pub fn Condition.strength(self, degrees: [Degree]) -> Degree {
  claim is_equal(value_of(result), truth(self, degrees))

  match self {
    :word(word) => degrees[word]
    :negated(inner) => {
      held = inner.strength(degrees)
      opposite = held.opposite()
      proof ratio.equals_complement(value_of(held), truth(inner, degrees), value_of(opposite))
      opposite
    }
    :both(left, right) | :either(left, right) => {
      a = left.strength(degrees)
      b = right.strength(degrees)
      proof ratio.equals_combine(
        value_of(a),
        value_of(b),
        truth(left, degrees),
        truth(right, degrees),
      )
      if self is :both(_, _) { weaker(a, b) } else { stronger(a, b) }
    }
  }
}

pub fn Condition.words(self) -> List<Size> {
  claim every word: Size { result.has(word) == mentions(self, word) }

  match self {
    :word(word) => [word]
    :negated(inner) => inner.words()
    :both(left, right) | :either(left, right) => left.words() + right.words()
  }
}

// Fails with a Circle if a word depends on itself.
pub fn Chain.new(word_count: Size, take links: List<Link>) -> Chain {
  claim if succeeds { is_permutation(result.links, old links) }

  order = dependencies(word_count, links).reverse_toposort() catch cycle {
    fail Circle { words: cycle.nodes.map(node => Size(node)) }
  }

  var ranks = List.filled(word_count, 0)
  for rank, word in order { ranks[word] = rank }
  links.sort_by(link => ranks[link.conclusion])
  check_order(links)
  Chain { links }
}

fn check_order(links: [Link]) {
  claim is_in_order(links)

  var used = Set<Size>()
  for at, link in links {
    invariant every i in 0..at {
      every word: Size {
        if mentions(links[i].condition, word) { used.has(word) }
      }
    }

    used.extend(link.condition.words())
    if used.has(link.conclusion) { panic("a word is settled before it's used") }
  }
}

// Has an edge from each word to those that it's concluded from.
fn dependencies(word_count: Size, links: [Link]) -> graph.Graph {
  var sources = List.filled(word_count, List<Int>())
  for link in links {
    for word in link.condition.words() { sources[link.conclusion].push(word) }
  }

  graph.Graph.of_lists(sources)
}

// Takes the degrees that the readings give, with zero for every other word, and returns them all.
pub fn Chain.infer(self, given: [Degree]) -> List<Degree> {
  claim is_outcome(@links, given, result)

  var degrees = copy given
  for at, link in @links {
    invariant is_outcome(@links[..at], given, degrees)

    spec before = degrees
    degrees[link.conclusion] = stronger(degrees[link.conclusion], link.condition.strength(degrees))
    proof one_more_link(@links, at, given, before, degrees)
  }

  degrees
}

// The rest is for claims. It defines the result without saying in what order to work it out.

pub spec fn truth(condition: Condition, degrees: [Degree]) -> Ratio {
  claim result.bottom > 0

  match condition {
    :word(word) => if word < degrees.size {
      value_of(degrees[word])
    } else {
      Ratio { top: 0, bottom: 1 }
    }
    :negated(inner) => complement(truth(inner, degrees))
    :both(left, right) => least(truth(left, degrees), truth(right, degrees))
    :either(left, right) => greatest(truth(left, degrees), truth(right, degrees))
  }
}

pub spec fn mentions(condition: Condition, word: Int) -> Bool {
  match condition {
    :word(named) => named == word
    :negated(inner) => mentions(inner, word)
    :both(left, right) | :either(left, right) => mentions(left, word) or mentions(right, word)
  }
}

pub spec fn is_in_order(links: [Link]) -> Bool {
  every later in 0..links.size {
    every earlier in 0..=later {
      not mentions(links[earlier].condition, links[later].conclusion)
    }
  }
}

// Each word is as true as the strongest of its given degree and the links that conclude it, whose
// conditions are judged by the final degrees.
pub spec fn is_outcome(links: [Link], given: [Degree], degrees: [Degree]) -> Bool {
  degrees.size == given.size
    and every word in 0..given.size { is_settled(word, links, given[word], degrees) }
}

pub spec fn is_settled(word: Int, links: [Link], given: Degree, degrees: [Degree]) -> Bool {
  if word < 0 or word >= degrees.size { return false }
  found = value_of(degrees[word])
  is_at_most(value_of(given), found)
    and every link in links {
      if link.conclusion == word { is_at_most(truth(link.condition, degrees), found) }
    }
    and (is_equal(value_of(given), found) or any link in links {
      link.conclusion == word and is_equal(truth(link.condition, degrees), found)
    })
}

// The same links in any other order, or with some repeated, have the same outcome: every word gets
// the same degree, and so every condition gets the same strength.
pub proof fn rule_order_is_ignored(
  a: Chain,
  b: Chain,
  given: [Degree],
  from_a: [Degree],
  from_b: [Degree],
) {
  require every link in a.links { b.links.has(link) }
  require every link in b.links { a.links.has(link) }
  require is_outcome(a.links, given, from_a), is_outcome(b.links, given, from_b)
  claim from_a == from_b

  outcomes_agree(a.links, b.links, given, from_a, from_b, a.links.size)
  prove every word in 0..given.size { from_a[word] == from_b[word] } by {
    fraction.equals_by_value(from_a[word].fraction, from_b[word].fraction)
  }
}
