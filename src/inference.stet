// Works out how true each word is, by following chained rules from the readings.
//
// Words are numbered, and a list of degrees has one for each word.
import graph
import ./degree { Degree, stronger, weaker }

pub type Condition =
  | word(Size)
  | negated(Condition)
  | both(Condition, Condition)
  | either(Condition, Condition)

// One conclusion of one rule.
pub data Link { condition: Condition, conclusion: Size }

// Each of these words is concluded from the next, and the last from the first.
pub data Circle { words: List<Size> }

// Links in an order in which each word is settled before any condition reads it.
pub type Chain { pub readonly links: List<Link> }

pub fn Condition.strength(self, degrees: [Degree]) -> Degree {
  match self {
    :word(word) => degrees[word]
    :negated(inner) => inner.strength(degrees).opposite()
    :both(left, right) => weaker(left.strength(degrees), right.strength(degrees))
    :either(left, right) => stronger(left.strength(degrees), right.strength(degrees))
  }
}

pub fn Condition.words(self) -> List<Size> {
  match self {
    :word(word) => [word]
    :negated(inner) => inner.words()
    :both(left, right) | :either(left, right) => left.words() + right.words()
  }
}

// Fails with a Circle if a word depends on itself.
pub fn Chain.new(word_count: Size, take links: List<Link>) -> Chain {
  order = dependencies(word_count, links).reverse_toposort() catch cycle {
    fail Circle { words: cycle.nodes.map(node => Size(node)) }
  }

  var ranks = List.filled(word_count, 0)
  for rank, word in order { ranks[word] = rank }
  links.sort_by(link => ranks[link.conclusion])
  Chain { links }
}

// Has an edge from each word to those that it's concluded from.
fn dependencies(word_count: Size, links: [Link]) -> graph.Graph {
  var sources = List.filled(word_count, List<Int>())
  for link in links {
    for word in link.condition.words() { sources[link.conclusion].push(word) }
  }

  graph.Graph.of_lists(sources)
}

// Takes the degrees that the readings give, with zero for every other word, and returns them all.
pub fn Chain.infer(self, given: [Degree]) -> List<Degree> {
  var degrees = copy given
  for link in @links {
    degrees[link.conclusion] = stronger(degrees[link.conclusion], link.condition.strength(degrees))
  }

  degrees
}
