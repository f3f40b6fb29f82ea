// Lemmas for the claims in inference.stet.
part of inference

// A condition's truth depends only on the words that it mentions.
pub proof fn truth_follows_words(condition: Condition, a: [Degree], b: [Degree]) {
  require a.size == b.size
  require every word in 0..a.size {
    if mentions(condition, word) { is_equal(value_of(a[word]), value_of(b[word])) }
  }

  claim is_equal(truth(condition, a), truth(condition, b))

  match condition {
    :word(_) => {}
    :negated(inner) => truth_follows_words(inner, a, b)
    :both(left, right) | :either(left, right) => {
      truth_follows_words(left, a, b)
      truth_follows_words(right, a, b)
    }
  }
}

proof fn truth_ignores_other_words(condition: Condition, a: [Degree], b: [Degree], changed: Int) {
  require a.size == b.size, not mentions(condition, changed)
  require every word in 0..a.size { word == changed or a[word] == b[word] }
  claim truth(condition, a) == truth(condition, b)
}

proof fn one_more_link(links: [Link], at: Int, given: [Degree], before: [Degree], after: [Degree]) {
  require 0 <= at < links.size, is_in_order(links), is_outcome(links[..at], given, before)
  require after.size == before.size, links[at].conclusion < before.size
  require every word in 0..before.size {
    word == links[at].conclusion or before[word] == after[word]
  }

  require is_equal(
    value_of(after[links[at].conclusion]),
    greatest(value_of(before[links[at].conclusion]), truth(links[at].condition, before)),
  )
  claim is_outcome(links[..at + 1], given, after)

  prove every i in 0..=at {
    truth(links[i].condition, before) == truth(links[i].condition, after)
  } by {
    truth_ignores_other_words(links[i].condition, before, after, links[at].conclusion)
  }

  prove every word in 0..given.size { is_settled(word, links[..at + 1], given[word], after) } by {
    prove is_settled(word, links[..at], given[word], before)
  }
}

// Two outcomes agree on each word that the first `done` links of `a` settle.
proof fn outcomes_agree(
  a: [Link],
  b: [Link],
  given: [Degree],
  x: [Degree],
  y: [Degree],
  done: Int,
) {
  require 0 <= done <= a.size, is_in_order(a), is_outcome(a, given, x), is_outcome(b, given, y)
  require every link in a { b.has(link) }
  require every link in b { a.has(link) }
  claim every word in 0..given.size {
    if every i in done..a.size { a[i].conclusion != word } {
      is_equal(value_of(x[word]), value_of(y[word]))
    }
  }

  decreases done

  if done > 0 {
    outcomes_agree(a, b, given, x, y, done - 1)
    prove every i in 0..done { is_equal(truth(a[i].condition, x), truth(a[i].condition, y)) } by {
      truth_follows_words(a[i].condition, x, y)
    }
  }

  prove every word in 0..given.size {
    if every i in done..a.size { a[i].conclusion != word } {
      is_equal(value_of(x[word]), value_of(y[word]))
    }
  } by {
    if every i in done..a.size { a[i].conclusion != word } {
      // Neither outcome exceeds the other, so they're equal.
      settled_is_at_most(word, a, b, given[word], x, y)
      settled_is_at_most(word, b, a, given[word], y, x)  // The same, the other way around.
    }
  }
}

proof fn settled_is_at_most(
  word: Int,
  a: [Link],
  b: [Link],
  given: Degree,
  x: [Degree],
  y: [Degree],
) {
  require 0 <= word < x.size, x.size == y.size
  require is_settled(word, a, given, x), is_settled(word, b, given, y)
  require every link in a {
    if link.conclusion == word {
      b.has(link) and is_at_most(truth(link.condition, x), truth(link.condition, y))
    }
  }

  claim is_at_most(value_of(x[word]), value_of(y[word]))
}
