// Lemmas for the claims in sources.stet.
part of sources

proof fn one_more_link(
  inputs: [Variable],
  links: [Link],
  at: Int,
  before: [Inputs],
  after: [Inputs],
) {
  require 0 <= at < links.size, is_in_order(links), is_traced(before, inputs, links[..at])
  require after.size == before.size
  require every word in 0..before.size {
    every input: Size {
      after[word].has(input)
        == (before[word].has(input)
          or word == links[at].conclusion and reaches(input, links[at].condition, before))
    }
  }

  claim is_traced(after, inputs, links[..at + 1])

  // No link so far tests the word that has changed.
  prove every i in 0..=at {
    every input: Size {
      reaches(input, links[i].condition, before) == reaches(input, links[i].condition, after)
    }
  }
}
