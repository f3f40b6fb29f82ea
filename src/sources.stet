// Finds the inputs that each rule and each output depends on, whatever the readings are.
part proofs/sources

import ./inference { Condition, Link, is_in_order, mentions }
import ./rulebook { Rulebook }
import ./vocabulary { Variable }

// Inputs, by their positions.
pub type Inputs = Set<Size>

// Words, rules and outputs are in the rulebook's order.
pub data Sources { of_words: List<Inputs>, of_rules: List<Inputs>, of_outputs: List<Inputs> }

pub fn find(book: Rulebook) -> Sources {
  claim result.are_of(book)

  of_words = trace_words(book)
  of_rules = book.rules.map(rule => gather(rule.condition.words(), of_words))
  of_outputs = book.vocabulary.outputs.map(output => gather(output.shapes.keys(), of_words))
  Sources { of_words, of_rules, of_outputs }
}

fn trace_words(book: Rulebook) -> List<Inputs> {
  claim result.size == book.vocabulary.words.size
  claim is_traced(result, book.vocabulary.inputs, book.chain.links)

  var of_words = measuring_inputs(book.vocabulary.words.size, book.vocabulary.inputs)
  for at, link in book.chain.links {
    invariant is_traced(of_words, book.vocabulary.inputs, book.chain.links[..at])

    spec before = of_words
    tested = gather(link.condition.words(), of_words)
    of_words[link.conclusion].add_all(tested)
    proof one_more_link(book.vocabulary.inputs, book.chain.links, at, before, of_words)
  }

  of_words
}

// Gives an input's word that input, and any other word none.
fn measuring_inputs(word_count: Size, inputs: [Variable]) -> List<Inputs> {
  claim result.size == word_count
  claim every word, found in result {
    every input: Size { found.has(input) == measures(input, word, inputs) }
  }

  var of_words = List.filled(word_count, Set<Size>())
  for at, variable in inputs {
    invariant every word, found in of_words {
      every input: Size {
        found.has(input) == (input < at and measures(input, word, inputs))
      }
    }

    for own, _ in variable.shapes {
      invariant every word, found in of_words {
        every input: Size {
          found.has(input)
            == (measures(input, word, inputs)
              and (input < at or input == at and not _rest.has(word)))
        }
      }

      of_words[own].add(at)
    }
  }

  of_words
}

fn gather(words: [Size], of_words: [Inputs]) -> Inputs {
  claim every word in words { word < of_words.size }
  claim every input: Size {
    result.has(input) == any word in words { of_words[word].has(input) }
  }

  var inputs = Set<Size>()
  for word in words { inputs.add_all(of_words[word]) }
  inputs
}

// The rest is for claims.

// A rule depends on all that its tested words do, and an output on all that its own words do.
pub spec fn Sources.are_of(self, book: Rulebook) -> Bool {
  @of_words.size == book.vocabulary.words.size
    and @of_rules.size == book.rules.size
    and @of_outputs.size == book.vocabulary.outputs.size
    and is_traced(@of_words, book.vocabulary.inputs, book.chain.links)
    and every at, rule in book.rules {
      every input: Size {
        @of_rules[at].has(input) == reaches(input, rule.condition, @of_words)
      }
    }
    and every at, output in book.vocabulary.outputs {
      every input: Size {
        @of_outputs[at].has(input)
          == any word, found in @of_words { output.shapes.has(word) and found.has(input) }
      }
    }
}

// A word depends on the input that measures it, or on those that reach the links that conclude it.
pub spec fn is_traced(of_words: [Inputs], inputs: [Variable], links: [Link]) -> Bool {
  every word, found in of_words {
    every input: Size {
      found.has(input)
        == (measures(input, word, inputs) or any link in links {
          link.conclusion == word and reaches(input, link.condition, of_words)
        })
    }
  }
}

pub spec fn measures(input: Size, word: Int, inputs: [Variable]) -> Bool {
  input < inputs.size and inputs[input].shapes.has(word)
}

pub spec fn reaches(input: Size, condition: Condition, of_words: [Inputs]) -> Bool {
  any word, found in of_words { mentions(condition, word) and found.has(input) }
}
