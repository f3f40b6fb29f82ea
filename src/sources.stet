// Finds the inputs that each rule and each output depends on, whatever the readings are.
import ./inference { Condition }
import ./rulebook { Rulebook }

// Inputs, by their positions.
pub type Inputs = Set<Size>

// Rules and outputs are in the rulebook's order.
pub data Sources { of_rules: List<Inputs>, of_outputs: List<Inputs> }

pub fn find(book: Rulebook) -> Sources {
  of_words = trace_words(book)
  Sources {
    of_rules: book.rules.map(rule => gather(rule.condition.words(), of_words)),
    of_outputs: book.vocabulary.outputs.map(output => gather(output.shapes.keys(), of_words)),
  }
}

// An input's word depends on that input, and any other on all that its rules' tests depend on.
fn trace_words(book: Rulebook) -> List<Inputs> {
  var of_words = List.filled(book.vocabulary.words.size, Set<Size>())
  for at, input in book.vocabulary.inputs {
    for word, _ in input.shapes { of_words[word].add(at) }
  }

  for link in book.chain.links {
    tested = gather(link.condition.words(), of_words)
    of_words[link.conclusion].add_all(tested)
  }

  of_words
}

fn gather(words: [Size], of_words: [Inputs]) -> Inputs {
  var inputs = Set<Size>()
  for word in words { inputs.add_all(of_words[word]) }
  inputs
}
