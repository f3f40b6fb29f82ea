// Guesses at which input to ask about next. They only steer the search in comparison.stet, so a
// poor weight or distance costs time and can't change an answer.
part of coverage

// Adds each word that the answer depends on, with a guess at how likely it is to settle it.
pub fn Coverage.add_influence(self, edit influence: Map<Size, F64>) {
  var weights = Map<Fact, F64>()
  @goal.weigh(1.0, edit weights)
  for definition in reverse @definitions {
    if weights.swap_remove(definition.fact) is some(weight) {
      // Without the cap, a long chain could double its way to infinity.
      definition.formula.weigh(min(weight, 1.0), edit weights)
    }
  }

  for fact, weight in weights { influence.get_or_insert(fact.word, 0.0) += weight }
}

// A fact counts a quarter as much for each other fact that has to be true along with it.
fn Formula.weigh(self, weight: F64, edit weights: Map<Fact, F64>) {
  match self {
    :known(_) => {}
    :fact(fact) => weights.get_or_insert(fact, 0.0) += weight
    :both(left, right) => {
      left.weigh(weight * right.chance(), edit weights)
      right.weigh(weight * left.chance(), edit weights)
    }
    :either(left, right) => {
      left.weigh(weight, edit weights)
      right.weigh(weight, edit weights)
    }
  }
}

fn Formula.chance(self) -> F64 {
  match self {
    :known(_) | :fact(_) => 0.25
    :both(left, right) => left.chance() * right.chance()
    :either(left, right) => max(left.chance(), right.chance())
  }
}

// Each word that the answer depends on, with the length of the longest chain of rules from it.
pub fn Coverage.distances(self) -> Map<Size, Int> {
  var distances = Map<Size, Int>()
  @goal.add_distances(0, edit distances)
  for definition in reverse @definitions {
    if distances.get(definition.fact.word) is some(distance) {
      definition.formula.add_distances(distance + 1, edit distances)
    }
  }

  distances
}

fn Formula.add_distances(self, distance: Int, edit distances: Map<Size, Int>) {
  var facts = Set<Fact>()
  @add_facts(edit facts)
  for fact in facts {
    edit longest = distances.get_or_insert(fact.word, distance)
    longest = max(longest, distance)
  }
}
