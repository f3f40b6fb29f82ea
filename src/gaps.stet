// Finds the conditions in which no rule applies to an output.
//
// It tries a sample from each zone of each input, in every combination. It skips the combinations
// that are left as soon as the inputs that it has chosen settle the answer.
part proofs/gaps

import ./advice { are_in_range, follows_book, some_rule_applies }
import ./degree { Degree, value_of }
import ./fraction { Fraction }
import ./inference { Chain, Condition, Link, is_in_order, mentions, truth }
import ./range { Range, is_within }
import ./rulebook { Rulebook }
import ./vocabulary { Variable, is_well_declared }
import ./zones { Level, Stretch, Zone, is_tiling, level_in, zones_of }

// A stretch of each input, in the order of their declarations.
pub type Gap = List<Stretch>

// The least and the most that a word's Level may be, as positions in `Level.all`.
data Bounds { least: Int, most: Int }

const fully = Int(Level.fully)
const unknown = Bounds { least: 0, most: fully }

// An input, with only the words that matter to the output. A zone has a level for each of them.
data Axis { whole: Stretch, words: List<Size>, zones: List<Zone> }

data Search { axes: List<Axis>, links: List<Link>, targets: List<Size> }

// The gaps hold all the readings that give `output` no setting. That they don't overlap is only
// tested.
pub fn find(book: Rulebook, output: Variable) -> List<Gap> {
  proved require is_well_declared(output, :output, book.vocabulary.words)
  claim every gap in result { is_possible(gap, book.vocabulary.inputs) }

  // Any readings are in a gap if no rule applies to them, and otherwise aren't.
  claim every readings: List<Fraction> {
    every degrees: List<Degree> {
      if are_in_range(readings, book.vocabulary.inputs) and follows_book(degrees, book, readings) {
        is_listed(readings, result) == not some_rule_applies(book.rules, output, degrees)
      }
    }
  }

  targets = output.shapes.keys()
  var needed = Set.of(targets)
  links = links_behind(book.chain, edit needed)
  axes = book.vocabulary.inputs.map(input => axis_of(input, needed))
  var given = List.filled(book.vocabulary.words.size, Bounds { least: 0, most: 0 })
  for at, axis in axes {
    invariant is_start(given, axes[..at], book.vocabulary.words.size)

    axis.forget(edit given)
  }

  search = Search { axes, links, targets }
  spec start = given
  gaps = search.gaps_from(0, edit given)
  prove search.is_for(book, output, needed)
  prove every readings: List<Fraction> {
    every degrees: List<Degree> {
      if are_in_range(readings, book.vocabulary.inputs) and follows_book(degrees, book, readings) {
        is_listed(readings, gaps) == not some_rule_applies(book.rules, output, degrees)
      }
    }
  } by {
    situation = situation_of(readings, degrees)
    search_sees_situation(search, book, output, needed, start, readings, degrees)
    prove is_listed(situation.readings[0..], gaps) == search.is_uncovered(situation)
  }

  gaps
}

// Readings that stand for the gap, with one for each input.
pub fn sample_of(gap: Gap) -> List<Fraction> {
  claim every inputs: List<Variable> {
    if is_possible(gap, inputs) { is_inside(result, gap) and are_in_range(result, inputs) }
  }

  gap.map(stretch => stretch.sample())
}

// Returns the links that the needed words depend on, in order, and adds the words that those read.
fn links_behind(chain: Chain, edit needed: Set<Size>) -> List<Link> {
  claim needed.has_all(old needed), is_in_order(result), are_behind(result, chain.links, needed)

  var links = List<Link>()
  for at, link in reverse chain.links {
    invariant needed.has_all(old needed), are_behind(links, chain.links[at..], needed)

    if not needed.has(link.conclusion) { continue }
    needed.extend(link.condition.words())
    links.push(link)
  }

  links.reverse()
  links
}

fn axis_of(input: Variable, needed: Set<Size>) -> Axis {
  proved require every _, shape in input.shapes { shape.fits(input.range) }
  claim result.is_for(input, needed)

  words = input.shapes.keys().filter(word => needed.has(word))
  zones = zones_of(input.range, words.map(word => input.shapes[word]))
  Axis { whole: Stretch.whole(input.range), words, zones }
}

fn Axis.choose(self, zone: Zone, edit given: [Bounds]) {
  proved require zone.levels.size == @words.size
  claim every word in 0..given.size {
    if @words.has(word) {
      @is_chosen(word, given[word], zone)
    } else {
      given[word] == (old given)[word]
    }
  }

  for at, level in zone.levels {
    given[@words[at]] = Bounds { least: Int(level), most: Int(level) }
  }
}

fn Axis.forget(self, edit given: [Bounds]) {
  claim every word in 0..given.size {
    given[word] == if @words.has(word) { unknown } else { (old given)[word] }
  }

  for word in @words { given[word] = unknown }
}

// Returns the gaps in the axes from `first` on, for the zones that are chosen on the earlier ones.
fn Search.gaps_from(self, first: Size, edit given: [Bounds]) -> List<Gap> {
  proved require @is_valid(), first <= @axes.size
  claim every word in 0..given.size { given[word] == (old given)[word] or given[word] == unknown }
  claim @are_gaps(result, first, old given)

  support = @support(given)
  if support.least > 0 { return [] }
  if support.most == 0 { return [@axes[first..].map(axis => axis.whole)] }

  // Neighboring zones are joined if they have the same gaps in the later axes.
  axis = @axes.get(first) else panic("the bounds meet once every input is chosen")
  var runs = List<(Stretch, List<Gap>)>()
  for at, zone in axis.zones {
    invariant every word in 0..given.size {
      axis.words.has(word) or given[word] == (old given)[word] or given[word] == unknown
    }

    // The runs have the right gaps for every reading in the zones so far.
    invariant @are_runs(runs, first, at, old given)

    axis.choose(zone, edit given)
    spec chosen = given
    rest = @gaps_from(first + 1, edit given)
    proof zone_is_answered(self, first, at, rest, old given, chosen)
    spec before = runs
    if edit runs.last() is some(run) and run.1 == rest {
      run.0.high = zone.stretch.high
      proof longer_run(self, first, at, before, runs, old given)
    } else {
      proof one_more_run(self, first, at, before, rest, old given)
      runs.push((zone.stretch, rest))
    }
  }

  axis.forget(edit given)
  spec finished = runs
  gaps = spread(runs)
  proof runs_give_gaps(self, first, finished, gaps, old given)
  gaps
}

// Puts each run's stretch in front of each of its gaps.
fn spread(take runs: List<(Stretch, List<Gap>)>) -> List<Gap> {
  claim is_spread(result, runs)

  spec all = runs
  var gaps = List<Gap>()
  for at, run in take runs {
    var (stretch, rest) = run
    for gap in take rest {
      invariant every earlier in gaps { comes_from(earlier, all) }
      invariant every earlier in all[..at] {
        every tail in earlier.1 { gaps.has([earlier.0] + tail) }
      }

      gaps.push([stretch] + gap)
    }
  }

  gaps
}

// Follows the chain as `Chain.infer` does, and returns the bounds of the output's truest word.
fn Search.support(self, given: [Bounds]) -> Bounds {
  proved require is_in_order(@links)
  claim every situation: Situation {
    if @allows(given, situation) {
      (result.least <= 0 or not @is_uncovered(situation))
        and (result.most > 0 or @is_uncovered(situation))
    }
  }

  var words = copy given
  for at, link in @links {
    invariant every situation: Situation {
      if @allows(given, situation) { @brackets(words, at, situation) }
    }

    words[link.conclusion] = words[link.conclusion].either(bounds_of(link.condition, words))
  }

  var support = Bounds { least: 0, most: 0 }
  for at, word in @targets {
    invariant every target in @targets[..at] {
      target < words.size and words[target].most <= support.most
    }

    support = support.either(words[word])
  }

  support
}

fn bounds_of(condition: Condition, words: [Bounds]) -> Bounds {
  claim every situation: Situation {
    if bound_words_of(condition, words, situation) { result.has(situation.level(condition)) }
  }

  match condition {
    :word(word) => words[word]
    :negated(inner) => bounds_of(inner, words).negated()
    :both(left, right) => bounds_of(left, words).both(bounds_of(right, words))
    :either(left, right) => bounds_of(left, words).either(bounds_of(right, words))
  }
}

fn Bounds.negated(self) -> Bounds { Bounds { least: fully - @most, most: fully - @least } }

fn Bounds.both(self, other: Bounds) -> Bounds {
  Bounds { least: min(@least, other.least), most: min(@most, other.most) }
}

fn Bounds.either(self, other: Bounds) -> Bounds {
  Bounds { least: max(@least, other.least), most: max(@most, other.most) }
}

// The rest is for claims.

// The gap has some readings in it, and they're all in their ranges.
pub spec fn is_possible(gap: [Stretch], inputs: [Variable]) -> Bool {
  gap.size == inputs.size and every at, input in inputs { gap[at].is_in(input.range) }
}

pub spec fn is_inside(readings: [Fraction], gap: [Stretch]) -> Bool {
  gap.size == readings.size and every at, stretch in gap { stretch.holds(readings[at]) }
}

pub spec fn is_listed(readings: [Fraction], gaps: [Gap]) -> Bool {
  any gap in gaps { is_inside(readings, gap) }
}

// The two commands agree: `advise` gives an output no setting just for the readings in its gaps.
pub proof fn gaps_agree_with_advice(book: Rulebook, at: Size, readings: [Fraction]) {
  require at < book.vocabulary.outputs.size, are_in_range(readings, book.vocabulary.inputs)
  claim if find(book, book.vocabulary.outputs[at]) returns gaps
      and advice.advise(book, readings) returns given {
    is_listed(readings, gaps) == (given.settings[at] is none)
  }
}
