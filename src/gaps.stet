// Finds the conditions in which no rule applies to an output.
//
// It tries a sample from each zone of each input, in every combination. It skips the combinations
// that are left as soon as the inputs that it has chosen settle the answer.
import ./inference { Condition, Link }
import ./rulebook { Rulebook }
import ./vocabulary { Variable }
import ./zones { Level, Stretch, Zone, zones_of }

// A stretch of each input, in the order of their declarations.
pub type Gap = List<Stretch>

// The least and the most that a word's Level may be, as positions in `Level.all`.
data Bounds { least: Int, most: Int }

const fully = Int(Level.fully)
const unknown = Bounds { least: 0, most: fully }

// An input, with only the words that matter to the output. A zone has a level for each of them.
data Axis { whole: Stretch, words: List<Size>, zones: List<Zone> }

data Search { axes: List<Axis>, links: List<Link>, targets: List<Size> }

// The gaps don't overlap, and together they hold all the readings that give `output` no setting.
pub fn find(book: Rulebook, output: Variable) -> List<Gap> {
  targets = output.shapes.keys()
  var needed = Set.of(targets), links = List<Link>()
  for link in reverse book.chain.links {
    if not needed.has(link.conclusion) { continue }
    needed.extend(link.condition.words())
    links.push(link)
  }

  links.reverse()
  axes = book.vocabulary.inputs.map(input => axis_of(input, needed))
  var given = List.filled(book.vocabulary.words.size, Bounds { least: 0, most: 0 })
  for axis in axes { axis.forget(edit given) }
  Search { axes, links, targets }.gaps_from(0, edit given)
}

fn axis_of(input: Variable, needed: Set<Size>) -> Axis {
  proved require every _, shape in input.shapes { shape.fits(input.range) }

  words = input.shapes.keys().filter(word => needed.has(word))
  zones = zones_of(input.range, words.map(word => input.shapes[word]))
  Axis { whole: Stretch.whole(input.range), words, zones }
}

fn Axis.choose(self, zone: Zone, edit given: [Bounds]) {
  for at, level in zone.levels {
    given[@words[at]] = Bounds { least: Int(level), most: Int(level) }
  }
}

fn Axis.forget(self, edit given: [Bounds]) {
  for word in @words { given[word] = unknown }
}

// Returns the gaps in the axes from `first` on, for the zones that are chosen on the earlier ones.
fn Search.gaps_from(self, first: Size, edit given: [Bounds]) -> List<Gap> {
  support = @support(given)
  if support.least > 0 { return [] }
  if support.most == 0 { return [@axes[first..].map(axis => axis.whole)] }

  // Neighboring zones are joined if they have the same gaps in the later axes.
  axis = @axes.get(first) else panic("the bounds meet once every input is chosen")
  var runs = List<(Stretch, List<Gap>)>()
  for zone in axis.zones {
    axis.choose(zone, edit given)
    rest = @gaps_from(first + 1, edit given)
    if edit runs.last() is some(run) and run.1 == rest {
      run.0.high = zone.stretch.high
    } else {
      runs.push((zone.stretch, rest))
    }
  }

  axis.forget(edit given)
  var gaps = List<Gap>()
  for (stretch, rest) in runs {
    for gap in rest { gaps.push([stretch] + gap) }
  }

  gaps
}

// Follows the chain as `Chain.infer` does, and returns the bounds of the output's truest word.
fn Search.support(self, given: [Bounds]) -> Bounds {
  var words = copy given
  for link in @links {
    words[link.conclusion] = words[link.conclusion].either(bounds_of(link.condition, words))
  }

  var support = Bounds { least: 0, most: 0 }
  for word in @targets { support = support.either(words[word]) }
  support
}

fn bounds_of(condition: Condition, words: [Bounds]) -> Bounds {
  match condition {
    :word(word) => words[word]
    :negated(inner) => bounds_of(inner, words).negated()
    :both(left, right) => bounds_of(left, words).both(bounds_of(right, words))
    :either(left, right) => bounds_of(left, words).either(bounds_of(right, words))
  }
}

fn Bounds.negated(self) -> Bounds { Bounds { least: fully - @most, most: fully - @least } }

fn Bounds.both(self, other: Bounds) -> Bounds {
  Bounds { least: min(@least, other.least), most: min(@most, other.most) }
}

fn Bounds.either(self, other: Bounds) -> Bounds {
  Bounds { least: max(@least, other.least), most: max(@most, other.most) }
}
