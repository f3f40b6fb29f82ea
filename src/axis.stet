// An input as the search for gaps sees it: a row of zones, in each of which its words keep their
// levels.
part proofs/axis

import ./advice { are_in_range }
import ./coverage { has_levels, levels_of }
import ./degree { Degree, value_of }
import ./fraction { Fraction }
import ./vocabulary { Variable }
import ./zones { Stretch, Zone, level_in, zones_of }

// It has only the words that matter to the output. A zone has a level for each of them.
pub data Axis { whole: Stretch, words: List<Size>, zones: List<Zone> }

pub fn Axis.new(input: Variable, relevant_words: Set<Size>) -> Axis {
  proved require every _, shape in input.shapes { shape.fits(input.range) }
  claim result.is_for(input)

  words = input.shapes.keys().filter(word => relevant_words.has(word))
  zones = zones_of(input.range, words.map(word => input.shapes[word]))
  Axis { whole: Stretch.whole(input.range), words, zones }
}
