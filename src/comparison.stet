// Finds out whether two questions have the same answer for all readings.
//
// It splits both by the zones of one input, and compares what's left in each zone. Unlike the list
// of gaps, it can take the inputs in any order. The order, the cache and the constants here only
// affect its speed.
part proofs/comparison

import ./axis { Axis, Situation, are_valid, some_stretch_holds }
import ./coverage { Coverage }
import ./zones { Stretch }

// Which input a comparison takes next. The likeliest to settle the question can make the others
// needless. The farthest settles the states of a chain in turn, so that few questions differ.
type Order = likeliest_first | farthest_first

// Whether two questions are alike, and how many pairs had to be split to find that out.
data Finding { are_alike: Bool, splits: Int }

// `size` is the total size of the questions.
data Cache { findings: Map<(Coverage, Coverage), Finding> = Map(), size: Int = 0 }

// What the comparisons for one output share.
pub type Comparer {
  distances: List<Int>,                // The longest chain of rules from each axis to the output.
  favorite: Order = :likeliest_first,  // The order that finished the last comparison.
  cache: Cache = Cache {},
}

// A first turn has this many splits and one more for each axis, which most comparisons fit in.
const first_turn_splits = 256

// The rival's turn is this many times shorter, so it costs little if the favorite is the better.
const rival_handicap = 4

// Each round is this many times longer, so all those before it cost only a third as much as it may.
const turn_growth = 4

// This is about 70 MB.
const max_cache_size = 2_000_000

// Trimming goes through the whole cache, so it frees most of it, and isn't needed again for long.
const trimmed_cache_size = max_cache_size / 4

// A finding that took fewer splits is so quick to make again that it's never kept in a trim.
const min_splits_to_keep = 4

// `question` is the output's whole question, which those to be compared are left over from.
pub fn Comparer.new(axes: [Axis], question: Coverage) -> Comparer {
  claim result.is_right(axes)

  of_words = question.distances()
  distances = axes.map(axis => axis.words.filter_map(word => of_words.get(word)).max() else 0)
  Comparer { distances }
}

// Each Order is hopelessly slow on some files that suit the other, so they take ever longer turns.
// A turn starts over, but has the findings of the earlier ones.
pub fn Comparer.are_alike(edit self, axes: [Axis], a: Coverage, b: Coverage) -> Bool {
  proved require are_valid(axes), @is_right(axes)
  claim @is_right(axes), if result { always_agree(a, b, axes) }

  favorite = @favorite
  rival: Order = if favorite is :likeliest_first { :farthest_first } else { :likeliest_first }
  var turn = first_turn_splits + axes.size
  loop {
    for (order, length) in [(favorite, turn), (rival, turn / rival_handicap)] {
      var splits_left = length
      if @compare(axes, a, b, order, edit splits_left) is some(are_alike) {
        @favorite = order
        return are_alike
      }
    }

    turn *= turn_growth
  }
}

// Whether the questions are alike, or none if that takes more splits than are left.
fn Comparer.compare(
  edit self,
  axes: [Axis],
  a: Coverage,
  b: Coverage,
  order: Order,
  edit splits_left: Int,
) -> Bool? {
  proved require are_valid(axes), @is_right(axes)
  claim @is_right(axes), if result == true { always_agree(a, b, axes) }

  if a == b { return true }
  if a.answer() is not none and b.answer() is not none { return false }
  pair = (copy a, copy b)
  if @cache.findings.get(pair) is some(known) { return known.are_alike }
  if splits_left == 0 { return none }
  allowed = splits_left
  splits_left -= 1

  chosen = @next_axis(axes, a, b, order)
  axis = axes[chosen]
  var are_alike = true
  for at, zone in axis.zones {
    invariant every done in axis.zones[..at] { agree_in(done.stretch, chosen, a, b, axes) }

    a_left = a.given(axis.words, zone.levels)
    b_left = b.given(axis.words, zone.levels)
    are_alike = try @compare(axes, a_left, b_left, order, edit splits_left)
    if not are_alike { break }
  }

  proof if are_alike { zones_give_agreement(chosen, a, b, axes) }
  if @cache.size > max_cache_size { @cache.trim() }
  @cache.size += a.size() + b.size()
  @cache.findings[pair] = Finding { are_alike, splits: allowed - splits_left }
  are_alike
}

// Returns the position of an axis that one of the questions depends on.
fn Comparer.next_axis(self, axes: [Axis], a: Coverage, b: Coverage, order: Order) -> Size {
  claim result < axes.size

  var influence = Map<Size, F64>()
  a.add_influence(edit influence)
  b.add_influence(edit influence)

  // A tiny weight rounds to zero, but still has to come before an axis that doesn't matter.
  ranks = List.filled_by(
    axes.size,
    at => (
      axes[at].words.any(word => influence.has(word)),
      if order is :farthest_first { @distances[at] } else { 0 },
      axes[at].words.sum(word => influence.get(word) else 0.0),
    ),
  )
  if ranks.find_max_by(rank => rank) is some(best) and ranks[best].0 { return best }
  panic("an open question depends on some input")
}

// The costly findings are kept, so that a new turn soon gets back to where the last one stopped.
fn Cache.trim(edit self) {
  claim every pair, finding in @findings { (old @findings).get(pair) == finding }

  var min_splits = min_splits_to_keep
  while @size > trimmed_cache_size {
    @findings.retain((_, finding) => finding.splits >= min_splits)
    @size = @findings.map((pair, _) => pair.0.size() + pair.1.size()).sum()
    min_splits *= 2
  }
}
