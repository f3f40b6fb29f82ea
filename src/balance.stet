// Combines an output's conclusions into one outline, and finds its balance point exactly.
//
// Each conclusion is a word's shape, cut off at the degree to which the rules support it. The
// outline is the highest of them at each point, so an overlap counts once. It's made of straight
// lines, so the area below it divides into trapezoids, whose weights and centers are known.
import ./degree { Degree, stronger, weaker }
import ./fraction { Fraction }
import ./range { Range, between, is_within }
import ./shape { Shape }

pub data Conclusion { shape: Shape, support: Degree }

// An area, and the point at which it balances.
data Weight { area: Fraction, center: Fraction }

pub fn balance_point(range: Range, conclusions: [Conclusion]) -> Fraction? {
  proved require every conclusion in conclusions { conclusion.shape.fits(range) }
  claim if result is some(setting) { is_within(setting, range) }
  claim (result is none) == conclusions.all(conclusion => conclusion.support.is_zero())

  supported = conclusions.filter(conclusion => not conclusion.support.is_zero())
  if supported.is_empty() { return none }

  points = outline_points(range, supported)
  var total = Weight { area: Fraction.whole(0), center: range.low }
  for at in 1..points.size {
    invariant is_within(total.center, range)

    strip = strip_weight(supported, points[at - 1], points[at]) else continue
    total = total.plus(strip)
  }

  if total.area.sign() == 0 { panic("a supported word has some area in its range") }
  total.center
}

fn Conclusion.height_at(self, point: Fraction) -> Degree {
  weaker(@shape.degree_at(point), @support)
}

fn outline_height(conclusions: [Conclusion], point: Fraction) -> Degree {
  var height = Degree.zero()
  for conclusion in conclusions { height = stronger(height, conclusion.height_at(point)) }
  height
}

// Returns points that rise through the range, with the outline straight from each to the next.
fn outline_points(range: Range, conclusions: [Conclusion]) -> List<Fraction> {
  proved require every conclusion in conclusions { conclusion.shape.fits(range) }
  claim every point in result { is_within(point, range) }

  bends = range.cut_at(
    conclusions.flat_map(each => each.shape.corners() + each.shape.crossings(each.support))
  )

  // The next point is last. At first these are just where a single conclusion bends.
  var ahead = bends[1..].reversed(), points: List<Fraction> = [range.low]
  while ahead.pop() is some(next) {
    invariant every point in points { is_within(point, range) }
    invariant every point in ahead { is_within(point, range) }

    last = points[points.size - 1]
    if overtaking(conclusions, last, next) is some(part) {
      ahead.push(next)
      ahead.push(between(last, next, part))
    } else {
      points.push(next)
    }
  }

  points
}

// Takes two points between which every conclusion is straight. Returns how far along the one that's
// highest at `right` passes the one that's highest at `left`, or none if one is highest throughout.
fn overtaking(conclusions: [Conclusion], left: Fraction, right: Fraction) -> Degree? {
  first = highest_at(conclusions, left)
  second = highest_at(conclusions, right)
  lead = first.height_at(left).fraction.minus(second.height_at(left).fraction)
  lag = second.height_at(right).fraction.minus(first.height_at(right).fraction)
  if lead.sign() == 0 or lag.sign() == 0 { none } else { Degree.share(lead, lag) }
}

fn highest_at(conclusions: [Conclusion], point: Fraction) -> read Conclusion {
  height = outline_height(conclusions, point)
  conclusions.first_where(conclusion => conclusion.height_at(point) == height)
    else panic("the outline follows one of the conclusions")
}

// Weighs the trapezoid below a straight piece of the outline. Returns none if it's flat on the
// axis.
fn strip_weight(conclusions: [Conclusion], left: Fraction, right: Fraction) -> Weight? {
  left_side = outline_height(conclusions, left).fraction
  right_side = outline_height(conclusions, right).fraction
  sides = left_side.plus(right_side)
  if sides.sign() == 0 { return none }

  // With sides a and b, a trapezoid balances (a + 2b) / (3a + 3b) of the way across.
  Weight {
    area: between(left_side, right_side, Degree.half()).times(right.minus(left)),
    center: between(left, right, Degree.share(sides.plus(right_side), sides.plus(left_side))),
  }
}

// Two weights balance between their centers, and nearer to the heavier one.
fn Weight.plus(self, other: Weight) -> Weight {
  Weight {
    area: @area.plus(other.area),
    center: between(@center, other.center, Degree.share(other.area, @area)),
  }
}
