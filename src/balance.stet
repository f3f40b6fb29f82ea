// Combines an output's conclusions into one outline, and finds its balance point exactly.
//
// Each conclusion is a word's shape, cut off at the degree to which the rules support it. The
// outline is the highest of them at each point, so an overlap counts once. It's made of straight
// lines, so the area below it divides into trapezoids, whose weights and centers are known.
part proofs/moments, proofs/straight

import ./degree { Degree, stronger, value_of, weaker }
import ./fraction { Fraction, at_most }
import ./line { Line, is_from_to, level_line, rising_line }
import ./range { Range, between, is_between, is_rising, is_within }
import ./ratio { Ratio, complement, greatest, is_at_most, is_equal, least, whole }
import ./shape { Shape }

pub data Conclusion { shape: Shape, support: Degree }

// An area, and the point at which it balances.
data Weight { area: Fraction, center: Fraction }

pub fn balance_point(range: Range, conclusions: [Conclusion]) -> Fraction? {
  proved require every conclusion in conclusions { conclusion.shape.fits(range) }
  claim if result is some(setting) { is_within(setting, range) }
  claim if result is some(setting) {
    is_balance_point(setting, range, conclusions.filter(each => not each.support.is_zero()))
  }

  claim (result is none) == conclusions.all(conclusion => conclusion.support.is_zero())

  supported = conclusions.filter(conclusion => not conclusion.support.is_zero())
  if supported.is_empty() { return none }

  points = outline_points(range, supported)
  var total = Weight { area: Fraction.whole(0), center: range.low }
  proof starts_with_nothing(total, supported, points[..1])
  for at in 1..points.size {
    invariant is_within(total.center, range), total.is_total(supported, points[..at])

    spec before = total
    strip = strip_weight(supported, points[at - 1], points[at])
    if strip is some(weight) { total = total.plus(weight) }
    proof one_more_strip(before, strip, total, supported, points, at)
  }

  if total.area.sign() == 0 { panic("a supported word has some area in its range") }
  proof center_balances(total, supported, points)
  total.center
}

fn Conclusion.height_at(self, point: Fraction) -> Degree {
  claim is_equal(value_of(result), @height(point))

  degree = @shape.degree_at(point)
  proof { unfold @height(point) }

  weaker(degree, @support)
}

fn Conclusion.bends(self) -> List<Fraction> {
  claim @bends_at(result)
  claim every scale: Range {
    if @shape.fits(scale) {
      every point in result { is_within(point, scale) }
    }
  }

  @shape.corners() + @shape.crossings(@support)
}

fn outline_height(conclusions: [Conclusion], point: Fraction) -> Degree {
  claim is_equal(value_of(result), outline(conclusions, point))

  var height = Degree.zero()
  for at, conclusion in conclusions {
    invariant is_equal(value_of(height), outline(conclusions[..at], point))

    next = conclusion.height_at(point)
    proof {
      ratio.equals_combine(
        value_of(height),
        value_of(next),
        outline(conclusions[..at], point),
        conclusion.height(point),
      )
      prove conclusions[..at + 1][..at] == conclusions[..at]
    }

    height = stronger(height, next)
  }

  height
}

// Returns points that rise through the range, with the outline straight from each to the next.
fn outline_points(range: Range, conclusions: [Conclusion]) -> List<Fraction> {
  proved require every conclusion in conclusions { conclusion.shape.fits(range) }
  claim every point in result { is_within(point, range) }
  claim traces(result, range, conclusions)

  var cuts = List<Fraction>()
  for at, conclusion in conclusions {
    invariant every each in conclusions[..at] { each.bends_at(cuts) }

    own = conclusion.bends()
    cuts.extend(own)
    proof more_points_keep_bends(conclusion, own, cuts)
  }

  bends = range.cut_at(cuts)

  prove every at in 1..bends.size { are_smooth(conclusions, bends[at - 1], bends[at]) } by {
    smooth_between_bends(conclusions, bends, at)
  }

  // The next point is last. At first these are just where a single conclusion bends.
  var ahead = bends[1..].reversed(), points: List<Fraction> = [range.low]
  while ahead.pop() is some(next) {
    invariant every point in points { is_within(point, range) }
    invariant every point in ahead { is_within(point, range) }
    invariant points.first() == range.low and is_straight_along(conclusions, points)
    invariant every at in 1..ahead.size { are_smooth(conclusions, ahead[at], ahead[at - 1]) }
    invariant if ahead.last() is some(nearest) {
      ahead[0] == range.high and are_smooth(conclusions, points[points.size - 1], nearest)
    } else {
      points.last() == range.high
    }

    last = points[points.size - 1]
    if overtaking(conclusions, last, next) is some(part) {
      crossing = between(last, next, part)
      proof smooth_in_parts(conclusions, last, next, crossing)
      ahead.push(next)
      ahead.push(crossing)
    } else {
      points.push(next)
    }
  }

  points
}

// Takes two points between which every conclusion is straight. Returns how far along the one that's
// highest at `right` passes the one that's highest at `left`, or none if one is highest throughout.
fn overtaking(conclusions: [Conclusion], left: Fraction, right: Fraction) -> Degree? {
  proved require are_smooth(conclusions, left, right)
  claim if result is none { is_straight(conclusions, left, right) }

  first = highest_at(conclusions, left)
  second = highest_at(conclusions, right)
  lead = first.height_at(left).fraction.minus(second.height_at(left).fraction)
  lag = second.height_at(right).fraction.minus(first.height_at(right).fraction)
  proof if lead.sign() == 0 {
    tie_shares_lead(
      first,
      second,
      conclusions,
      left,
      value_of(first.height_at(left)),
      value_of(second.height_at(left)),
    )
    leader_makes_straight(conclusions, second, left, right)
  } else if lag.sign() == 0 {
    tie_shares_lead(
      second,
      first,
      conclusions,
      right,
      value_of(second.height_at(right)),
      value_of(first.height_at(right)),
    )
    leader_makes_straight(conclusions, first, left, right)
  }

  if lead.sign() == 0 or lag.sign() == 0 { none } else { Degree.share(lead, lag) }
}

fn highest_at(conclusions: [Conclusion], point: Fraction) -> read Conclusion {
  claim conclusions.has(result) and leads(result, conclusions, point)

  height = outline_height(conclusions, point)
  conclusions.first_where(conclusion => conclusion.height_at(point) == height)
    else panic("the outline follows one of the conclusions")
}

// Weighs the trapezoid below a straight piece of the outline. Returns none if it's flat on the
// axis.
fn strip_weight(conclusions: [Conclusion], left: Fraction, right: Fraction) -> Weight? {
  claim is_strip(result, conclusions, left, right)
  claim if result is some(weight) {
    (if at_most(left, right) { is_from_to(weight.center, left, right) })
      and (if at_most(right, left) { is_from_to(weight.center, right, left) })
  }

  left_side = outline_height(conclusions, left).fraction
  right_side = outline_height(conclusions, right).fraction
  sides = left_side.plus(right_side)

  // The proof compares these numbers with the outline's own, by counting both in one unit.
  spec (a, b) = (left_side.value(), right_side.value())
  spec n = count_all(left.value(), right.value(), a, b)
  spec area = strip_area(conclusions, left, right)
  spec moment = strip_moment(conclusions, left, right)
  proof {
    count_of_strip(conclusions, left, right, a, b, n)
    count_of_sum(sides, a, b, n.a, n.b, n.units)
    if sides.sign() == 0 { flat_strip_is_nothing(n, area, moment) }
  }

  if sides.sign() == 0 { return none }

  // With sides a and b, a trapezoid balances (a + 2b) / (3a + 3b) of the way across.
  half = Degree.half()
  (mean, width) = (between(left_side, right_side, half), right.minus(left))
  (done, rest) = (sides.plus(right_side), sides.plus(left_side))
  part = Degree.share(done, rest)
  weight = Weight { area: mean.times(width), center: between(left, right, part) }
  proof {
    count_of_area(
      weight.area.value(),
      mean.value(),
      width.value(),
      value_of(half),
      left.value(),
      right.value(),
      a,
      b,
      n,
    )
    count_of_sum(done, sides.value(), b, n.a + n.b, n.b, n.units)
    count_of_sum(rest, sides.value(), a, n.a + n.b, n.a, n.units)
    count_of_share(
      value_of(part),
      done.value(),
      rest.value(),
      n.a + n.b + n.b,
      n.a + n.b + n.a,
      n.units,
    )
    count_of_moment(
      weight.center.value(),
      weight.area.value(),
      value_of(part),
      left.value(),
      right.value(),
      n,
    )
    same_in_turn(weight.area.value(), n.area(), area)
    same_in_turn(weight.moment(), n.moment(), moment)
  }

  weight
}

// Two weights balance between their centers, and nearer to the heavier one.
fn Weight.plus(self, other: Weight) -> Weight {
  claim result.is_sum(self, other)
  claim is_from_to(result.center, @center, other.center)
    or is_from_to(result.center, other.center, @center)

  part = Degree.share(other.area, @area)
  both = Weight { area: @area.plus(other.area), center: between(@center, other.center, part) }
  proof moments_add(self, other, both, value_of(part))
  both
}

// The rest is for claims. It defines the balance point without saying how to find it.

// The setting is the center of gravity of the area below the outline.
pub spec fn is_balance_point(setting: Fraction, range: Range, conclusions: [Conclusion]) -> Bool {
  any points: List<Fraction> {
    traces(points, range, conclusions) and balances(setting, conclusions, points)
  }
}

pub spec fn balances(setting: Fraction, conclusions: [Conclusion], points: [Fraction]) -> Bool {
  area = area_below(conclusions, points)
  area.top != 0 and is_equal(setting.value().times(area), moment_below(conclusions, points))
}

pub spec fn area_below(conclusions: [Conclusion], points: [Fraction]) -> Ratio {
  if points.size < 2 { return whole(0) }
  last = points.size - 1
  area_below(conclusions, points[..last])
    .plus(strip_area(conclusions, points[last - 1], points[last]))
}

pub spec fn moment_below(conclusions: [Conclusion], points: [Fraction]) -> Ratio {
  if points.size < 2 { return whole(0) }
  last = points.size - 1
  moment_below(conclusions, points[..last])
    .plus(strip_moment(conclusions, points[last - 1], points[last]))
}

pub spec fn strip_area(conclusions: [Conclusion], left: Fraction, right: Fraction) -> Ratio {
  trapezoid_area(
    left.value(),
    right.value(),
    outline(conclusions, left),
    outline(conclusions, right),
  )
}

pub spec fn strip_moment(conclusions: [Conclusion], left: Fraction, right: Fraction) -> Ratio {
  trapezoid_moment(
    left.value(),
    right.value(),
    outline(conclusions, left),
    outline(conclusions, right),
  )
}

// The integral of a straight line that goes from height a to height b.
pub spec fn trapezoid_area(left: Ratio, right: Ratio, a: Ratio, b: Ratio) -> Ratio {
  opaque

  a.plus(b).times(right.minus(left)).over(whole(2))
}

// The integral of x times that line: (left * (2a + b) + right * (a + 2b)) * (right - left) / 6.
pub spec fn trapezoid_moment(left: Ratio, right: Ratio, a: Ratio, b: Ratio) -> Ratio {
  opaque

  left.times(a.plus(b).plus(a))
    .plus(right.times(a.plus(b).plus(b)))
    .times(right.minus(left))
    .over(whole(6))
}

// The word's shape, cut off at its support.
pub spec fn Conclusion.height(self, x: Fraction) -> Ratio {
  opaque

  claim result.bottom > 0 and result.top >= 0

  least(@shape.height(x), value_of(@support))
}

// The highest of the conclusions at this point.
pub spec fn outline(conclusions: [Conclusion], x: Fraction) -> Ratio {
  claim result.bottom > 0 and result.top >= 0
  claim every each in conclusions { is_at_most(each.height(x), result) }
  claim result == whole(0) or any each in conclusions { result == each.height(x) }

  last = conclusions.last() else return whole(0)
  greatest(outline(conclusions[..conclusions.size - 1], x), last.height(x))
}

// The points go from one end of the range to the other, and the outline only bends at them.
pub spec fn traces(points: [Fraction], range: Range, conclusions: [Conclusion]) -> Bool {
  points.first() == range.low
    and points.last() == range.high
    and is_straight_along(conclusions, points)
}

pub spec fn is_straight_along(conclusions: [Conclusion], points: [Fraction]) -> Bool {
  every at in 1..points.size { is_straight(conclusions, points[at - 1], points[at]) }
}

pub spec fn is_straight(conclusions: [Conclusion], left: Fraction, right: Fraction) -> Bool {
  opaque

  at_most(left, right) and any line: Line { follows_line(conclusions, line, left, right) }
}

pub spec fn follows_line(
  conclusions: [Conclusion],
  line: Line,
  left: Fraction,
  right: Fraction,
) -> Bool {
  line.scale > 0 and every x: Fraction {
    if is_from_to(x, left, right) { is_equal(outline(conclusions, x), line.at(x)) }
  }
}
