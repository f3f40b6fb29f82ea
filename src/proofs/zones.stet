// Lemmas for the claims in zones.stet.
part of zones

spec fn lists_corners(points: [Fraction], shape: Shape) -> Bool {
  (if shape.rise is some(rise) { points.has(rise.low) and points.has(rise.high) })
    and (if shape.fall is some(fall) { points.has(fall.low) and points.has(fall.high) })
}

// The stretch is a single point, or has no corner in it.
spec fn is_plain(stretch: Stretch, corners: [Fraction]) -> Bool {
  stretch.low.point == stretch.high.point
    or (not stretch.low.is_included and not stretch.high.is_included and every corner in corners {
      at_most(corner, stretch.low.point) or at_most(stretch.high.point, corner)
    })
}

// A shape's level at a point, from which side of each corner the point is on.
spec fn level_by_corners(shape: Shape, point: Fraction) -> Int {
  risen = if shape.rise is some(rise) { slope_level(rise, point) } else { 2 }
  fallen = if shape.fall is some(fall) { slope_level(fall, point) } else { 0 }
  min(risen, 2 - fallen)
}

spec fn slope_level(slope: Range, point: Fraction) -> Int {
  if at_most(point, slope.low) { 0 } else if at_most(slope.high, point) { 2 } else { 1 }
}

proof fn corners_decide_level(shape: Shape, point: Fraction) {
  claim level_in(shape.height(point)) == level_by_corners(shape, point)

  if shape.fall is some(fall) { ends_decide_level(fall, point) }
  levels_follow_order(shape.risen(point), complement(shape.fallen(point)))
}

proof fn ends_decide_level(slope: Range, point: Fraction) {
  claim level_in(slope.ramp(point)) == slope_level(slope, point)

  range.line_crosses_range(slope, point)
}

proof fn sample_stands_for_piece(
  zone: Zone,
  sample: Fraction,
  shapes: [Shape],
  corners: [Fraction],
) {
  require is_plain(zone.stretch, corners),
    zone.stretch.holds(sample),
    zone.levels.size == shapes.size
  require every at, shape in shapes {
    lists_corners(corners, shape) and Int(zone.levels[at]) == level_in(shape.height(sample))
  }

  claim zone.describes(shapes)

  prove every point: Fraction {
    if zone.stretch.holds(point) {
      every at, shape in shapes { Int(zone.levels[at]) == level_in(shape.height(point)) }
    }
  } by {
    prove every shape in shapes {
      level_in(shape.height(point)) == level_in(shape.height(sample))
    } by {
      piece_has_one_level(zone.stretch, corners, shape, point, sample)
    }
  }
}

proof fn piece_has_one_level(
  piece: Stretch,
  corners: [Fraction],
  shape: Shape,
  a: Fraction,
  b: Fraction,
) {
  require is_plain(piece, corners), lists_corners(corners, shape), piece.holds(a), piece.holds(b)
  claim level_in(shape.height(a)) == level_in(shape.height(b))

  corners_decide_level(shape, a)
  prove every corner in corners {
    at_most(a, corner) == at_most(b, corner) and at_most(corner, a) == at_most(corner, b)
  }

  prove level_by_corners(shape, a) == level_by_corners(shape, b)
}

proof fn joined_zones(first: Zone, next: Zone, shapes: [Shape], range: Range) {
  require first.stretch.meets(next.stretch), first.stretch.is_in(range), next.stretch.is_in(range)
  require first.describes(shapes), next.describes(shapes), first.levels == next.levels

  spec both = Zone { ..first, stretch: Stretch { low: first.stretch.low, high: next.stretch.high } }
  claim both.stretch.is_in(range) and both.describes(shapes)
}
