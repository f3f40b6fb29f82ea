// Lemmas that show that the outline is straight between the points that balance.stet finds.
part of balance

// The slope's line doesn't pass through this level between the two points.
spec fn skips(slope: Range, level: Ratio, left: Fraction, right: Fraction) -> Bool {
  is_at_most(slope.line(right), level) or is_at_most(level, slope.line(left))
}

// Between the two points, neither slope leaves the axis or meets the cut.
spec fn Conclusion.is_smooth(self, left: Fraction, right: Fraction) -> Bool {
  cut = value_of(@support)
  @shape.peaks()
    and (if @shape.rise is some(rise) {
      skips(rise, whole(0), left, right) and skips(rise, cut, left, right)
    })
    and (if @shape.fall is some(fall) {
      skips(fall, whole(1), left, right) and skips(fall, complement(cut), left, right)
    })
}

spec fn are_smooth(conclusions: [Conclusion], left: Fraction, right: Fraction) -> Bool {
  opaque

  at_most(left, right) and every conclusion in conclusions { conclusion.is_smooth(left, right) }
}

// The points include all those at which the conclusion bends.
spec fn Conclusion.bends_at(self, points: [Fraction]) -> Bool {
  cut = value_of(@support)
  (if @shape.rise is some(rise) { points.has(rise.low) and rise.is_marked(cut, points) })
    and (if @shape.fall is some(fall) {
      points.has(fall.high) and fall.is_marked(complement(cut), points)
    })
}

// The line that a smooth conclusion follows between the two points.
spec fn Conclusion.line(self, left: Fraction, right: Fraction) -> Line {
  cut = value_of(@support)
  if @shape.rise is some(rise) and is_at_most(rise.line(right), cut) {
    if rise.line(right).top <= 0 { level_line(whole(0)) } else { rising_line(rise) }
  } else if @shape.fall is some(fall) and is_at_most(complement(cut), fall.line(left)) {
    if is_at_most(whole(1), fall.line(left)) {
      level_line(whole(0))
    } else {
      rising_line(fall).flipped()
    }
  } else {
    level_line(cut)
  }
}

proof fn more_points_keep_bends(
  conclusion: Conclusion,
  some_points: [Fraction],
  points: [Fraction],
) {
  require conclusion.bends_at(some_points), every point in some_points { points.has(point) }
  claim conclusion.bends_at(points)
}

proof fn marked_level_is_skipped(
  slope: Range,
  level: Ratio,
  mark: Fraction,
  left: Fraction,
  right: Fraction,
) {
  require level.bottom > 0,
    is_equal(slope.line(mark), level),
    at_most(mark, left) or at_most(right, mark)
  claim skips(slope, level, left, right)

  if at_most(mark, left) { line.range_line_rises(slope, mark, left) }
}

proof fn smooth_between_bends(conclusions: [Conclusion], bends: [Fraction], at: Int) {
  require is_rising(bends), 1 <= at < bends.size
  require every conclusion in conclusions {
    conclusion.shape.peaks() and conclusion.bends_at(bends)
  }

  claim are_smooth(conclusions, bends[at - 1], bends[at])

  left = bends[at - 1]
  right = bends[at]
  prove every conclusion in conclusions { conclusion.is_smooth(left, right) } by {
    smooth_without_bends(conclusion, bends, left, right)
  }
}

proof fn smooth_without_bends(
  conclusion: Conclusion,
  bends: [Fraction],
  left: Fraction,
  right: Fraction,
) {
  require conclusion.shape.peaks(), conclusion.bends_at(bends)
  require every bend in bends { at_most(bend, left) or at_most(right, bend) }
  claim conclusion.is_smooth(left, right)

  cut = value_of(conclusion.support)
  if conclusion.shape.rise is some(rise) {
    marked_level_is_skipped(rise, whole(0), rise.low, left, right)
    if bends.first_where(bend => is_equal(rise.line(bend), cut)) is some(mark) {
      marked_level_is_skipped(rise, cut, mark, left, right)
    }
  }

  if conclusion.shape.fall is some(fall) {
    marked_level_is_skipped(fall, whole(1), fall.high, left, right)
  }
}

proof fn skipped_in_parts(
  slope: Range,
  level: Ratio,
  left: Fraction,
  right: Fraction,
  x: Fraction,
) {
  require level.bottom > 0, skips(slope, level, left, right), is_from_to(x, left, right)
  claim skips(slope, level, left, x) and skips(slope, level, x, right)

  line.range_line_rises(slope, left, x)
}

proof fn smooth_in_parts(conclusions: [Conclusion], left: Fraction, right: Fraction, x: Fraction) {
  require are_smooth(conclusions, left, right)
  require if at_most(left, right) { is_from_to(x, left, right) }
  claim are_smooth(conclusions, left, x) and are_smooth(conclusions, x, right)

  prove every each in conclusions { each.is_smooth(left, x) and each.is_smooth(x, right) } by {
    if each.shape.rise is some(rise) { skipped_in_parts(rise, whole(0), left, right, x) }
  }
}

// A conclusion's height, from its rising line, its falling line and its cut.
proof fn height_by_lines(up: Ratio, down: Ratio, cut: Ratio, height: Ratio) {
  require up.bottom > 0, down.bottom > 0, cut.bottom > 0, 0 <= cut.top <= cut.bottom

  spec risen = greatest(whole(0), least(up, whole(1)))
  spec standing = complement(greatest(whole(0), least(down, whole(1))))

  require height == least(least(risen, standing), cut)

  claim if up.top <= 0 or down.top >= down.bottom { height.top == 0 }
  claim if up.top >= 0 and is_at_most(up, cut) and down.top <= 0 { is_equal(height, up) }
  claim if down.top <= down.bottom and is_at_most(complement(down), cut) and is_at_most(cut, up) {
    is_equal(height, complement(down))
  }

  claim if is_at_most(cut, up) and is_at_most(cut, complement(down)) { is_equal(height, cut) }

  prove risen.bottom > 0 and 0 <= risen.top <= risen.bottom
  prove standing.bottom > 0 and 0 <= standing.top <= standing.bottom
  prove if is_at_most(cut, up) { is_at_most(cut, risen) }
  prove if is_at_most(cut, complement(down)) { is_at_most(cut, standing) }
}

proof fn complement_turns_order(a: Ratio, b: Ratio) {
  claim is_at_most(complement(a), b) == is_at_most(complement(b), a)
  claim is_at_most(a, complement(b)) == is_at_most(b, complement(a))
}

proof fn follows_its_line(conclusion: Conclusion, left: Fraction, right: Fraction, x: Fraction) {
  require conclusion.is_smooth(left, right), is_from_to(x, left, right)
  claim conclusion.line(left, right).scale > 0
  claim is_equal(conclusion.height(x), conclusion.line(left, right).at(x))

  cut = value_of(conclusion.support)
  up = conclusion.shape.rise?.line(x) else whole(1)
  down = conclusion.shape.fall?.line(x) else whole(0)
  unfold conclusion.height(x)
  height_by_lines(up, down, cut, conclusion.height(x))
  complement_turns_order(down, cut)
  complement_turns_order(cut, down)
  if conclusion.shape.rise is some(rise) { slope_around(rise, left, right, x) }
  if conclusion.shape.fall is some(fall) { slope_around(fall, left, right, x) }

  if conclusion.shape.rise is some(rise) and is_at_most(rise.line(right), cut) {
    if rise.line(right).top <= 0 {
      prove conclusion.height(x).top == 0
    } else {
      rising_ends_first(conclusion, right, x)
      prove up.top >= 0 and is_at_most(up, cut) and down.top <= 0
    }
  } else if conclusion.shape.fall is some(fall) and is_at_most(complement(cut), fall.line(left)) {
    prove is_at_most(cut, up) and is_at_most(complement(cut), down)
    if is_at_most(whole(1), fall.line(left)) {
      prove conclusion.height(x).top == 0
    } else {
      prove down.top <= down.bottom
    }
  } else {
    line.level_line_is_level(cut, x)
    prove is_equal(conclusion.height(x), cut)
  }
}

proof fn slope_around(slope: Range, left: Fraction, right: Fraction, x: Fraction) {
  require is_from_to(x, left, right)
  claim is_at_most(slope.line(left), slope.line(x)) and is_at_most(slope.line(x), slope.line(right))
  claim rising_line(slope).scale > 0 and rising_line(slope).at(x) == slope.line(x)
  claim rising_line(slope).flipped().at(x) == complement(slope.line(x))

  line.range_line_rises(slope, left, x)
}

// A word hasn't started to fall until it has risen to its cut.
proof fn rising_ends_first(conclusion: Conclusion, right: Fraction, x: Fraction) {
  require conclusion.shape.peaks(), at_most(x, right)
  require conclusion.shape.rise is some(rise)
    and is_at_most(rise.line(right), value_of(conclusion.support))
  claim if conclusion.shape.fall is some(fall) { fall.line(x).top <= 0 }

  if conclusion.shape.rise is some(rise) and conclusion.shape.fall is some(fall) {
    range.line_crosses_range(rise, right)
    range.line_crosses_range(fall, x)
    prove is_at_most(rise.line(right), whole(1))
    prove at_most(right, rise.high)
  }
}

// A conclusion that's highest at both ends is highest all the way.
proof fn leader_makes_straight(
  conclusions: [Conclusion],
  leader: Conclusion,
  left: Fraction,
  right: Fraction,
) {
  require are_smooth(conclusions, left, right), conclusions.has(leader)
  require leads(leader, conclusions, left), leads(leader, conclusions, right)
  claim is_straight(conclusions, left, right)

  follows_its_line(leader, left, right, left)
  prove every x: Fraction {
    if is_from_to(x, left, right) {
      is_equal(outline(conclusions, x), leader.line(left, right).at(x))
    }
  } by {
    prove every other in conclusions { is_at_most(other.height(x), leader.height(x)) } by {
      stays_behind(other, leader, left, right, x)
    }

    follows_its_line(leader, left, right, x)
    prove is_equal(outline(conclusions, x), leader.height(x))
  }
}

spec fn leads(leader: Conclusion, conclusions: [Conclusion], x: Fraction) -> Bool {
  is_equal(leader.height(x), outline(conclusions, x))
}

proof fn tie_shares_lead(
  leader: Conclusion,
  other: Conclusion,
  conclusions: [Conclusion],
  x: Fraction,
  a: Ratio,
  b: Ratio,
) {
  require leads(leader, conclusions, x), a.bottom > 0, b.bottom > 0
  require is_equal(a, leader.height(x)), is_equal(b, other.height(x)), is_equal(a, b)
  claim leads(other, conclusions, x)
}

proof fn stays_behind(
  other: Conclusion,
  leader: Conclusion,
  left: Fraction,
  right: Fraction,
  x: Fraction,
) {
  require other.is_smooth(left, right), leader.is_smooth(left, right), is_from_to(x, left, right)
  require is_at_most(other.height(left), leader.height(left)),
    is_at_most(other.height(right), leader.height(right))
  claim is_at_most(other.height(x), leader.height(x))

  lines_compare_alike(other, leader, left, right, left)
  lines_compare_alike(other, leader, left, right, right)
  lines_compare_alike(other, leader, left, right, x)
  line.lines_keep_order(other.line(left, right), leader.line(left, right), left, right, x)
}

proof fn lines_compare_alike(
  a: Conclusion,
  b: Conclusion,
  left: Fraction,
  right: Fraction,
  x: Fraction,
) {
  require a.is_smooth(left, right), b.is_smooth(left, right), is_from_to(x, left, right)
  claim is_at_most(a.height(x), b.height(x))
    == is_at_most(a.line(left, right).at(x), b.line(left, right).at(x))

  follows_its_line(a, left, right, x)
  follows_its_line(b, left, right, x)
  ratio.equals_compare(
    a.height(x),
    b.height(x),
    a.line(left, right).at(x),
    b.line(left, right).at(x),
  )
}
