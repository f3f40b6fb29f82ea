// Straight lines, for claims to use.
import ./fraction { Fraction, at_most }
import ./range { Range }
import ./ratio { Ratio, complement, is_at_most, is_equal }

// Its height at x is (base + slope * x) / scale.
pub spec data Line { base: Int, slope: Int, scale: Int }

pub spec fn Line.at(self, x: Fraction) -> Ratio {
  Ratio { top: @base * x.bottom() + @slope * x.top(), bottom: @scale * x.bottom() }
}

pub spec fn level_line(height: Ratio) -> Line {
  Line { base: height.top, slope: 0, scale: height.bottom }
}

// The line that rises from 0 to 1 across the range.
pub spec fn rising_line(range: Range) -> Line {
  stretch = range.high.bottom() * range.low.bottom()
  Line {
    base: -range.low.top() * stretch,
    slope: range.low.bottom() * stretch,
    scale: range.low.bottom() * range.high.value().minus(range.low.value()).top,
  }
}

pub spec fn Line.flipped(self) -> Line {
  Line { base: @scale - @base, slope: -@slope, scale: @scale }
}

pub spec fn is_from_to(x: Fraction, left: Fraction, right: Fraction) -> Bool {
  at_most(left, x) and at_most(x, right)
}

pub proof fn level_line_is_level(height: Ratio, x: Fraction) {
  claim is_equal(level_line(height).at(x), height)
}

pub proof fn lines_follow_range(range: Range, x: Fraction) {
  claim rising_line(range).scale > 0 and rising_line(range).slope > 0
  claim rising_line(range).at(x) == range.line(x)
  claim rising_line(range).flipped().at(x) == complement(range.line(x))
}

pub proof fn range_line_rises(range: Range, x: Fraction, y: Fraction) {
  require at_most(x, y)
  claim is_at_most(range.line(x), range.line(y))

  lines_follow_range(range, x)
  lines_follow_range(range, y)
  line_rises(rising_line(range), x, y)
}

proof fn line_rises(line: Line, x: Fraction, y: Fraction) {
  require line.scale > 0, line.slope > 0, at_most(x, y)
  claim is_at_most(line.at(x), line.at(y))
}

// A line that's no higher than another at two points is no higher between them.
pub proof fn lines_keep_order(a: Line, b: Line, left: Fraction, right: Fraction, x: Fraction) {
  require is_from_to(x, left, right)
  require is_at_most(a.at(left), b.at(left)), is_at_most(a.at(right), b.at(right))
  claim is_at_most(a.at(x), b.at(x))

  lead = Line {
    base: b.base * a.scale - a.base * b.scale,
    slope: b.slope * a.scale - a.slope * b.scale,
    scale: 1,
  }

  lead_gives_order(a, b, lead, x)
  if lead.slope >= 0 { stays_above_zero(lead, left, x) } else { stays_above_zero(lead, right, x) }
}

proof fn lead_gives_order(a: Line, b: Line, lead: Line, x: Fraction) {
  require lead.base == b.base * a.scale - a.base * b.scale,
    lead.slope == b.slope * a.scale - a.slope * b.scale
  claim is_at_most(a.at(x), b.at(x)) == (lead.at(x).top >= 0)
}

proof fn stays_above_zero(line: Line, start: Fraction, x: Fraction) {
  require line.at(start).top >= 0, line.slope * x.value().minus(start.value()).top >= 0
  claim line.at(x).top >= 0

  prove line.at(x).top * start.bottom()
    == line.at(start).top * x.bottom() + line.slope * x.value().minus(start.value()).top
}
