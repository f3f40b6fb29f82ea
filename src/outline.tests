// The model's words, and the balance point of several of them.
import ./exact { Number, higher, in_order, lower, middle }

// A slope is the line through (zero_at, 0) and (one_at, 1), and a word has one or two.
pub data Slope { zero_at: Number, one_at: Number }

// A word that's cut off at the strength of a rule.
pub data Piece { slopes: List<Slope>, strength: Number }

fn Slope.at(self, x: Number) -> Number { x.minus(@zero_at).over(@one_at.minus(@zero_at)) }

pub fn Piece.height(self, x: Number) -> Number {
  var height = @strength
  for slope in @slopes { height = lower(height, slope.at(x)) }
  higher(height, Number(0))
}

fn top_at(pieces: [Piece], x: Number) -> Number {
  var height = Number(0)
  for piece in pieces { height = higher(height, piece.height(x)) }
  height
}

// The outline can only bend where two of the lines that it's made of cross, so this lists them all.
fn crossings(low: Number, high: Number, pieces: [Piece]) -> List<Number> {
  // Each line is its heights at the ends of the range.
  var lines: List<(Number, Number)> = [(Number(0), Number(0))]
  for piece in pieces {
    lines.push_unique((piece.strength, piece.strength))
    for slope in piece.slopes { lines.push_unique((slope.at(low), slope.at(high))) }
  }

  var points: List<Number> = [low, high]
  for a in lines {
    for b in lines {
      if not a.0.is_below(b.0) or not b.1.is_below(a.1) { continue }
      (lead, lag) = (b.0.minus(a.0), a.1.minus(b.1))
      points.push(low.plus(high.minus(low).times(lead).over(lead.plus(lag))))
    }
  }

  in_order(points)
}

// Divides the outline's moment by its area. Simpson's rule gives both exactly where it's straight.
pub fn centroid(low: Number, high: Number, pieces: [Piece]) -> Number? {
  points = crossings(low, high, pieces)
  var area = Number(0), moment = Number(0)
  for at in 1..points.size {
    (left, right) = (points[at - 1], points[at])
    for (x, sixths) in [(left, 1), (middle(left, right), 4), (right, 1)] {
      weight = top_at(pieces, x).times(right.minus(left)).times(Number(sixths, 6))
      area = area.plus(weight)
      moment = moment.plus(weight.times(x))
    }
  }

  if area.is_zero() { none } else { moment.over(area) }
}
