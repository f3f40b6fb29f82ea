import ./exact { Number }
import ./helpers { degree_of, ratio, span }
import ./outline { Piece, Slope, centroid }

fn full(shape: Shape) -> Conclusion { Conclusion { shape, support: Degree.one() } }

const low = Shape { fall: span(0, 6) }
const middle = Shape { rise: span(0, 6), fall: span(6, 12) }
const high = Shape { rise: span(6, 12) }

test "a triangle balances at the mean of its corners" {
  expect balance_point(span(0, 12), [full(low)]) == ratio(2, 1)
  expect balance_point(span(0, 12), [full(middle)]) == ratio(6, 1)
  expect balance_point(span(0, 12), [full(high)]) == ratio(10, 1)
}

test "a word with one slope goes on to the end of the range" {
  // A triangle of area 3 at 10, and a rectangle of area 3 at 13.5.
  expect balance_point(span(0, 15), [full(high)]) == ratio(47, 4)
}

test "a word is cut off at its support" {
  // A rectangle of area 3/2 at 3/2, and a triangle of area 3/4 at 4.
  expect balance_point(span(0, 12), [Conclusion { shape: low, support: Degree.half() }])
    == ratio(7, 3)
}

test "an overlap counts once" {
  // Areas of 3 at 2 and 6 at 6, less their overlap of 3/2 at 3.
  expect balance_point(span(0, 12), [full(low), full(middle)]) == ratio(5, 1)
  expect balance_point(span(0, 12), [full(low), full(middle), full(low)]) == ratio(5, 1)
}

test "a third word can be highest between the two that are highest at the ends" {
  across = [
    full(Shape { fall: span(0, 12) }),
    full(Shape { rise: span(0, 12) }),
    Conclusion { shape: Shape {}, support: degree_of(2, 3) },
  ]
  expect "{outline_points(span(0, 12), across)}" == "[0, 4, 6, 8, 12]"
}

test "there's a setting exactly when some word has support" {
  expect balance_point(span(0, 12), []) is none
  expect balance_point(span(0, 12), [Conclusion { shape: low, support: Degree.zero() }]) is none
  faint = Conclusion { shape: middle, support: degree_of(1, Int.max_value()) }
  expect balance_point(span(0, 12), [faint]) == ratio(6, 1)
}

// Small numbers make corners, crossings and supports coincide often.
type Length = Int where 1 <= it <= 5
type Offset = Int where 0 <= it <= 4
type Slopes = rise_only | fall_only | both

data Sketch {
  slopes: Slopes,
  start: Offset,
  up: Length,
  top: Offset,
  down: Length,
  quarters: Offset,
}

fn Sketch.conclusion(self) -> Conclusion {
  rise = span(@start, @start + @up)
  fall = span(@start + @up + @top, @start + @up + @top + @down)
  shape = match @slopes {
    :rise_only => Shape { rise }
    :fall_only => Shape { fall }
    :both => Shape { rise, fall }
  }

  Conclusion { shape, support: degree_of(@quarters, 4) }
}

fn Sketch.height(self, x: F64) -> F64 {
  rising = if @slopes is :fall_only { 1.0 } else { (x - F64(@start)) / F64(@up) }
  falling = if @slopes is :rise_only {
    1.0
  } else {
    (F64(@start + @up + @top + @down) - x) / F64(@down)
  }

  max(0.0, min(F64(@quarters) / 4.0, min(rising, falling)))
}

test "matches adding up thin slices" (sketches: List<Sketch>) {
  var area = 0.0, moment = 0.0
  for slice in 0..7200 {
    x = (F64(slice) + 0.5) / 400.0
    var height = 0.0
    for sketch in sketches { height = max(height, sketch.height(x)) }
    area += height
    moment += height * x
  }

  setting = balance_point(span(0, 18), sketches.map(sketch => sketch.conclusion()))
  expect (setting is none) == (area == 0.0)
  if setting is some(exact) {
    found = exact.numerator.divide_to_float(exact.denominator) else panic("it's at most 18")
    expect (found - moment / area).abs() < 0.00002
  }
}

fn Sketch.piece(self) -> Piece {
  edge = @start + @up + @top
  rise = Slope { zero_at: Number(@start), one_at: Number(@start + @up) }
  fall = Slope { zero_at: Number(edge + @down), one_at: Number(edge) }
  slopes: List<Slope> = match @slopes {
    :rise_only => [rise]
    :fall_only => [fall]
    :both => [rise, fall]
  }

  Piece { slopes, strength: Number(@quarters, 4) }
}

type Sketches = List<Sketch> where it.size <= 8

test "is exactly the outline's moment over its area" (sketches: Sketches) {
  setting = balance_point(span(0, 18), sketches.map(sketch => sketch.conclusion()))
  expected = centroid(Number(0), Number(18), sketches.map(sketch => sketch.piece()))
  expect setting.map(found => "{found}") == expected.map(number => "{number}")
}
