// Exact numbers for the model. They share no code with the program's fractions and decimals.
import big { Integer }

pub type Number { top: Integer, bottom: Integer }

pub fn Number.new(top: Int, bottom: Int = 1) -> Number {
  reduced(Integer.from_int(top), Integer.from_int(bottom))
}

fn reduced(top: Integer, bottom: Integer) -> Number {
  common = top.magnitude.gcd(bottom.magnitude).to_integer().mul_int(bottom.sign())
  Number { top: quotient(top, common), bottom: quotient(bottom, common) }
}

fn quotient(a: Integer, b: Integer) -> Integer {
  a.div_rem_floor(b)?.quotient else panic("the model divides by zero")
}

fn tens(count: Int) -> Integer { Integer.from_int(10).pow(count) }

pub fn Number.plus(self, other: Number) -> Number {
  reduced(@top.mul(other.bottom).add(other.top.mul(@bottom)), @bottom.mul(other.bottom))
}

pub fn Number.minus(self, other: Number) -> Number {
  @plus(Number { ..other, top: other.top.neg() })
}

pub fn Number.times(self, other: Number) -> Number {
  reduced(@top.mul(other.top), @bottom.mul(other.bottom))
}

pub fn Number.over(self, other: Number) -> Number {
  reduced(@top.mul(other.bottom), @bottom.mul(other.top))
}

pub fn Number.floor(self) -> Number { reduced(quotient(@top, @bottom), Integer.from_int(1)) }

pub fn Number.abs(self) -> Number { Number { ..self, top: @top.abs() } }

pub fn Number.is_zero(self) -> Bool { @top.is_zero() }

pub fn Number.is_below(self, other: Number) -> Bool {
  @top.mul(other.bottom).compare(other.top.mul(@bottom)) < 0
}

pub fn lower(a: Number, b: Number) -> Number {
  if a.is_below(b) { a } else { b }
}

pub fn higher(a: Number, b: Number) -> Number {
  if a.is_below(b) { b } else { a }
}

pub fn middle(a: Number, b: Number) -> Number { a.plus(b).over(Number(2)) }

pub fn in_order(take numbers: List<Number>) -> List<Number> {
  numbers.sort_with((a, b) => a.is_below(b))
  numbers.dedup()
  numbers
}

pub Number is Shown {
  fn text(self) -> Text {
    if @bottom.to_int() == 1 { "{@top}" } else { "{@top}/{@bottom}" }
  }
}

pub fn Number.read(decimal: Str) -> Number {
  digits = Integer.parse_decimal(decimal.replace(".", "")) else panic("it's a plain decimal")
  reduced(digits, tens(decimal.cut('.').1?.size else 0))
}

// How many places the number needs. Its digits have to come to an end.
pub fn Number.places(self) -> Int {
  var count = 0
  while quotient(tens(count), @bottom).mul(@bottom) != tens(count) { count += 1 }
  count
}

// Writes the nearest decimal with that many places. A tie goes to the even digit.
pub fn Number.to_places(self, places: Int) -> Text {
  scaled = @top.abs().mul(tens(places))
  below = quotient(scaled, @bottom)
  versus_half = scaled.sub(below.mul(@bottom)).mul_int(2).compare(@bottom)
  goes_up = versus_half > 0 or (versus_half == 0 and below.magnitude.is_odd())
  units = below.add_int(Int(goes_up))
  var text = "{units}".pad_start(places + 1, '0')
  if places > 0 { text.insert(text.size - places, ".") }
  if @top.negative and not units.is_zero() { "-{text}" } else { text }
}

pub fn Number.decimal(self) -> Text { @to_places(@places()) }

expect "{Number(1, 6).plus(Number(1, 3))} {Number(1, 2).over(Number(-1, 4))}" == "1/2 -2"
expect Number(-1, 8).decimal() == "-0.125" and Number(-1, 8).to_places(2) == "-0.12"
