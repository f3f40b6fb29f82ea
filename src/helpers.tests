// The helpers and sample files that tests share.
import big { Integer }
import ./decimals
import ./degree { Degree }
import ./exact { Number }
import ./fraction { Fraction }
import ./mistake { Mistake }
import ./range { Range }

pub fn ratio(top: Int, bottom: Int) -> Fraction {
  Fraction(Integer.from_int(top), Integer.from_int(bottom))
}

pub fn degree_of(top: Int, bottom: Int) -> Degree {
  Degree.share(Fraction.whole(top), Fraction.whole(bottom - top))
}

pub fn span(low: Int, high: Int) -> Range {
  Range.of(Fraction.whole(low), Fraction.whole(high)) else panic("a test's range is backward")
}

pub fn as_fraction(number: Number) -> Fraction {
  decimals.parse(number.decimal()) else panic("the model writes plain decimals")
}

// The line and the message of the mistake that `attempt` fails with, or "accepted". A mistake with
// no line has 0.
pub fn refusal_of(attempt: fn() fails Mistake) -> Text {
  attempt() catch mistake { return "{mistake.line else 0}: {mistake.message}" }
  "accepted"
}

const paint_rules_bytes: [u8] = embed "../examples/paint.rules"
const paint_log_bytes: [u8] = embed "../examples/paint.csv"

pub fn paint_rules() -> Text { paint_rules_bytes.utf8() else panic("the example is text") }

pub fn paint_log() -> Text { paint_log_bytes.utf8() else panic("the example is text") }

// The rule has to be written on one line.
pub fn paint_rules_without(rule: Str) -> Text {
  paint_rules().lines().filter(line => not line.starts_with("rule {rule}:")).join("\n")
}

// No rule tests `spare`, and the first rule comes before those that it's chained to.
pub const chained_rules = """
  input heat from 0 to 100
    warm: rises from 40 to 60
    boiling: rises from 80 to 100
  input foam from 0 to 50
    low: falls from 10 to 30
    high: rises from 10 to 30
  input spare from 0 to 1
    on: rises from 0 to 1
  state risk
    high
  output stirring in rpm from -40 to 40
    slower: rises from -40 to -20, falls from -20 to 0
    faster: rises from 0 to 20, falls from 20 to 40
  output defoamer in L from 0 to 1
    a drop: rises from 0 to 0.002, falls from 0.002 to 0.004
  rule speed: if foam is low and risk is not high then stirring is faster
  rule spot: if heat is warm then risk is high
  rule boil: if heat is boiling then risk is high
  rule ease: if foam is high then stirring is slower
  rule dose: if stirring is slower then defoamer is a drop
  """
