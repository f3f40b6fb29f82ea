// Short ways to write values in tests.
import big { Integer }
import ./degree { Degree }
import ./fraction { Fraction }
import ./range { Range }

pub fn ratio(top: Int, bottom: Int) -> Fraction {
  Fraction(Integer.from_int(top), Integer.from_int(bottom))
}

pub fn degree_of(top: Int, bottom: Int) -> Degree {
  Degree.share(Fraction.whole(top), Fraction.whole(bottom - top))
}

pub fn span(low: Int, high: Int) -> Range {
  Range.of(Fraction.whole(low), Fraction.whole(high)) else panic("a test's range is backward")
}

const paint_bytes: [u8] = embed "../examples/paint.rules"

pub fn paint_rules() -> Text { paint_bytes.utf8() else panic("the example is text") }

// No rule tests `spare`, and the first rule comes before those that it's chained to.
pub const chained_rules = """
  input heat from 0 to 100
    warm: rises from 40 to 60
    boiling: rises from 80 to 100
  input foam from 0 to 50
    low: falls from 10 to 30
    high: rises from 10 to 30
  input spare from 0 to 1
    on: rises from 0 to 1
  state risk
    high
  output stirring in rpm from -40 to 40
    slower: rises from -40 to -20, falls from -20 to 0
    faster: rises from 0 to 20, falls from 20 to 40
  output defoamer in L from 0 to 1
    a drop: rises from 0 to 0.002, falls from 0.002 to 0.004
  rule speed: if foam is low and risk is not high then stirring is faster
  rule spot: if heat is warm then risk is high
  rule boil: if heat is boiling then risk is high
  rule ease: if foam is high then stirring is slower
  rule dose: if stirring is slower then defoamer is a drop
  """
