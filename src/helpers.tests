// Short ways to write values in tests.
import big { Integer }
import ./degree { Degree }
import ./fraction { Fraction }
import ./range { Range }

pub fn ratio(top: Int, bottom: Int) -> Fraction {
  Fraction(Integer.from_int(top), Integer.from_int(bottom))
}

pub fn degree_of(top: Int, bottom: Int) -> Degree {
  Degree.share(Fraction.whole(top), Fraction.whole(bottom - top))
}

pub fn span(low: Int, high: Int) -> Range {
  Range.of(Fraction.whole(low), Fraction.whole(high)) else panic("a test's range is backward")
}

const paint_bytes: [u8] = embed "../examples/paint.rules"

pub fn paint_rules() -> Text { paint_bytes.utf8() else panic("the example is text") }
