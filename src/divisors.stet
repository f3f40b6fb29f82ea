// Greatest common divisors, which keep fractions in lowest terms.
//
// `big` has one too, but its result isn't proved, and `==` on fractions depends on it.
part proofs/divisors

import big { Integer, Nat }

// Euclid's definition, for numbers that aren't negative.
pub spec fn gcd(a: Int, b: Int) -> Int {
  decreases max(b, 0)
  claim if a >= 0 and b >= 0 { result >= 0 and (result == 0) == (a == 0 and b == 0) }

  if a < 0 or b <= 0 { a } else { gcd(b, a % b) }
}

pub spec fn unsigned(number: Int) -> Int { max(number, -number) }

pub fn greatest_common(a: Integer, b: Integer) -> Integer {
  claim result.value() == gcd(unsigned(a.value()), unsigned(b.value()))

  if a.magnitude.to_u64() is some(x) and b.magnitude.to_u64() is some(y) {
    return Nat.from_u64(greatest_common_word(x, y)).to_integer()
  }

  var dividend = a.abs(), divisor = b.abs()
  while dividend.magnitude.to_u64() is none or divisor.magnitude.to_u64() is none {
    invariant gcd(unsigned(dividend.value()), unsigned(divisor.value()))
      == gcd(unsigned(a.value()), unsigned(b.value()))

    if leading_steps(dividend.magnitude, divisor.magnitude) is some(steps) {
      proof steps_keep_gcd(steps, dividend.value(), divisor.value())
      (dividend, divisor) =
        (steps.first.applied(dividend, divisor), steps.second.applied(dividend, divisor))
    } else {
      division = dividend.magnitude.div_rem(divisor.magnitude) else return dividend.abs()
      (dividend, divisor) = (divisor, division.remainder.to_integer())
    }
  }

  greatest_common(dividend, divisor)
}

fn greatest_common_word(a: u64, b: u64) -> u64 {
  claim result == gcd(a, b)

  var dividend = a, divisor = b
  while divisor != 0 { (dividend, divisor) = (divisor, dividend % divisor) }

  dividend
}

// A remainder that Euclid's steps reach from a and b, as a sum of their multiples.
data Mix { of_a: Int, of_b: Int }

fn Mix.applied(self, a: Integer, b: Integer) -> Integer {
  claim result.value() == @of_a * a.value() + @of_b * b.value()

  a.mul_int(@of_a).add(b.mul_int(@of_b))
}

// Several of Euclid's steps in one.
type Steps { first: Mix, second: Mix }
  // They can be undone, so they keep the common divisors even if a quotient was misjudged.
  claim unsigned(@first.of_a * @second.of_b - @first.of_b * @second.of_a) == 1

const leading_bits = 61

// Lehmer's shortcut for long numbers: finds as many steps as their leading bits decide. Returns
// none if those don't decide any.
fn leading_steps(a: Nat, b: Nat) -> Steps? {
  if a.compare(b) < 0 { return none }
  dropped = max(a.bit_length() - leading_bits, 0)
  var x = Int(a.shr(dropped).to_u64() else panic("the leading bits fit in a word"))
  var y = Int(b.shr(dropped).to_u64() else panic("b is no longer than a"))
  var first = Mix { of_a: 1, of_b: 0 }, second = Mix { of_a: 0, of_b: 1 }
  while y + second.of_a > 0 and y + second.of_b > 0 {
    // The true quotient is between these two, whatever the dropped bits are.
    quotient = (x + first.of_a) / (y + second.of_a)
    if quotient != (x + first.of_b) / (y + second.of_b) { break }

    (x, y) = (y, x - quotient * y)
    (first, second) = (
      second,
      Mix { of_a: first.of_a - quotient * second.of_a, of_b: first.of_b - quotient * second.of_b },
    )
  }

  if first.of_b == 0 { none } else { Steps { first, second } }
}

pub proof fn gcd_divides_both(a: Int, b: Int) {
  require a >= 0, b >= 0, a > 0 or b > 0
  claim a % gcd(a, b) == 0 and b % gcd(a, b) == 0
  decreases b

  if b > 0 { gcd_divides_both(b, a % b) }
}

pub proof fn gcd_scales(a: Int, b: Int, factor: Int) {
  require a >= 0, b >= 0, factor > 0
  claim gcd(a * factor, b * factor) == gcd(a, b) * factor
  decreases b

  if b > 0 { gcd_scales(b, a % b, factor) }
}
