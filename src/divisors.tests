// The result is proved. These tests are for what the proof leaves out: that the search ends, and
// that no guard fails on the way.

fn number(limbs: [u64]) -> Integer { Nat.from_limbs(limbs).to_integer() }

test "agrees with the library on long numbers that share a factor" (
  a: List<u64>,
  b: List<u64>,
  factor: List<u64>,
) {
  x = number(a).mul(number(factor))
  y = number(b).mul(number(factor)).neg()
  expect greatest_common(x, y).magnitude == x.magnitude.gcd(y.magnitude)
}

test "neighboring Fibonacci numbers, which take the most steps, share no factor" {
  var low = Integer.from_int(0), high = Integer.from_int(1)
  for _ in 0..600 {
    (low, high) = (high, low.add(high))
    expect greatest_common(low, high).to_int() == 1
  }
}

test "agrees with the library next to powers of two" {
  one = Integer.from_int(1)
  near = [0, 61, 63, 64, 65, 122, 128, 192].flat_map(
    bits => [-1, 0, 1].map(offset => one.shl(bits).add_int(offset))
  )
  for x in near {
    for y in near {
      expect greatest_common(x, y).magnitude == x.magnitude.gcd(y.magnitude)
    }
  }
}
