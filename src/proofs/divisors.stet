// Lemmas for the claims in divisors.stet.
part of divisors

proof fn steps_keep_gcd(steps: Steps, a: Int, b: Int) {
  spec x = steps.first.of_a * a + steps.first.of_b * b
  spec y = steps.second.of_a * a + steps.second.of_b * b
  claim gcd(unsigned(x), unsigned(y)) == gcd(unsigned(a), unsigned(b))

  p = steps.first.of_a
  q = steps.first.of_b
  r = steps.second.of_a
  s = steps.second.of_b
  mixing_keeps_divisors(a, b, x, y, p, q, r, s)
  if p * s - q * r == 1 {
    mixing_keeps_divisors(x, y, a, b, s, -q, -r, p)
  } else {
    mixing_keeps_divisors(x, y, a, b, -s, q, r, -p)
  }
}

// What divides a and b divides the sums of their multiples.
proof fn mixing_keeps_divisors(a: Int, b: Int, x: Int, y: Int, p: Int, q: Int, r: Int, s: Int) {
  require x == p * a + q * b, y == r * a + s * b
  claim (x == 0 and y == 0) or gcd(unsigned(a), unsigned(b)) <= gcd(unsigned(x), unsigned(y))
  claim if a == 0 and b == 0 { x == 0 and y == 0 }

  if a != 0 or b != 0 {
    common = gcd(unsigned(a), unsigned(b))
    gcd_divides_both(unsigned(a), unsigned(b))
    m = if a < 0 { -(-a / common) } else { a / common }
    n = if b < 0 { -(-b / common) } else { b / common }
    divisor_is_at_most_gcd(x, y, p * m + q * n, r * m + s * n, common)
  }
}

proof fn divisor_is_at_most_gcd(x: Int, y: Int, m: Int, n: Int, divisor: Int) {
  require divisor > 0, x == m * divisor, y == n * divisor
  claim (x == 0 and y == 0) or divisor <= gcd(unsigned(x), unsigned(y))

  gcd_scales(unsigned(m), unsigned(n), divisor)
}
