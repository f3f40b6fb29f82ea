// Schoolbook fractions for claims to use. They aren't reduced, and no program runs them.

pub spec data Ratio { top: Int, bottom: Int }

pub spec fn whole(number: Int) -> Ratio { Ratio { top: number, bottom: 1 } }

pub spec fn is_at_most(a: Ratio, b: Ratio) -> Bool { a.top * b.bottom <= b.top * a.bottom }

pub spec fn is_equal(a: Ratio, b: Ratio) -> Bool { is_at_most(a, b) and is_at_most(b, a) }

pub spec fn Ratio.plus(self, other: Ratio) -> Ratio {
  Ratio { top: @top * other.bottom + other.top * @bottom, bottom: @bottom * other.bottom }
}

pub spec fn Ratio.minus(self, other: Ratio) -> Ratio {
  Ratio { top: @top * other.bottom - other.top * @bottom, bottom: @bottom * other.bottom }
}

pub spec fn Ratio.times(self, other: Ratio) -> Ratio {
  Ratio { top: @top * other.top, bottom: @bottom * other.bottom }
}

// Divides by a positive number.
pub spec fn Ratio.over(self, other: Ratio) -> Ratio {
  Ratio { top: @top * other.bottom, bottom: @bottom * other.top }
}

pub spec fn Ratio.abs(self) -> Ratio { Ratio { ..self, top: max(@top, -@top) } }

pub spec fn complement(a: Ratio) -> Ratio { Ratio { top: a.bottom - a.top, bottom: a.bottom } }

pub spec fn least(a: Ratio, b: Ratio) -> Ratio {
  if is_at_most(a, b) { a } else { b }
}

pub spec fn greatest(a: Ratio, b: Ratio) -> Ratio {
  if is_at_most(a, b) { b } else { a }
}

pub proof fn ratios_are_ordered(a: Ratio, b: Ratio, c: Ratio) {
  about is_at_most(a, b), is_at_most(b, c)
  claim if a.bottom > 0
      and b.bottom > 0
      and c.bottom > 0
      and is_at_most(a, b)
      and is_at_most(b, c) {
    is_at_most(a, c)
  }
}

pub proof fn equals_complement(a: Ratio, b: Ratio, opposite: Ratio) {
  require a.bottom > 0, b.bottom > 0, opposite.bottom > 0
  require is_equal(a, b), is_equal(opposite, complement(a))
  claim is_equal(opposite, complement(b))
}

pub proof fn equals_combine(a: Ratio, b: Ratio, c: Ratio, d: Ratio) {
  require a.bottom > 0, b.bottom > 0, c.bottom > 0, d.bottom > 0
  require is_equal(a, c), is_equal(b, d)
  claim is_equal(least(a, b), least(c, d)) and is_equal(greatest(a, b), greatest(c, d))
}

pub proof fn equals_add(a: Ratio, b: Ratio, c: Ratio, d: Ratio) {
  require is_equal(a, c), is_equal(b, d)
  claim is_equal(a.plus(b), c.plus(d)) and is_equal(a.minus(b), c.minus(d))
}

pub proof fn equals_multiply(a: Ratio, b: Ratio, c: Ratio, d: Ratio) {
  require is_equal(a, c), is_equal(b, d)
  claim is_equal(a.times(b), c.times(d))
}

pub proof fn equals_divide(a: Ratio, b: Ratio, c: Ratio, d: Ratio) {
  require is_equal(a, c), is_equal(b, d)
  claim is_equal(a.over(b), c.over(d))
}

pub proof fn equals_abs(a: Ratio, b: Ratio) {
  require a.bottom > 0, b.bottom > 0, is_equal(a, b)
  claim is_equal(a.abs(), b.abs())
}

pub proof fn equals_compare(a: Ratio, b: Ratio, c: Ratio, d: Ratio) {
  require a.bottom > 0, b.bottom > 0, c.bottom > 0, d.bottom > 0
  require is_equal(a, c), is_equal(b, d)
  claim is_at_most(a, b) == is_at_most(c, d)
}
