// Rational numbers for claims to speak of. They have no limits, and nothing here ever runs.

import ./gcd as divisors { gcd }

pub spec data Rational { top: Int, bottom: Int } where bottom > 0 and gcd(top, bottom) == 1

// The number top / bottom.
pub spec fn ratio(top: Int, bottom: Int) -> Rational {
  opaque

  require bottom > 0
  claim result.top * bottom == top * result.bottom

  proof divisors.leaves_lowest_terms(top, bottom)

  Rational { top: top / gcd(top, bottom), bottom: bottom / gcd(top, bottom) }
}

pub spec fn whole(n: Int) -> Rational {
  opaque

  claim result.top == n and result.bottom == 1

  Rational { top: n, bottom: 1 }
}

pub spec fn Rational.plus(self, other: Rational) -> Rational {
  opaque

  ratio(@top * other.bottom + other.top * @bottom, @bottom * other.bottom)
}

pub spec fn Rational.times(self, other: Rational) -> Rational {
  opaque

  ratio(@top * other.top, @bottom * other.bottom)
}

pub spec fn Rational.negated(self) -> Rational { @times(whole(-1)) }

pub spec fn Rational.minus(self, other: Rational) -> Rational { @plus(other.negated()) }

// One over this number. Zero has none, so it's left as it is.
pub spec fn Rational.inverse(self) -> Rational {
  opaque

  if @top > 0 { ratio(@bottom, @top) } else if @top < 0 { ratio(-@bottom, -@top) } else { self }
}

pub spec fn Rational.over(self, divisor: Rational) -> Rational { @times(divisor.inverse()) }

pub spec fn Rational.is_below(self, other: Rational) -> Bool {
  opaque

  @top * other.bottom < other.top * @bottom
}

pub spec fn Rational.floor(self) -> Int {
  opaque

  claim result * @bottom <= @top < (result + 1) * @bottom

  if @top >= 0 { @top / @bottom } else { -((@bottom - 1 - @top) / @bottom) }
}

// Whether this number is top / bottom.
pub spec fn Rational.is_ratio(self, top: Int, bottom: Int) -> Bool {
  @top * bottom == top * @bottom
}

// The usual laws of arithmetic follow. Other modules prove things from these, and not from terms.

pub proof fn same_ratio(a: Rational, b: Rational, top: Int, bottom: Int) {
  require bottom != 0, a.is_ratio(top, bottom), b.is_ratio(top, bottom)
  claim a == b

  divisors.lowest_terms_are_unique(a.top, a.bottom, b.top, b.bottom)
}

proof fn sum_terms(a: Rational, b: Rational, top: Int, bottom: Int) {
  require bottom != 0, a.is_ratio(top, bottom)
  claim a.plus(b).is_ratio(top * b.bottom + b.top * bottom, bottom * b.bottom)
}

proof fn product_terms(a: Rational, b: Rational, top: Int, bottom: Int) {
  require bottom != 0, a.is_ratio(top, bottom)
  claim a.times(b).is_ratio(top * b.top, bottom * b.bottom)
}

pub proof fn sum_is(a: Rational, b: Rational, sum: Rational) {
  require sum.is_ratio(a.top * b.bottom + b.top * a.bottom, a.bottom * b.bottom)
  claim a.plus(b) == sum

  same_ratio(a.plus(b), sum, a.top * b.bottom + b.top * a.bottom, a.bottom * b.bottom)
}

pub proof fn product_is(a: Rational, b: Rational, product: Rational) {
  require product.is_ratio(a.top * b.top, a.bottom * b.bottom)
  claim a.times(b) == product

  same_ratio(a.times(b), product, a.top * b.top, a.bottom * b.bottom)
}

pub proof fn quotient_is(a: Rational, b: Rational, quotient: Rational) {
  require b.top != 0, quotient.is_ratio(a.top * b.bottom, a.bottom * b.top)
  claim a.over(b) == quotient

  product_terms(b.inverse(), a, b.bottom, b.top)
  same_ratio(a.over(b), quotient, a.top * b.bottom, a.bottom * b.top)
}

pub proof fn commutes(a: Rational, b: Rational) {
  claim a.plus(b) == b.plus(a) and a.times(b) == b.times(a)
}

pub proof fn sum_regroups(a: Rational, b: Rational, c: Rational) {
  claim a.plus(b).plus(c) == a.plus(b.plus(c))

  sum_terms(a, b, a.top, a.bottom)
  sum_terms(b.plus(c), a, b.top * c.bottom + c.top * b.bottom, b.bottom * c.bottom)
  same_ratio(
    a.plus(b).plus(c),
    a.plus(b.plus(c)),
    (a.top * b.bottom + b.top * a.bottom) * c.bottom + c.top * a.bottom * b.bottom,
    a.bottom * b.bottom * c.bottom,
  )
}

pub proof fn product_regroups(a: Rational, b: Rational, c: Rational) {
  claim a.times(b).times(c) == a.times(b.times(c))

  product_terms(a, b, a.top, a.bottom)
  product_terms(b.times(c), a, b.top * c.top, b.bottom * c.bottom)
  same_ratio(
    a.times(b).times(c),
    a.times(b.times(c)),
    a.top * b.top * c.top,
    a.bottom * b.bottom * c.bottom,
  )
}

pub proof fn distributes(a: Rational, b: Rational, c: Rational) {
  claim a.plus(b).times(c) == a.times(c).plus(b.times(c))

  (top, bottom) = ((a.top * b.bottom + b.top * a.bottom) * c.top, a.bottom * b.bottom * c.bottom)
  product_terms(a.plus(b), c, a.top * b.bottom + b.top * a.bottom, a.bottom * b.bottom)
  product_terms(b, c, b.top, b.bottom)
  sum_terms(a.times(c), b.times(c), a.top * c.top, a.bottom * c.bottom)
  same_ratio(a.plus(b).times(c), a.times(c).plus(b.times(c)), top, bottom)
}

pub proof fn zero_and_one(a: Rational) {
  claim a.plus(whole(0)) == a and whole(0).plus(a) == a
  claim a.times(whole(1)) == a and whole(1).times(a) == a
  claim whole(0).times(a) == whole(0)

  same_ratio(a.times(whole(1)), a, a.top, a.bottom)
  same_ratio(a.times(whole(0)), whole(0), 0, 1)
}

pub proof fn whole_numbers(m: Int, n: Int) {
  claim whole(m).plus(whole(n)) == whole(m + n) and whole(m).times(whole(n)) == whole(m * n)
  claim whole(m).is_below(whole(n)) == (m < n)

  same_ratio(whole(m).times(whole(n)), whole(m * n), m * n, 1)
}

pub proof fn minus_undoes_plus(a: Rational, b: Rational) {
  claim a.plus(b).minus(b) == a and a.minus(b).plus(b) == a

  distributes(whole(1), whole(-1), b)
  whole_numbers(1, -1)
  zero_and_one(a)
  zero_and_one(b)
  sum_regroups(a, b.negated(), b)
}

pub proof fn over_undoes_times(a: Rational, b: Rational) {
  require b.top != 0
  claim a.times(b).over(b) == a and a.over(b).times(b) == a

  same_ratio(b.inverse().times(b), whole(1), b.top * b.bottom, b.top * b.bottom)
  zero_and_one(a)
  commutes(b, b.inverse())
  product_regroups(a, b.inverse(), b)
}

pub proof fn order_is_total(a: Rational, b: Rational) {
  about a.is_below(b)
  claim not (a.is_below(b) and b.is_below(a))
  claim a.is_below(b) or b.is_below(a) or a == b

  if a.is_ratio(b.top, b.bottom) { same_ratio(a, b, b.top, b.bottom) }
}

pub proof fn order_chains(a: Rational, b: Rational, c: Rational) {
  about a.is_below(b), b.is_below(c)
  claim if a.is_below(c) { a.is_below(b) or b.is_below(c) }
  claim if a.is_below(b) and b.is_below(c) { a.is_below(c) }
}

proof fn order_by_terms(
  a: Rational,
  b: Rational,
  a_top: Int,
  a_bottom: Int,
  b_top: Int,
  b_bottom: Int,
) {
  require a_bottom > 0, b_bottom > 0, a.is_ratio(a_top, a_bottom), b.is_ratio(b_top, b_bottom)
  claim a.is_below(b) == (a_top * b_bottom < b_top * a_bottom)
}

pub proof fn sum_keeps_order(a: Rational, b: Rational, c: Rational) {
  claim a.plus(c).is_below(b.plus(c)) == a.is_below(b)

  sum_terms(a, c, a.top, a.bottom)
  order_by_terms(
    a.plus(c),
    b.plus(c),
    a.top * c.bottom + c.top * a.bottom,
    a.bottom * c.bottom,
    b.top * c.bottom + c.top * b.bottom,
    b.bottom * c.bottom,
  )
}

pub proof fn product_keeps_order(a: Rational, b: Rational, c: Rational) {
  require c.top != 0
  claim a.times(c).is_below(b.times(c)) == if c.top > 0 { a.is_below(b) } else { b.is_below(a) }

  order_by_terms(
    a.times(c),
    b.times(c),
    a.top * c.top,
    a.bottom * c.bottom,
    b.top * c.top,
    b.bottom * c.bottom,
  )
}

pub proof fn signs_multiply(a: Rational, b: Rational) {
  claim (a.times(b).top == 0) == (a.top == 0 or b.top == 0)
  claim if a.top != 0 and b.top != 0 { (a.times(b).top > 0) == ((a.top > 0) == (b.top > 0)) }
}

pub proof fn floor_is_greatest(a: Rational, n: Int) {
  claim a.is_below(whole(n)) == (a.floor() < n)
}

pub proof fn positives_add_up(a: Rational, b: Rational) {
  require a.top >= 0, b.top > 0
  claim a.plus(b).top > 0
}

pub proof fn adding_increases(a: Rational, b: Rational) {
  require b.top > 0
  claim a.is_below(a.plus(b))
}
