// Greatest common divisors. big's own isn't proved, and `==` on fractions relies on the answer.

import big

// Euclid's definition.
pub spec fn gcd(a: Int, b: Int) -> Int {
  opaque

  decreases magnitude(b)
  claim result >= 0 and (result == 0) == (a == 0 and b == 0)

  if b == 0 { magnitude(a) } else { gcd(b, magnitude(a) % magnitude(b)) }
}

spec fn magnitude(n: Int) -> Int {
  if n < 0 { -n } else { n }
}

pub fn of_small(a: Int, b: Int) -> Int {
  require a > Int.min_value(), b > Int.min_value()
  claim result == gcd(a, b)

  common = a.gcd(b)
  proof divides_both(a, b)
  proof if common > 0 { scales(a / common, b / common, common) }
  common
}

// Lehmer's method, which takes many of Euclid's steps at once.
pub fn of_large(a: big.Integer, b: big.Integer) -> big.Integer {
  claim result.value() == gcd(a.value(), b.value())

  var x = a.abs(), y = b.abs()
  proof ignores_signs(a.value(), b.value())
  loop {
    invariant x.value() >= 0 and y.value() >= 0
    invariant gcd(x.value(), y.value()) == gcd(a.value(), b.value())

    if x.to_int() is some(m) and y.to_int() is some(n) {
      return big.Integer.from_int(of_small(m, n))
    }

    if leap(x, y) is some((next_x, next_y)) {
      (x, y) = (next_x, next_y)
    } else {
      division = x.div_rem_floor(y) else return x
      proof survives_a_step(x.value(), y.value(), division.quotient.value())
      (x, y) = (y, division.remainder)
    }
  }
}

// Guesses some steps from the leading bits. Even a wrong guess keeps the common divisors.
fn leap(x: big.Integer, y: big.Integer) -> (big.Integer, big.Integer)? {
  claim never panics
  claim if result is some((next_x, next_y)) {
    next_x.value() >= 0
      and 0 <= next_y.value() < y.value()
      and gcd(next_x.value(), next_y.value()) == gcd(x.value(), y.value())
  }

  dropped = max(x.magnitude.bit_length() - 62, 0)
  var u = try x.shr(dropped).to_int(), v = try y.shr(dropped).to_int()
  if v < 1 << 32 or u < v { return none }

  spec first_u = u
  spec first_v = v

  // The steps so far turn x and y into a * x + b * y and c * x + d * y.
  var a = 1, b = 0, c = 0, d = 1
  while v >= 1 << 32 {
    invariant gcd(a * x.value() + b * y.value(), c * x.value() + d * y.value())
      == gcd(x.value(), y.value())

    // The signs alternate, and the factors stay smaller than the leading bits, so they fit an Int.
    invariant (a >= 0 >= b and d >= 0 >= c) or (b >= 0 >= a and c >= 0 >= d)
    invariant magnitude(d) * u + magnitude(b) * v == first_u
    invariant magnitude(c) * u + magnitude(a) * v == first_v
    invariant u >= v >= 0

    times = u / v
    proof survives_a_step(a * x.value() + b * y.value(), c * x.value() + d * y.value(), times)
    (u, v) = (v, u % v)
    (a, b, c, d) = (c, d, a - times * c, b - times * d)
  }

  (next_x, next_y) = (x.mul_int(a).add(y.mul_int(b)), x.mul_int(c).add(y.mul_int(d)))
  proof ignores_signs(next_x.value(), next_y.value())
  if next_y.magnitude.compare(y.magnitude) < 0 { (next_x.abs(), next_y.abs()) } else { none }
}

pub proof fn ignores_signs(a: Int, b: Int) { claim gcd(magnitude(a), magnitude(b)) == gcd(a, b) }

proof fn divides_both(a: Int, b: Int) {
  decreases magnitude(b)
  claim if gcd(a, b) > 0 { a % gcd(a, b) == 0 and b % gcd(a, b) == 0 }

  if b != 0 { divides_both(b, magnitude(a) % magnitude(b)) }
}

proof fn scales(a: Int, b: Int, factor: Int) {
  require factor > 0
  decreases magnitude(b)
  claim gcd(a * factor, b * factor) == gcd(a, b) * factor

  if b != 0 { scales(b, magnitude(a) % magnitude(b), factor) }
}

proof fn survives_a_step(a: Int, b: Int, times: Int) {
  claim gcd(b, a - times * b) == gcd(a, b)

  step_loses_no_divisor(a, b, times)
  step_loses_no_divisor(a - times * b, b, -times)
  is_symmetric(b, a - times * b)
}

proof fn step_loses_no_divisor(a: Int, b: Int, times: Int) {
  claim gcd(a - times * b, b) >= gcd(a, b)

  common = gcd(a, b)
  divides_both(a, b)
  if common > 0 {
    scales(a / common - times * (b / common), b / common, common)
  }
}

proof fn is_symmetric(a: Int, b: Int) { claim gcd(a, b) == gcd(b, a) }

// A number has only one pair of lowest terms.
pub proof fn lowest_terms_are_unique(a: Int, b: Int, c: Int, d: Int) {
  require b > 0, d > 0, gcd(a, b) == 1, gcd(c, d) == 1, a * d == c * b
  claim a == c and b == d

  scales(a, b, d)
  scales(c, d, b)
}

// Dividing by the greatest common divisor leaves lowest terms.
pub proof fn leaves_lowest_terms(a: Int, b: Int) {
  require b > 0

  spec common = gcd(a, b)
  claim a / common * common == a and b / common * common == b
  claim gcd(a / common, b / common) == 1

  divides_both(a, b)
  scales(a / common, b / common, common)
}

// A number that shares no factor with a product shares none with its parts.
proof fn part_shares_none(a: Int, b: Int, c: Int) {
  require gcd(a, b * c) == 1
  claim gcd(a, b) == 1

  common = gcd(a, b)
  divides_both(a, b)
  if common > 0 { scales(a / common, b / common * c, common) }
}

// And one that shares none with the parts shares none with their product.
proof fn product_shares_none(a: Int, b: Int, c: Int) {
  require gcd(a, b) == 1, gcd(a, c) == 1
  claim gcd(a, b * c) == 1

  (common, size) = (gcd(a, b * c), magnitude(c))
  ignores_signs(a, size)
  ignores_signs(a, b * size)
  divides_both(a, b * size)

  // It divides both a * c and b * c, and so it divides c.
  if common > 0 and size > 0 {
    scales(a, b, size)
    scales(a / common * size, b * size / common, common)
    scales(a / common, gcd(a / common * size, b * size / common), common)
  }
}

// The product of (a * first) / (b * second) and (c * second) / (d * first).
pub proof fn product_is_lowest(a: Int, b: Int, c: Int, d: Int, first: Int, second: Int) {
  require b > 0, d > 0, gcd(a, d) == 1, gcd(c, b) == 1
  require gcd(a * first, b * second) == 1, gcd(c * second, d * first) == 1
  claim gcd(a * c, b * d) == 1

  parts_share_none(a, first, b, second)
  parts_share_none(c, second, d, first)
  product_shares_none(a, b, d)
  product_shares_none(c, b, d)
  product_shares_none(b * d, a, c)
}

proof fn parts_share_none(a: Int, b: Int, c: Int, d: Int) {
  require gcd(a * b, c * d) == 1
  claim gcd(a, c) == 1

  part_shares_none(a * b, c, d)
  is_symmetric(a * b, c)
  part_shares_none(c, a, b)
}

// The sum of a / (b * shared) and c / (d * shared), where shared is left * canceled.
pub proof fn sum_is_lowest(a: Int, b: Int, c: Int, d: Int, top: Int, left: Int, canceled: Int) {
  require b > 0, d > 0, left > 0, gcd(b, d) == 1, gcd(top, left) == 1
  require gcd(a, b * (left * canceled)) == 1, gcd(c, d * (left * canceled)) == 1
  require top * canceled == a * d + c * b
  claim gcd(top, b * d * left) == 1

  sum_shares_none(a, b, c, d, left * canceled)
  sum_shares_none(c, d, a, b, left * canceled)
  parts_share_none(top, canceled, b, 1)
  parts_share_none(top, canceled, d, 1)

  // It shares no factor with b, d or left, and so none with their product.
  product_shares_none(top, b, d)
  product_shares_none(top, b * d, left)
}

proof fn sum_shares_none(a: Int, b: Int, c: Int, d: Int, shared: Int) {
  require gcd(a, b * shared) == 1, gcd(b, d) == 1
  claim gcd(a * d + c * b, b) == 1

  part_shares_none(a, b, shared)
  product_shares_none(b, a, d)
  survives_a_step(a * d + c * b, b, c)
}
