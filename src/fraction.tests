test "a fraction is kept in lowest terms, with its sign on top" {
  expect Fraction(6, -8) == Fraction(-3, 4)
  expect "{Fraction(6, -8)} {Fraction(-4, -2)} {Fraction(0, -5)}" == "-3/4 2 0"
}

test "a thousand thirds and sevenths add up without drift" {
  var total = Fraction(0)
  for _ in 0..1000 { total = total.add(Fraction(1, 3)).add(Fraction(1, 7)) }
  expect total == Fraction(10_000, 21)
}

test "floor rounds down on both sides of zero" {
  expect Fraction(7, 2).floor() == Fraction(3)
  expect Fraction(-7, 2).floor() == Fraction(-4)
  expect Fraction(-3).floor() == Fraction(-3)
}

test "numbers outgrow 64 bits, and come back" {
  largest = Fraction(Int.max_value())
  expect "{largest.add(Fraction(1))}" == "9223372036854775808"
  expect "{Fraction(Int.min_value(), -1)}" == "9223372036854775808"
  expect largest.mul(largest).div(largest) == largest
}

type Nonzero = Int where it != 0

test "equal values are ==, however they were reached" (a: Int, b: Nonzero, c: Nonzero, d: Nonzero) {
  x = Fraction(a, b)
  y = Fraction(c, d)
  expect x.add(y).sub(y) == x
  expect x.mul(y).div(y) == x
  expect x.sub(x) == Fraction(0)
  expect x.is_before(y) == y.sub(x).is_positive()
}

test "short and long terms give the same answers as multiplying out and reducing" {
  edge = 1 << 31
  terms = [-edge, 1 - edge, -6, 1, edge - 2, edge - 1, edge, 6 * edge, Int.min_value()]
  fractions = terms.flat_map(top => terms.map(bottom => Fraction(top, bottom)))
  for x in fractions {
    for y in fractions {
      (a, b, c, d) = (x.numerator, x.denominator, y.numerator, y.denominator)
      expect x.add(y) == reduced(a.mul(d).add(c.mul(b)), b.mul(d))
      expect x.mul(y) == reduced(a.mul(c), b.mul(d))
      expect x.div(y) == reduced(a.mul(d), b.mul(c))
      expect x.is_before(y) == a.mul(d).is_below(c.mul(b))
    }
  }
}

test "whole numbers, ratios and decimals are read exactly" {
  expect Fraction.parse("3") == Fraction(3)
  expect Fraction.parse("-6/8") == Fraction(-3, 4)
  expect Fraction.parse("0.1") == Fraction(1, 10)
  expect Fraction.parse("-0.25") == Fraction(-1, 4)
  expect Fraction.parse("-.5") == Fraction(-1, 2)
}

test "other text isn't a fraction" {
  expect Fraction.parse(each("", ".", "-", ".-5", "1/0", "1/", "1/2/3", "1.5/2", "a half")) is none
}

test "what's printed reads back" (a: Int, b: Nonzero) {
  x = Fraction(a, b).mul(Fraction(a))
  expect Fraction.parse("{x}") == x
}

test "a literal is a fraction" {
  third: Fraction = "1/3"
  speed: Positive = "1.5"
  expect third.mul(speed).add("100000000000000000000") == "200000000000000000001/2"
}

test "a fraction converts to other numbers" {
  expect Fraction(-3, 4).to_float() == -0.75
  expect Fraction(6, 3).to_int() == 2 and Fraction(7, 3).to_int() is none
  expect Fraction(6, -8).terms() == (big.Integer.from_int(-3), big.Integer.from_int(4))
}
