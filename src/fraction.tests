test "a fraction is kept in lowest terms, with its sign on top" {
  expect Fraction(6, -8) == Fraction(-3, 4)
  expect "{Fraction(6, -8)} {Fraction(-4, -2)} {Fraction(0, -5)}" == "-3/4 2 0"
}

test "a thousand thirds and sevenths add up without drift" {
  var total = Fraction(0)
  for _ in 0..1000 { total = total.add(Fraction(1, 3)).add(Fraction(1, 7)) }
  expect total == Fraction(10_000, 21)
}

test "floor rounds down on both sides of zero" {
  expect Fraction(7, 2).floor() == Fraction(3)
  expect Fraction(-7, 2).floor() == Fraction(-4)
  expect Fraction(-3).floor() == Fraction(-3)
}

test "numbers outgrow 64 bits, and come back" {
  largest = Fraction(Int.max_value())
  expect "{largest.add(Fraction(1))}" == "9223372036854775808"
  expect "{Fraction(Int.min_value(), -1)}" == "9223372036854775808"
  expect largest.mul(largest).div(largest) == largest
}

type Nonzero = Int where it != 0

test "equal values are ==, however they were reached" (a: Int, b: Nonzero, c: Nonzero, d: Nonzero) {
  x = Fraction(a, b)
  y = Fraction(c, d)
  expect x.add(y).sub(y) == x
  expect x.mul(y).div(y) == x
  expect x.sub(x) == Fraction(0)
  expect x.is_before(y) == y.sub(x).is_positive()
}
