fn plain(a: big.Integer, b: big.Integer) -> big.Integer {
  a.magnitude.gcd(b.magnitude).to_integer()
}

test "large numbers get the same answer as from big's own gcd" (
  a: List<u64>,
  b: List<u64>,
  shared: List<u64>,
) {
  common = big.Nat.from_limbs(shared).to_integer().add_int(1)
  x = big.Nat.from_limbs(a).to_integer().mul(common)
  y = big.Nat.from_limbs(b).to_integer().mul(common)
  expect of_large(x, y) == plain(x, y) and of_large(y.neg(), x) == plain(x, y)
}

// These make Euclid take the most steps, and so give a leap its largest multipliers.
test "neighboring Fibonacci numbers have no common divisor" {
  var a = big.Integer.from_int(1), b = big.Integer.from_int(1)
  for _ in 0..400 {
    (a, b) = (a.add(b), a)
    expect of_large(a, b).to_int() == 1 and of_large(a.mul(a), b.mul(a)) == a
  }
}
