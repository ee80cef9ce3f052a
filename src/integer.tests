// Numbers on both sides of each end of an Int's range.
fn near_the_edges() -> List<big.Integer> {
  [Int.min_value(), -1, 1, 1 << 32, Int.max_value()].flat_map(
    n => [-1, 0, 1].map(step => big.Integer.from_int(n).add_int(step))
  )
}

test "arithmetic agrees with big integers where the form changes" {
  for a in near_the_edges() {
    for b in near_the_edges() {
      (x, y) = (Integer.from_big(a), Integer.from_big(b))
      expect x.add(y) == Integer.from_big(a.add(b))
      expect x.mul(y) == Integer.from_big(a.mul(b))
      expect x.neg() == Integer.from_big(a.neg())
      expect x.is_below(y) == (a.compare(b) < 0)
      if b.sign() > 0 {
        expect x.floor_div(y).to_big() == a.div_rem_floor(b)?.quotient
        LowestTerms { top, bottom, common } = lowest_terms(x, y)
        expect bottom.mul(common) == y
        expect top.mul(y) == x.mul(bottom)
        expect top.to_big().magnitude.gcd(bottom.to_big().magnitude).to_u64() == 1
      }
    }
  }
}
