// Long fractions are only reduced where something long can cancel.

import big
import cycles { Fraction, Positive, Span }
import random
import sim
import ./workloads { Wrapper, wrap }

// Long terms are reduced a few bits at a time, which allocates by the square of their length. All
// other arithmetic allocates in proportion to it. So this counts reductions, on any machine.
fn copies_made(of: Fraction, work: fn()) -> Int {
  (top, bottom) = of.terms()
  sim.bytes_allocated(work) * 8 / (top.magnitude.bit_length() + bottom.magnitude.bit_length())
}

fn long_fraction(base: Int) -> Positive {
  (top, bottom) = (big.Integer.from_int(base), big.Integer.from_int(103))
  Fraction.parse("{top.pow(5000).add_int(1)}/{bottom.pow(5000)}") else panic("it's a fraction")
}

test "arithmetic on a long fraction and a short one reduces no long terms" (seed: Int) {
  var rng = random.new(seed)
  (long, short) =
    (long_fraction(3 + rng.below(99)), Fraction(1 + rng.below(1 << 40), 1 + rng.below(1 << 40)))
  for (a, b) in [(long, short), (short, long)] {
    expect copies_made(long, () => { _ = a.add(b) }) < 100
    expect copies_made(long, () => { _ = a.sub(b) }) < 100
    expect copies_made(long, () => { _ = a.mul(b) }) < 100
    expect copies_made(long, () => { _ = a.div(b) }) < 100
  }
}

test "finding and meeting notes whose weights are long reduces no long terms" {
  long = long_fraction(77)
  notes = cycles.weighted(
    List.filled_by(4, i => (if i == 0 { long } else { Positive(Fraction(i)) }, cycles.repeat(i)))
  )
  pattern = wrap(
    notes,
    each(Wrapper.stacked, :sequenced, :sped_up, :slowed, :shifted, :reversed, :rarely, :mapped),
  )
  span = Span.cycle(each(-3, 0, 2))
  pulse = cycles.repeat(0).fast("7").mask(pattern)
  expect copies_made(long, () => { _ = pattern.query(span) }) < 1000 * pattern.query(span).size
  expect copies_made(long, () => { _ = pulse.query(span) }) < 1000 * 7
}
