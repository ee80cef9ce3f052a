// Patterns for the tests of how much work a call does.

import cycles { Fraction, Pattern, Positive }

// A test that worked through this many of anything would never finish.
pub const vast: Fraction = "1000000000000000000000000000000"

pub type Wrapper =
  | stacked
  | sequenced
  | weighted
  | alternated
  | sped_up
  | slowed
  | shifted
  | reversed
  | usually
  | rarely
  | mapped
  | kept
  | masked
  | opposite_masked
  | combined

// None of these leaves a gap, or plays the pattern at more than three times its speed.
pub fn wrap(pattern: Pattern<Int>, wrapper: Wrapper) -> Pattern<Int> {
  match wrapper {
    :stacked => cycles.stack([cycles.silence<Int>(), pattern])
    :sequenced => cycles.sequence([pattern, pattern, pattern])
    :weighted => cycles.weighted([(Positive("1"), pattern), (Positive("2"), pattern)])
    :alternated => cycles.alternate([pattern, pattern])
    :sped_up => pattern.fast("3")
    :slowed => pattern.slow("3")
    :shifted => pattern.late(vast.div("7"))
    :reversed => pattern.reversed()
    :usually => pattern.every_nth(Int.max_value(), usual => usual.reversed())
    :rarely => pattern.every_nth(2, usual => usual.reversed(), including: 0)
    :mapped => pattern.map(value => value + 1)
    :kept => pattern.keep(value => value > 0)
    :masked => pattern.mask(pattern)
    :opposite_masked => pattern.opposite_mask(pattern.opposite_mask(pattern))
    :combined => pattern.combine(pattern, (a, b) => a + b)
  }
}

pub const rare_period = 1_000_000_000_000

pub fn rare_note() -> Pattern<Int> {
  cycles.silence<Int>().every_nth(rare_period, _ => cycles.repeat(1))
}
