// What a query has to work through, which is rule 6 of NOTES.md. Whatever it should skip is made so
// vast that a test which didn't skip it would never finish.

import big
import cycles { Fraction, Pattern, Positive, Span }
import random
import sim

const vast: Fraction = "1000000000000000000000000000000"

type Wrapper =
  | stacked
  | sequenced
  | weighted
  | alternated
  | sped_up
  | slowed
  | shifted
  | reversed
  | usually
  | rarely
  | mapped
  | kept
  | masked
  | opposite_masked
  | combined

// None of these leaves a gap, or plays the pattern at more than three times its speed.
fn wrap(pattern: Pattern<Int>, wrapper: Wrapper) -> Pattern<Int> {
  match wrapper {
    :stacked => cycles.stack([cycles.silence<Int>(), pattern])
    :sequenced => cycles.sequence([pattern, pattern, pattern])
    :weighted => cycles.weighted([(Positive("1"), pattern), (Positive("2"), pattern)])
    :alternated => cycles.alternate([pattern, pattern])
    :sped_up => pattern.fast("3")
    :slowed => pattern.slow("3")
    :shifted => pattern.late(vast.div("7"))
    :reversed => pattern.reversed()
    :usually => pattern.every_nth(Int.max_value(), usual => usual.reversed())
    :rarely => pattern.every_nth(2, usual => usual.reversed(), including: 0)
    :mapped => pattern.map(value => value + 1)
    :kept => pattern.keep(value => value > 0)
    :masked => pattern.mask(pattern)
    :opposite_masked => pattern.opposite_mask(pattern.opposite_mask(pattern))
    :combined => pattern.combine(pattern, (a, b) => a + b)
  }
}

test "a query skips the time and the events on both sides of its span, even in the same slot" {
  dense = cycles.steps([1, 2]).fast(vast)
  pattern = wrap(wrap(dense, each(Wrapper.all)), each(Wrapper.all))
  start = each(Fraction(0), vast, vast.neg()).add("5/11")
  span = Span(start, start.add(Fraction(1).div(vast)))

  events = pattern.query(span)
  expect 1 <= events.size <= 2 * 3 * 3 + 1

  var reached = span.start
  for event in events {
    expect event.part.start == reached
    reached = event.part.end
  }

  expect reached == span.end
}

test "a part that holds no value is skipped, however many of its cycles the span covers" {
  hush = wrap(wrap(cycles.silence<Int>().fast(vast), each(Wrapper.all)), each(Wrapper.all))
  expect hush.query(Span(vast.neg(), vast)).is_empty()
  expect cycles.sequence([hush, cycles.repeat(1)]).query(Span.cycle(0)).map(event => event.whole)
    == [Span("1/2", "1")]
}

test "a part that has no value left is skipped, while the rest plays on" {
  dense = wrap(wrap(cycles.steps([1, 2]).fast(vast), each(Wrapper.all)), each(Wrapper.all))
  kept = cycles.stack([dense, cycles.repeat(-1)]).keep(value => value < 0)
  expect kept.query(Span.cycle(0)).map(event => event.value) == [-1]
}

test "a second pattern is only asked about one instant, however fast it runs and however long ago" {
  dense = wrap(wrap(cycles.steps([1, 2]).fast(vast), each(Wrapper.all)), each(Wrapper.all))
  second = dense.fast(vast)
  long = cycles.repeat(0).slow(vast).late(each(Fraction(0), Fraction(5, 11)))
  span = Span(vast.sub("1"), vast.add("1"))
  expect long.mask(second).query(span) == long.query(span)
  expect long.combine(second, (own, _) => own).query(span) == long.query(span)
  expect long.opposite_mask(second).query(span).is_empty()
}

test "a pattern that has only silence to meet is skipped" {
  dense = cycles.steps([1, 2]).fast(vast)
  hush = wrap(cycles.silence<Int>(), each(Wrapper.all))
  expect dense.mask(hush).query(Span.cycle(0)).is_empty()
  expect dense.combine(hush, (a, b) => a + b).query(Span.cycle(0)).is_empty()
}

test "a part of a main pattern is skipped if none of its meetings has a value left" {
  main = cycles.stack([cycles.steps([1, 2]).fast(vast), cycles.repeat(100)])
  twice = main
    .combine(cycles.steps([10, 20]), (a, b) => a + b)
    .mask(main)
    .combine_or(cycles.repeat(5), (a, b) => a + b, fallback: 0)
  expect twice.keep(value => value > 100).query(Span.cycle(0)).map(event => event.value) == [115]
}

const period = 1_000_000_000_000

fn rare_note() -> Pattern<Int> {
  cycles.silence<Int>().every_nth(period, _ => cycles.repeat(1))
}

test "a variation costs one step for each round, and not for each cycle" {
  expect rare_note().fast("100000000").query(Span.cycle(0)).is_empty()
  expect rare_note().query(Span("0", Fraction(100 * period))).size == 100
}

// The reversal takes a step for each of its cycles in the span, with or without events. So 0..1
// would take 100 million, but a span of a hundred cycles is cheap wherever it is.
test "a nearly silent pattern costs only the cycles that its span covers" {
  speed = 100_000_000
  pattern = rare_note().reversed().fast(Fraction(speed))
  origin = each(Fraction(0), vast, vast.neg())
  before_note = Span(origin, origin.add(Fraction(100, speed)))
  expect pattern.query(before_note).is_empty()

  note = Span(origin.add(Fraction(period - 1, speed)), origin.add(Fraction(period, speed)))
  around_note = Span(note.start.sub(Fraction(50, speed)), note.end.add(Fraction(50, speed)))
  expect pattern.query(around_note).map(event => event.whole) == [note]
}

// Long terms are reduced a few bits at a time, which allocates by the square of their length. All
// other arithmetic allocates in proportion to it. So this counts reductions, on any machine.
fn copies_made(of: Fraction, work: fn()) -> Int {
  (top, bottom) = of.terms()
  sim.bytes_allocated(work) * 8 / (top.magnitude.bit_length() + bottom.magnitude.bit_length())
}

fn long_fraction(base: Int) -> Positive {
  (top, bottom) = (big.Integer.from_int(base), big.Integer.from_int(103))
  Fraction.parse("{top.pow(5000).add_int(1)}/{bottom.pow(5000)}") else panic("it's a fraction")
}

test "arithmetic on a long fraction and a short one reduces no long terms" (seed: Int) {
  var rng = random.new(seed)
  (long, short) =
    (long_fraction(3 + rng.below(99)), Fraction(1 + rng.below(1 << 40), 1 + rng.below(1 << 40)))
  for (a, b) in [(long, short), (short, long)] {
    expect copies_made(long, () => { _ = a.add(b) }) < 100
    expect copies_made(long, () => { _ = a.sub(b) }) < 100
    expect copies_made(long, () => { _ = a.mul(b) }) < 100
    expect copies_made(long, () => { _ = a.div(b) }) < 100
  }
}

test "finding and meeting notes whose weights are long reduces no long terms" {
  long = long_fraction(77)
  notes = cycles.weighted(
    List.filled_by(4, i => (if i == 0 { long } else { Positive(Fraction(i)) }, cycles.repeat(i)))
  )
  pattern = wrap(
    notes,
    each(Wrapper.stacked, :sequenced, :sped_up, :slowed, :shifted, :reversed, :rarely, :mapped),
  )
  span = Span.cycle(each(-3, 0, 2))
  pulse = cycles.repeat(0).fast("7").mask(pattern)
  expect copies_made(long, () => { _ = pattern.query(span) }) < 1000 * pattern.query(span).size
  expect copies_made(long, () => { _ = pulse.query(span) }) < 1000 * 7
}

test "a batch costs little in a vast span, whether its events are near or far apart" {
  tune = wrap(wrap(cycles.steps([1, 2]), each(Wrapper.all)), each(Wrapper.all))
  pattern = tune.slow(each(Fraction(1), Fraction(1000)))
  span = Span(vast.neg(), vast)
  batch = pattern.batch(span, 3)
  expect batch.events.size == 3 and batch.remainder?.end == span.end
}

// The second note starts at `distance`. A cycle after twice that, the notes are countless.
test "a batch doesn't pay for countless notes that come well after its remainder" {
  distance = each(Fraction(1, 1000), Fraction(1), Fraction(1025), vast)
  (one, countless) = (cycles.repeat(1), cycles.repeat(2).fast(vast.mul(vast)))
  margin = distance.add("1")
  pattern = cycles.weighted([(Positive(distance), one), (margin, one), (margin, countless)])
    .slow(distance.add(margin).add(margin))

  batch = pattern.batch(Span("0", vast.mul(vast)), 1)
  expect batch.events.map(event => event.whole) == [Span("0", distance)]
  expect batch.remainder?.start == distance
}

test "a batch costs little in a vastly busy cycle" {
  pattern = wrap(wrap(cycles.steps([1, 2]).fast(vast), each(Wrapper.all)), each(Wrapper.all))
  span = Span(each(Fraction(0), Fraction(-5, 11)), vast)
  batch = pattern.batch(span, 3)
  expect batch.events.size == 3 and batch.remainder?.end == span.end
}

// This takes a step for each of its cycles, and finds nothing, so nothing can cut a look at it
// short.
fn endless_hush() -> Pattern<Int> { rare_note().reversed().fast(vast.mul(vast)) }

// The second note starts at `distance`, and lasts until twice that.
test "a batch that's filling up looks at most twice as far as the distance to its remainder" {
  distance = each(Fraction(1).div(vast), Fraction(1, 1000), Fraction(1), Fraction(1025), vast)
  (one, lead) =
    (cycles.repeat(1), each(Fraction(1), Fraction(1, 4), Fraction(1, 1000), Fraction(999, 1000)))

  // The first note is cut off by rests, so the remainder needn't be where the first step ends.
  first = if lead == Fraction(1) {
    one
  } else {
    cycles.weighted([(Positive(lead), one), (Fraction(1).sub(lead), cycles.silence<Int>())])
  }

  bar = cycles.weighted([
    (Positive("1"), first),
    (Positive("1"), one),
    (Positive("2"), endless_hush()),
  ])
  pattern = wrap(bar.slow(distance.mul("4")), each(Wrapper.stacked, :mapped, :masked, :combined))

  batch = pattern.batch(Span("0", vast.mul(vast)), 1)
  expect batch.events.map(event => event.whole) == [Span("0", distance.mul(lead))]
  expect batch.remainder?.start == distance
}

// The chord doesn't fit, and nothing comes before it.
test "any batch looks at most four times as far as the distance to its remainder" {
  distance = each(Fraction(1).div(vast), Fraction(1), vast)
  (lead, rest) = (Fraction(1, each(2, 3, 4, 5, 16, 1000)), cycles.silence<Int>())
  chord = cycles.stack(List.filled(10, cycles.repeat(1)))
  bar = cycles.weighted([
    (Positive(lead), rest),
    (Fraction(1).sub(lead), rest),
    ("3", chord),
    ("4", endless_hush()),
  ])
  batch = bar.slow(distance.mul("8")).batch(Span("0", vast.mul(vast)), 9)
  expect batch.events.is_empty() and batch.remainder?.start == distance
}

test "a batch doesn't look outside its span" {
  (countless, length) = (cycles.repeat(2).fast(vast), each(Fraction(1, 3), Fraction(5), vast))
  pattern = cycles.sequence([countless, cycles.repeat(1), countless]).slow(length.mul("3"))
  middle = Span(length, length.mul("2"))
  expect pattern.batch(middle, 5).events.map(event => event.whole) == [middle]
}
