// How far a batch may look, which is rule 13 of NOTES.md. Whatever it should stop short of is made
// so vast that a test which looked at it would never finish.

import cycles { Fraction, Pattern, Positive, Span }
import ./workloads { Wrapper, rare_note, vast, wrap }

test "a batch costs little in a vast span, whether its events are near or far apart" {
  tune = wrap(wrap(cycles.steps([1, 2]), each(Wrapper.all)), each(Wrapper.all))
  pattern = tune.slow(each(Fraction(1), Fraction(1000)))
  span = Span(vast.neg(), vast)
  batch = pattern.batch(span, 3)
  expect batch.events.size == 3 and batch.remainder?.end == span.end
}

// The second note starts at `distance`. From twice that, the notes are countless.
test "a batch doesn't pay for countless notes that come well after its remainder" {
  distance = each(Fraction(1, 1000), Fraction(1), Fraction(1025), vast)
  (one, countless) = (cycles.repeat(1), cycles.repeat(2).fast(vast.mul(vast)))
  pattern = cycles.sequence([one, one, countless]).slow(distance.mul("3"))

  batch = pattern.batch(Span("0", vast.mul(vast)), 1)
  expect batch.events.map(event => event.whole) == [Span("0", distance)]
  expect batch.remainder?.start == distance
}

test "a batch costs little in a vastly busy cycle" {
  pattern = wrap(wrap(cycles.steps([1, 2]).fast(vast), each(Wrapper.all)), each(Wrapper.all))
  span = Span(each(Fraction(0), Fraction(-5, 11)), vast)
  batch = pattern.batch(span, 3)
  expect batch.events.size == 3 and batch.remainder?.end == span.end
}

// This takes a step for each of its cycles, and finds nothing, so nothing can cut a look at it
// short.
fn endless_hush() -> Pattern<Int> { rare_note().reversed().fast(vast.mul(vast)) }

// The second note starts at `distance`, and lasts until twice that.
test "a batch that's filling up looks at most twice as far as the distance to its remainder" {
  distance = each(Fraction(1).div(vast), Fraction(1, 1000), Fraction(1), Fraction(1025), vast)
  (one, lead) =
    (cycles.repeat(1), each(Fraction(1), Fraction(1, 4), Fraction(1, 1000), Fraction(999, 1000)))

  // The first note is cut off by rests, so the remainder needn't be where the first step ends.
  first = if lead == Fraction(1) {
    one
  } else {
    cycles.weighted([(Positive(lead), one), (Fraction(1).sub(lead), cycles.silence<Int>())])
  }

  bar = cycles.weighted([
    (Positive("1"), first),
    (Positive("1"), one),
    (Positive("2"), endless_hush()),
  ])
  pattern = wrap(bar.slow(distance.mul("4")), each(Wrapper.stacked, :mapped, :masked, :combined))

  batch = pattern.batch(Span("0", vast.mul(vast)), 1)
  expect batch.events.map(event => event.whole) == [Span("0", distance.mul(lead))]
  expect batch.remainder?.start == distance
}

// The chord doesn't fit, and nothing comes before it.
test "any batch looks at most four times as far as the distance to its remainder" {
  distance = each(Fraction(1).div(vast), Fraction(1), vast)
  (lead, rest) = (Fraction(1, each(2, 3, 4, 5, 16, 1000)), cycles.silence<Int>())
  chord = cycles.stack(List.filled(10, cycles.repeat(1)))
  bar = cycles.weighted([
    (Positive(lead), rest),
    (Fraction(1).sub(lead), rest),
    ("3", chord),
    ("4", endless_hush()),
  ])
  batch = bar.slow(distance.mul("8")).batch(Span("0", vast.mul(vast)), 9)
  expect batch.events.is_empty() and batch.remainder?.start == distance
}

test "a batch doesn't look outside its span" {
  (countless, length) = (cycles.repeat(2).fast(vast), each(Fraction(1, 3), Fraction(5), vast))
  pattern = cycles.sequence([countless, cycles.repeat(1), countless]).slow(length.mul("3"))
  middle = Span(length, length.mul("2"))
  expect pattern.batch(middle, 5).events.map(event => event.whole) == [middle]
}
