// What a query has to work through, which is rule 6 of NOTES.md. Whatever it should skip is made so
// vast that a test which didn't skip it would never finish.

import cycles { Fraction, Span }
import ./workloads { Wrapper, rare_note, rare_period, vast, wrap }

test "a query skips the time and the events on both sides of its span, even in the same slot" {
  dense = cycles.steps([1, 2]).fast(vast)
  pattern = wrap(wrap(dense, each(Wrapper.all)), each(Wrapper.all))
  start = each(Fraction(0), vast, vast.neg()).add("5/11")
  span = Span(start, start.add(Fraction(1).div(vast)))

  events = pattern.query(span)
  expect 1 <= events.size <= 2 * 3 * 3 + 1

  var reached = span.start
  for event in events {
    expect event.part.start == reached
    reached = event.part.end
  }

  expect reached == span.end
}

test "a part that holds no value is skipped, however many of its cycles the span covers" {
  hush = wrap(wrap(cycles.silence<Int>().fast(vast), each(Wrapper.all)), each(Wrapper.all))
  expect hush.query(Span(vast.neg(), vast)).is_empty()
  expect cycles.sequence([hush, cycles.repeat(1)]).query(Span.cycle(0)).map(event => event.whole)
    == [Span("1/2", "1")]
}

test "a part that has no value left is skipped, while the rest plays on" {
  dense = wrap(wrap(cycles.steps([1, 2]).fast(vast), each(Wrapper.all)), each(Wrapper.all))
  kept = cycles.stack([dense, cycles.repeat(-1)]).keep(value => value < 0)
  expect kept.query(Span.cycle(0)).map(event => event.value) == [-1]
}

test "a second pattern is only asked about one instant, however fast it runs and however long ago" {
  dense = wrap(wrap(cycles.steps([1, 2]).fast(vast), each(Wrapper.all)), each(Wrapper.all))
  second = dense.fast(vast)
  long = cycles.repeat(0).slow(vast).late(each(Fraction(0), Fraction(5, 11)))
  span = Span(vast.sub("1"), vast.add("1"))
  expect long.mask(second).query(span) == long.query(span)
  expect long.combine(second, (own, _) => own).query(span) == long.query(span)
  expect long.opposite_mask(second).query(span).is_empty()
}

test "a pattern that has only silence to meet is skipped" {
  dense = cycles.steps([1, 2]).fast(vast)
  hush = wrap(cycles.silence<Int>(), each(Wrapper.all))
  expect dense.mask(hush).query(Span.cycle(0)).is_empty()
  expect dense.combine(hush, (a, b) => a + b).query(Span.cycle(0)).is_empty()
}

test "a part of a main pattern is skipped if none of its meetings has a value left" {
  main = cycles.stack([cycles.steps([1, 2]).fast(vast), cycles.repeat(100)])
  twice = main
    .combine(cycles.steps([10, 20]), (a, b) => a + b)
    .mask(main)
    .combine_or(cycles.repeat(5), (a, b) => a + b, fallback: 0)
  expect twice.keep(value => value > 100).query(Span.cycle(0)).map(event => event.value) == [115]
}

test "a variation costs one step for each round, and not for each cycle" {
  expect rare_note().fast("100000000").query(Span.cycle(0)).is_empty()
  expect rare_note().query(Span("0", Fraction(100 * rare_period))).size == 100
}

// The reversal takes a step for each of its cycles in the span, with or without events. So 0..1
// would take 100 million, but a span of a hundred cycles is cheap wherever it is.
test "a nearly silent pattern costs only the cycles that its span covers" {
  speed = 100_000_000
  pattern = rare_note().reversed().fast(Fraction(speed))
  origin = each(Fraction(0), vast, vast.neg())
  before_note = Span(origin, origin.add(Fraction(100, speed)))
  expect pattern.query(before_note).is_empty()

  note =
    Span(origin.add(Fraction(rare_period - 1, speed)), origin.add(Fraction(rare_period, speed)))
  around_note = Span(note.start.sub(Fraction(50, speed)), note.end.add(Fraction(50, speed)))
  expect pattern.query(around_note).map(event => event.whole) == [note]
}
