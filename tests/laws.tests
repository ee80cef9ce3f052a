// The rules that users rely on, tried on random patterns without the model.

import cycles { Batch, Event, Fraction, Pattern, Positive, Span }
import random { Rng }
import ./recipes {
  Scale, build, random_recipe, random_second, random_speed, random_time, random_times,
}

// What a law is tried on. `middle` is a time in the span, and `rng` is for anything else it needs.
type Trial {
  pattern: Pattern<Int>,
  second: Pattern<Int>,
  span: Span,
  middle: Fraction,
  scale: Scale,
  rng: Rng,
}

// A test that calls this runs once for each scale.
fn random_trial(seed: Int) -> Trial {
  scale = each(Scale.all)
  var rng = random.new(seed)
  pattern = build(random_recipe(edit rng, scale))
  second = build(random_second(edit rng, scale))
  (start, middle, end) = random_times(edit rng, scale)
  span = Span(start.fraction(), end.fraction())
  Trial { pattern, second, span, middle: middle.fraction(), scale, rng }
}

// A stack of one plays the same events. It comes between two changes so that a query has to work
// through both.
fn boxed(pattern: Pattern<Int>) -> Pattern<Int> { cycles.stack([pattern]) }

// This leaves out the visible parts, which do depend on where a query ends.
fn begun(pattern: Pattern<Int>, span: Span) -> List<(Int, Span)> {
  pattern.beginnings(span).map(event => (event.value, event.whole))
}

test "adjoining spans have the same beginnings as their union" (seed: Int) {
  var trial = random_trial(seed)
  Trial { pattern, span, .. } = trial
  union = pattern.query(span)

  // The joins that could go wrong are where an event starts or ends.
  var joins: List<Fraction> = [span.start, span.end, span.start.add(span.duration().div("7"))]
  for event in trial.rng.sample(union, min(union.size, 4)) {
    joins.extend([event.part.start, event.part.end])
  }

  for join in joins {
    expect begun(pattern, Span(span.start, join)) + begun(pattern, Span(join, span.end))
      == begun(pattern, span)
  }
}

test "a narrower query shows the same events, cut to its span" (seed: Int) {
  Trial { pattern, span, middle, .. } = random_trial(seed)
  wide = pattern.query(span)
  (early, late) = (Span(span.start, middle), Span(middle, span.end))
  expect pattern.query(early) == cut_to(wide, early)

  // Events that are cut at the front come to start together, so their order may change.
  expect in_any_order(pattern.query(late)) == in_any_order(cut_to(wide, late))
}

fn cut_to(events: [Event<Int>], span: Span) -> List<Event<Int>> {
  events.filter_map(event => Event { ..event, part: try event.part.overlap(span) })
}

fn in_any_order<T: Owned + Copy + Shown>(events: [Event<T>]) -> List<Text> {
  events.map(event => "{event}").sorted()
}

test "reversing twice restores the events" (seed: Int) {
  Trial { pattern, span, .. } = random_trial(seed)
  expect pattern.reversed().reversed().query(span) == pattern.query(span)
  expect boxed(pattern.reversed()).reversed().query(span) == pattern.query(span)
}

test "speeding up and slowing down equally restores the events" (seed: Int) {
  var trial = random_trial(seed)
  Trial { pattern, span, .. } = trial
  for factor in [
    random_speed(edit trial.rng, trial.scale).fraction(),
    "100000000000000000000000000001/7",
  ] {
    expect pattern.fast(factor).slow(factor).query(span) == pattern.query(span)
    expect pattern.slow(factor).fast(factor).query(span) == pattern.query(span)
    expect boxed(pattern.fast(factor)).slow(factor).query(span) == pattern.query(span)
  }
}

test "a shift of any size moves every event by exactly that much" (seed: Int) {
  var trial = random_trial(seed)
  Trial { pattern, span, .. } = trial
  for shift in [
    random_time(edit trial.rng, trial.scale).fraction(),
    Fraction(Int.max_value(), 3),
    Fraction(1, Int.min_value()),
  ] {
    expect boxed(pattern.late(shift)).early(shift).query(span) == pattern.query(span)
    expect pattern.late(shift).query(moved(span, shift)) == pattern.query(span).map(event => Event {
      ..event,
      whole: moved(event.whole, shift),
      part: moved(event.part, shift),
    })
  }
}

fn moved(span: Span, shift: Fraction) -> Span { Span(span.start.add(shift), span.end.add(shift)) }

test "a mask and its opposite together give exactly the original events" (seed: Int) {
  Trial { pattern: main, second, span, .. } = random_trial(seed)
  original = main.query(span)
  both = main.mask(second).query(span) + main.opposite_mask(second).query(span)
  expect in_any_order(both) == in_any_order(original)
}

test "combining, masking and keeping never move, shorten or cut an event" (seed: Int) {
  Trial { pattern: main, second, span, .. } = random_trial(seed)
  original = main.query(span)
  combined = main.combine_or(second, (own, _) => own, fallback: 0).query(span)
  expect combined.all(event => original.has(event)) and original.all(event => combined.has(event))
  expect main.mask(second).query(span).all(event => original.has(event))
  expect main.keep(value => value == 1).query(span) == original.filter(event => event.value == 1)
}

// The values that could be taken for "no fallback", beside one that couldn't.
fn nested_optional(number: Int) -> Int?? {
  nothing: Int? = none
  match number.floor_mod(3) {
    0 => none
    1 => some(nothing)
    else => some(some(number))
  }
}

test "an event that meets nothing meets the fallback, whatever its value" (seed: Int) {
  Trial { pattern: main, second: numbers, span, .. } = random_trial(seed)
  second = numbers.map(nested_optional)

  // A value that's written out takes its type from the parameter, so each one is written out here.
  for (fallback, combined) in [
    (nested_optional(0), main.combine_or(second, (own, met) => (own, met), fallback: none)),
    (nested_optional(1), main.combine_or(second, (own, met) => (own, met), fallback: some(none))),
    (nested_optional(2), main.combine_or(second, (own, met) => (own, met), fallback: 2)),
  ] {
    meetings = main.combine(second, (own, met) => (own, met))
    others = main.opposite_mask(second).map(own => (own, fallback))
    expect in_any_order(combined.query(span))
      == in_any_order(meetings.query(span) + others.query(span))
  }
}

test "a player's loop moves on, and gets each beginning once and in order" (seed: Int) {
  var trial = random_trial(seed)
  Trial { pattern, span: whole_piece, .. } = trial

  var played = List<(Int, Span)>(), next: Span? = whole_piece
  while next is some(span) {
    // The room in a player's queue changes from one call to the next.
    limit = 1 + trial.rng.below(8)
    Batch { events, remainder } = pattern.batch(span, limit)
    expect events.size <= limit or events.all(event => event.whole.start == span.start)
    expect events == pattern.beginnings(Span(span.start, remainder?.start else span.end))
    if remainder is some(rest) {
      expect span.start.is_before(rest.start) and rest.end == span.end
    }

    played.extend(events.map(event => (event.value, event.whole)))
    next = remainder
  }

  expect played == begun(pattern, whole_piece)
}

// The burst has more events than a batch will hold at once, so it has to go back and take less.
test "a muted burst of notes changes no batch" (seed: Int) {
  var trial = random_trial(seed)
  Trial { pattern, span, .. } = trial
  length = Positive.of(span.duration()) else return
  rest = cycles.silence<Int>()
  burst = cycles.repeat(0).fast("1500").opposite_mask(cycles.repeat(0))
  layer = cycles.sequence(List.filled(trial.rng.below(9), rest) + [burst, rest])
    .slow(length)
    .late(span.start)
  limit = 1 + trial.rng.below(30)
  expect cycles.stack([pattern, layer]).batch(span, limit) == pattern.batch(span, limit)
}
