// Laws about several calls. This file is only here for its proofs, and users can't import it.

import ./cycles {
  Event, Fraction, Limit, Pattern, Period, Positive, Sound, Span, times_listed, times_shown,
}
import ./src/rational { Rational, whole }
import ./src/timeline { Instant, squeeze, stretch }

pub proof fn no_beginning_is_doubled(pattern: Pattern<Int>, first: Span, second: Span) {
  require first.end == second.start
  claim every a in pattern.beginnings(first) {
    every b in pattern.beginnings(second) { a.whole != b.whole }
  }
}

// Each value and full extent is listed as often by the two queries as by the one.
pub proof fn adjoining_spans_have_the_beginnings_of_their_union(
  pattern: Pattern<Int>,
  first: Span,
  second: Span,
  union: Span,
) {
  require first.end == second.start, union.start == first.start, union.end == second.end
  claim if pattern.beginnings(first) returns early
      and pattern.beginnings(second) returns late
      and pattern.beginnings(union) returns both {
    every sound: Sound<Int> {
      times_listed(early, sound) + times_listed(late, sound) == times_listed(both, sound)
    }
  }

  first.end.equals_by_value(second.start)
  union.start.equals_by_value(first.start)
  union.end.equals_by_value(second.end)
}

// So by induction, a player's loop gets each of the span's beginnings exactly once.
pub proof fn a_batch_and_its_remainder_have_the_beginnings_of_the_span(
  pattern: Pattern<Int>,
  span: Span,
  limit: Limit,
  sound: Sound<Int>,
) {
  claim if pattern.batch(span, limit) returns batch and pattern.beginnings(span) returns all {
    match batch.remainder {
      some(rest) => if pattern.beginnings(rest) returns later {
        times_listed(batch.events, sound) + times_listed(later, sound) == times_listed(all, sound)
      }
      none => times_listed(batch.events, sound) == times_listed(all, sound)
    }
  }
}

pub proof fn two_spans_agree_where_they_overlap(
  pattern: Pattern<Int>,
  a: Span,
  b: Span,
  sound: Sound<Int>,
) {
  require a.holds(sound.instant), b.holds(sound.instant)
  claim if pattern.query(a) returns in_a and pattern.query(b) returns in_b {
    times_shown(in_a, sound) == times_shown(in_b, sound)
  }
}

pub proof fn a_mask_and_its_opposite_give_the_original(
  pattern: Pattern<Int>,
  second: Pattern<Int>,
  span: Span,
  sound: Sound<Int>,
) {
  claim if pattern.mask(second) returns masked
      and masked.query(span) returns kept
      and pattern.opposite_mask(second) returns opposite
      and opposite.query(span) returns others
      and pattern.query(span) returns original {
    times_shown(kept, sound) + times_shown(others, sound) == times_shown(original, sound)
  }
}

// An event that's kept at one instant is kept at every other, with its value and its full extent.
pub proof fn masking_cuts_no_event(
  pattern: Pattern<Int>,
  second: Pattern<Int>,
  sound: Sound<Int>,
  instant: Instant,
) {
  spec elsewhere = Sound { ..sound, instant }

  claim if pattern.mask(second) returns masked and masked.plays(sound) > 0 {
    masked.plays(elsewhere) == pattern.plays(elsewhere)
  }

  claim if pattern.opposite_mask(second) returns opposite and opposite.plays(sound) > 0 {
    opposite.plays(elsewhere) == pattern.plays(elsewhere)
  }
}

pub proof fn reversing_twice_restores(pattern: Pattern<Int>, span: Span) {
  claim identical(pattern.reversed().reversed(), pattern)
  claim pattern.reversed().reversed().query(span) == pattern.query(span)
}

// Whether two lists have the same events at each instant, in whatever order and pieces.
spec fn show_the_same(a: [Event<Int>], b: [Event<Int>]) -> Bool {
  every sound: Sound<Int> { times_shown(a, sound) == times_shown(b, sound) }
}

// A stack of one comes between the two reversals, so that a query has to work through both.
pub proof fn mirroring_twice_restores(pattern: Pattern<Int>, span: Span) {
  claim if cycles.stack([pattern.reversed()]) returns boxed
      and boxed.reversed().query(span) returns restored
      and pattern.query(span) returns original {
    show_the_same(restored, original)
  }

  if cycles.stack([pattern.reversed()]) returns boxed {
    prove every sound: Sound<Int> { boxed.reversed().plays(sound) == pattern.plays(sound) } by {
      cycles.mirroring_undoes_itself(sound)
    }
  }
}

// In cycle n, reversing moves each time t to 2n + 1 - t, so an event's two ends change places.
pub proof fn reversing_mirrors_each_cycle(
  pattern: Pattern<Int>,
  sound: Sound<Int>,
  image: Sound<Int>,
) {
  spec ends = whole(2 * sound.instant.cycle() + 1)

  require image.value == sound.value
  require image.whole.start == ends.minus(sound.whole.end)
    and image.whole.end == ends.minus(sound.whole.start)
  require image.instant == Instant {
    time: ends.minus(sound.instant.time),
    is_just_after: not sound.instant.is_just_after,
  }

  claim pattern.reversed().plays(image) == pattern.plays(sound)
  claim image.instant.cycle() == sound.instant.cycle()

  timeline.mirror(sound.instant.cycle())
    .takes_back(sound.whole, sound.instant, image.whole, image.instant)
  timeline.mirror_keeps_its_cycle(sound.instant.cycle(), image.instant)
}

pub proof fn equal_speed_changes_restore(pattern: Pattern<Int>, factor: Positive, span: Span) {
  claim if pattern.fast(factor) returns faster and faster.slow(factor) returns back {
    identical(back, pattern) and back.query(span) == pattern.query(span)
  }

  claim if pattern.slow(factor) returns slower and slower.fast(factor) returns back {
    identical(back, pattern) and back.query(span) == pattern.query(span)
  }

  (squeezed, stretched) = (squeeze(factor.value()), stretch(factor.value()))
  timeline.squeeze_undoes_stretch(factor.value())
  if pattern.fast(factor) returns faster and faster.slow(factor) returns back {
    cycles.opposite_timings_cancel(pattern, faster, back, squeezed, stretched)
  }

  if pattern.slow(factor) returns slower and slower.fast(factor) returns back {
    cycles.opposite_timings_cancel(pattern, slower, back, stretched, squeezed)
  }
}

// The law above would also hold if neither call did anything, so this says what they do.
pub proof fn speed_scales_each_time(
  pattern: Pattern<Int>,
  factor: Positive,
  sound: Sound<Int>,
  image: Sound<Int>,
) {
  require is_moved(image, sound, time => time.times(factor.value()))
  claim pattern.slow(factor).plays(image) == pattern.plays(sound)
  claim pattern.fast(factor).plays(sound) == pattern.plays(image)

  (squeezed, stretched) = (squeeze(factor.value()), stretch(factor.value()))
  cycles.retiming_moves_each_sound(pattern.slow(factor), pattern, stretched)
  cycles.retiming_moves_each_sound(pattern.fast(factor), pattern, squeezed)
  rational.zero_and_one(image.whole.start)
  rational.zero_and_one(image.whole.end)
  rational.zero_and_one(image.instant.time)
  stretched.takes_back(sound.whole, sound.instant, image.whole, image.instant)
  timeline.squeeze_undoes_stretch(factor.value())
  stretched.nests_instant(squeezed, image.instant)
  stretched.nests_interval(squeezed, image.whole)
  timeline.unchanged_moves_nothing(image.whole, image.instant)
}

pub proof fn a_shift_adds_to_each_time(
  pattern: Pattern<Int>,
  shift: Fraction,
  sound: Sound<Int>,
  image: Sound<Int>,
) {
  require is_moved(image, sound, time => time.plus(shift.value()))
  claim pattern.late(shift).plays(image) == pattern.plays(sound)
  claim pattern.early(shift).plays(sound) == pattern.plays(image)

  (later, sooner) = (timeline.delay(shift.value()), timeline.delay(shift.value().negated()))
  cycles.retiming_moves_each_sound(pattern.late(shift), pattern, later)
  cycles.retiming_moves_each_sound(pattern.early(shift), pattern, sooner)
  timeline.delay_adds(shift.value(), sound.whole.start)
  timeline.delay_adds(shift.value(), sound.whole.end)
  timeline.delay_adds(shift.value(), sound.instant.time)
  later.takes_back(sound.whole, sound.instant, image.whole, image.instant)
  sooner.takes_back(image.whole, image.instant, sound.whole, sound.instant)
}

spec fn is_moved(image: Sound<Int>, sound: Sound<Int>, move: fn(Rational) -> Rational) -> Bool {
  image.value == sound.value
    and (image.whole.start, image.whole.end) == (move(sound.whole.start), move(sound.whole.end))
    and image.instant == Instant { ..sound.instant, time: move(sound.instant.time) }
}

// Generic code is only proved where it's called. These cover calls that the laws above don't make.

pub fn vary(
  pattern: Pattern<Int>,
  period: Period,
  version: Pattern<Int>,
  including: Int,
) -> Pattern<Int> {
  pattern.every_nth(period, _ => version, including)
}

pub fn look_up(pattern: Pattern<Int>, table: Map<Int, Int>) -> Pattern<Int> {
  pattern.map(value => table.get(value) else value)
}

pub fn accent(pattern: Pattern<Int>, second: Pattern<Int>, fallback: Int) -> Pattern<Int> {
  pattern
    .combine(second, (a, b) => max(a, b))
    .combine_or(second, (a, b) => min(a, b), fallback)
    .keep(value => value > 0)
}
