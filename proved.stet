// Laws about several calls. This file is only here for its proofs, and users can't import it.

import ./cycles { Event, Pattern, Period, Sound, Span, times_listed, times_shown }
import ./src/rational { whole }
import ./src/timeline { Instant }

pub proof fn no_beginning_is_doubled(pattern: Pattern<Int>, first: Span, second: Span) {
  require first.end == second.start
  claim every a in pattern.beginnings(first) {
    every b in pattern.beginnings(second) { a.whole != b.whole }
  }
}

// Each value and full extent is listed as often by the two queries as by the one.
pub proof fn adjoining_spans_have_the_beginnings_of_their_union(
  pattern: Pattern<Int>,
  first: Span,
  second: Span,
  union: Span,
) {
  require first.end == second.start, union.start == first.start, union.end == second.end
  claim every sound: Sound<Int> {
    times_listed(pattern.beginnings(first), sound) + times_listed(pattern.beginnings(second), sound)
      == times_listed(pattern.beginnings(union), sound)
  }

  first.end.equals_by_value(second.start)
  union.start.equals_by_value(first.start)
  union.end.equals_by_value(second.end)
}

pub proof fn reversing_twice_restores(pattern: Pattern<Int>, span: Span) {
  claim identical(pattern.reversed().reversed(), pattern)
  claim pattern.reversed().reversed().query(span) == pattern.query(span)
}

// Whether two lists have the same events at each instant, in whatever order and pieces.
spec fn show_the_same(a: [Event<Int>], b: [Event<Int>]) -> Bool {
  every sound: Sound<Int> { times_shown(a, sound) == times_shown(b, sound) }
}

// A stack of one comes between the two reversals, so that a query has to work through both.
pub proof fn mirroring_twice_restores(pattern: Pattern<Int>, span: Span) {
  claim show_the_same(
    cycles.stack([pattern.reversed()]).reversed().query(span),
    pattern.query(span),
  )

  boxed = cycles.stack([pattern.reversed()])
  prove every sound: Sound<Int> { boxed.reversed().plays(sound) == pattern.plays(sound) } by {
    cycles.mirroring_undoes_itself(sound)
  }
}

// In cycle n, reversing moves each time t to 2n + 1 - t, so an event's two ends change places.
pub proof fn reversing_mirrors_each_cycle(
  pattern: Pattern<Int>,
  sound: Sound<Int>,
  image: Sound<Int>,
) {
  spec ends = whole(2 * sound.instant.cycle() + 1)

  require image.value == sound.value
  require image.whole.start == ends.minus(sound.whole.end)
    and image.whole.end == ends.minus(sound.whole.start)
  require image.instant == Instant {
    time: ends.minus(sound.instant.time),
    is_just_after: not sound.instant.is_just_after,
  }

  claim pattern.reversed().plays(image) == pattern.plays(sound)
  claim image.instant.cycle() == sound.instant.cycle()

  timeline.mirror(sound.instant.cycle())
    .takes_back(sound.whole, sound.instant, image.whole, image.instant)
  timeline.mirror_keeps_its_cycle(sound.instant.cycle(), image.instant)
}

// Generic code is only proved where it's called. These cover calls that the laws above don't make.

pub fn vary(
  pattern: Pattern<Int>,
  period: Period,
  version: Pattern<Int>,
  including: Int,
) -> Pattern<Int> {
  pattern.every_nth(period, _ => version, including)
}

pub fn look_up(pattern: Pattern<Int>, table: Map<Int, Int>) -> Pattern<Int> {
  pattern.map(value => table.get(value) else value)
}
