// Stretches of time, and how they overlap.

import ./fraction { Fraction, is_less }
import ./timeline { Instant, Interval }

// A span includes its start but not its end, so adjoining spans have no time in common.
pub type Span { pub readonly start: Fraction, pub readonly end: Fraction }
  claim not is_less(@end, @start)

Span is Equal

pub fn Span.new(start: Fraction, end: Fraction) -> Span {
  require not end.is_before(start)
  claim result.start == start and result.end == end

  Span { start: copy start, end: copy end }
}

// The span between two times, whichever comes first.
pub fn Span.between(a: Fraction, b: Fraction) -> Span {
  claim result.value() == timeline.between(a.value(), b.value())

  if b.is_before(a) { Span { start: b, end: a } } else { Span { start: a, end: b } }
}

// The span of one cycle, from `number` to `number + 1`.
pub fn Span.cycle(number: Int) -> Span {
  start = Fraction(number)
  Span { start, end: start.add(Fraction(1)) }
}

pub fn Span.duration(self) -> Fraction { @end.sub(@start) }

pub fn Span.has(self, time: Fraction) -> Bool {
  claim result == @includes(time)

  not time.is_before(@start) and time.is_before(@end)
}

// The time that's in both spans, or none if there isn't any.
pub fn Span.overlap(self, other: Span) -> Span? {
  claim if result is some(both) {
    both.has_time() and both.is_inside(self) and both.is_inside(other)
  }

  claim every outer: Span {
    if result is some(both) and other.is_inside(outer) { both.is_inside(outer) }
  }

  claim every time: Fraction {
    (@includes(time) and other.includes(time)) == (result is some(both) and both.includes(time))
  }

  claim every instant: Instant {
    (@holds(instant) and other.holds(instant)) == (result is some(both) and both.holds(instant))
  }

  start = if @start.is_before(other.start) { other.start } else { @start }
  end = if other.end.is_before(@end) { other.end } else { @end }
  if start.is_before(end) { Span { start, end } } else { none }
}

// The part of a span that comes before `end`. It isn't a method, so that users can't call it.
pub fn cut_short(span: Span, end: Fraction) -> Span {
  require span.start.is_before(end)
  claim is_start_of(result, span)

  if end.is_before(span.end) { Span(span.start, end) } else { span }
}

pub Span is Shown {
  fn text(self) -> Text { "{@start}..{@end}" }
}

pub spec fn Span.value(self) -> Interval { Interval { start: @start.value(), end: @end.value() } }

pub spec fn Span.holds(self, instant: Instant) -> Bool { @value().holds(instant) }

pub spec fn Span.includes(self, time: Fraction) -> Bool {
  not is_less(time, @start) and is_less(time, @end)
}

pub spec fn Span.has_time(self) -> Bool { is_less(@start, @end) }

pub spec fn is_start_of(short: Span, long: Span) -> Bool {
  short.start.value() == long.start.value()
    and short.has_time() == long.has_time()
    and short.is_inside(long)
}

pub spec fn Span.is_inside(self, outer: Span) -> Bool {
  not is_less(@start, outer.start) and not is_less(outer.end, @end)
}
