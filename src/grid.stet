// Where a pattern's cycles fall on the caller's timeline.
//
// A query hands a grid down to each part of a pattern. An event is then placed just once, in the
// caller's time, however deeply it's nested.

import ./fraction { Fraction, Positive }
import ./span { Span }
import ./rational { Rational, whole }
import ./timeline { Instant, Timing, whole_cycle }

// A position is a time that's counted in the grid's own cycles. Position p falls at the time
// origin + p * length, so a grid with a negative length runs backward.
pub type Grid { origin: Fraction, length: Fraction }
  claim @length.top() != 0

pub spec fn Grid.value(self) -> Timing {
  Timing { origin: @origin.value(), length: @length.value() }
}

pub proof fn Grid.is_known_by_value(self, other: Grid) {
  require @value() == other.value()
  claim identical(self, other)

  @origin.equals_by_value(other.origin)
  @length.equals_by_value(other.length)
}

// The grid whose cycle 0 starts at `origin` and lasts for `length`.
pub fn Grid.new(origin: Fraction, length: Positive) -> Grid {
  claim result.value() == Timing { origin: origin.value(), length: length.value() }

  Grid { origin, length }
}

// The grid whose positions are the caller's times.
pub fn Grid.unit() -> Grid {
  claim result.value() == timeline.unchanged()

  Grid(Fraction(0), Fraction(1))
}

pub fn Grid.is_unit(self) -> Bool {
  claim result == (@value() == timeline.unchanged())

  proof @origin.equals_by_value(Fraction(0))
  proof @length.equals_by_value(Fraction(1))
  @origin == Fraction(0) and @length == Fraction(1)
}

// Where the cycles of `inner` fall, if its times are this grid's positions.
pub fn Grid.nest(self, inner: Grid) -> Grid {
  claim result.value() == @value().nest(inner.value())

  Grid { origin: @time_at(inner.origin), length: @length.mul(inner.length) }
}

// The grid that has this cycle in the same place, but runs through it the other way.
pub fn Grid.mirrored(self, cycle: Fraction) -> Grid {
  claim if cycle.is_whole() {
    result.value() == @value().nest(timeline.mirror(cycle.top()))
  }

  proof rational.whole_numbers(cycle.top(), cycle.top())
  proof rational.whole_numbers(2 * cycle.top(), 1)
  Grid { origin: @time_at(cycle.add(cycle).add(Fraction(1))), length: @length.neg() }
}

// The time that passes between two positions.
pub fn Grid.times(self, from: Fraction, to: Fraction) -> Span {
  claim result.value() == @value().times(timeline.between(from.value(), to.value()))

  Span.between(@time_at(from), @time_at(to))
}

// The times from `from` to `middle`, and from there to `to`.
pub fn Grid.adjoining_times(self, from: Fraction, middle: Fraction, to: Fraction) -> (Span, Span) {
  claim result.0.value() == @value().times(timeline.between(from.value(), middle.value()))
  claim result.1.value() == @value().times(timeline.between(middle.value(), to.value()))

  join = @time_at(middle)
  (Span.between(@time_at(from), join), Span.between(join, @time_at(to)))
}

// Whichever of two positions' times comes last. That's the lower one's if the grid runs backward.
pub fn Grid.later_time(self, low: Fraction, high: Fraction) -> Fraction {
  @time_at(if @length.is_positive() { high } else { low })
}

pub fn Grid.cycle_times(self, cycle: Fraction) -> Span {
  claim if cycle.is_whole() { result.value() == @value().times(whole_cycle(cycle.top())) }

  proof rational.whole_numbers(cycle.top(), 1)
  @times(cycle, cycle.add(Fraction(1)))
}

// The positions that some times cover.
pub fn Grid.positions(self, times: Span) -> Span {
  claim result.value() == @value().positions(times.value())

  Span.between(@position_at(times.start), @position_at(times.end))
}

// The number of each cycle that some times touch, from the lowest.
pub fn Grid.cycles(self, times: Span) -> Cycles {
  // None is missed.
  claim every instant: Instant {
    if times.holds(instant) { result.has(@value().locate(instant).cycle()) }
  } by {
    @value().positions_hold(times.value(), instant)
    timeline.is_past_whole(@value().locate(instant), @value().locate(instant).cycle())
    timeline.is_past_whole(@value().locate(instant), result.first())
    timeline.is_past_whole(result.last_instant(), @value().locate(instant).cycle())
    rational.floor_is_greatest(@value().positions(times.value()).start, result.first())
  }

  // None lies before the times or after them.
  claim every position: Rational {
    if result.has(position.floor()) {
      @value().times(whole_cycle(position.floor())).touches(times.value())
    }
  } by {
    @value().keeps_touching(whole_cycle(position.floor()), times.value())
    timeline.is_past_whole(result.last_instant(), position.floor())
    rational.floor_is_greatest(@value().positions(times.value()).start, position.floor() + 1)
  }

  positions = @positions(times)
  Cycles { coming: positions.start.floor(), end: positions.end }
}

// Where the grid has got to just after a time.
pub fn Grid.place_at(self, time: Fraction) -> Place {
  Place { position: @position_at(time), is_rising: @length.is_positive() }
}

fn Grid.time_at(self, position: Fraction) -> Fraction {
  claim result.value() == @value().time_at(position.value())

  @origin.add(position.mul(@length))
}

fn Grid.position_at(self, time: Fraction) -> Fraction {
  claim result.value() == @value().position_at(time.value())

  time.sub(@origin).div(@length)
}

// The instant just above a position, or just below it if the positions are falling.
pub data Place { position: Fraction, is_rising: Bool }

pub spec fn Place.value(self) -> Instant {
  Instant { time: @position.value(), is_just_after: @is_rising }
}

// Whether the place is above `position`.
pub fn Place.is_past(self, position: Fraction) -> Bool {
  claim result == @value().is_past(position.value())

  if @is_rising { not @position.is_before(position) } else { position.is_before(@position) }
}

// The number of the cycle that the place is in.
pub fn Place.cycle(self) -> Fraction {
  claim result.is_whole()

  cycle = @position.floor()
  proof rational.whole_numbers(1, -1)
  proof rational.whole_numbers(cycle.top(), -1)
  if @is_past(cycle) { cycle } else { cycle.sub(Fraction(1)) }
}

// The same place, counted from the start of a cycle.
pub fn Place.within(self, cycle: Fraction) -> Place {
  Place { position: @position.sub(cycle), is_rising: @is_rising }
}

pub type Cycles { coming: Fraction, end: Fraction }
  claim @coming.is_whole()

// The cycles that are still to come run from `first`. `after` is the one after the last.
pub spec fn Cycles.first(self) -> Int { @coming.top() }

pub spec fn Cycles.after(self) -> Int { @last_instant().cycle() + 1 }

spec fn Cycles.last_instant(self) -> Instant {
  Instant { time: @end.value(), is_just_after: false }
}

pub spec fn Cycles.has(self, cycle: Int) -> Bool { @first() <= cycle < @after() }

// Whether the cycles go on to the last one that some times touch on a grid.
pub spec fn Cycles.covers(self, grid: Grid, times: Span) -> Bool {
  every instant: Instant {
    if times.holds(instant) { grid.value().locate(instant).cycle() < @after() }
  }
}

pub Cycles is Iterator {
  fn next(edit self) -> Fraction? {
    claim (result is none) == ((old self).first() >= (old self).after())
    claim @after() == (old self).after()
    claim if result is some(cycle) {
      cycle.is_whole() and cycle.top() == (old self).first() and @first() == cycle.top() + 1
    } else {
      @first() == (old self).first()
    }

    proof timeline.is_past_whole(@last_instant(), @first())
    proof rational.whole_numbers(@first(), 1)
    if not @coming.is_before(@end) { return none }
    following = @coming.add(Fraction(1))
    replace(edit @coming, following)
  }
}
