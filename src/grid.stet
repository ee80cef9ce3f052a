// Where a pattern's cycles fall on the caller's timeline.
//
// A query hands a grid down to each part of a pattern. An event is then placed just once, in the
// caller's time, however deeply it's nested.

import ./fraction { Fraction, Positive }
import ./span { Span }

// A position is a time that's counted in the grid's own cycles. Position p falls at the time
// origin + p * length, so a grid with a negative length runs backward.
pub type Grid { origin: Fraction, length: Fraction }
  claim @length.top() != 0

// The grid whose cycle 0 starts at `origin` and lasts for `length`.
pub fn Grid.new(origin: Fraction, length: Positive) -> Grid { Grid { origin, length } }

// The grid whose positions are the caller's times.
pub fn Grid.unit() -> Grid { Grid(Fraction(0), Fraction(1)) }

// Where the cycles of `inner` fall, if its times are this grid's positions.
pub fn Grid.nest(self, inner: Grid) -> Grid {
  Grid { origin: @time_at(inner.origin), length: @length.mul(inner.length) }
}

// The grid that has this cycle in the same place, but runs through it the other way.
pub fn Grid.mirrored(self, cycle: Fraction) -> Grid {
  Grid { origin: @time_at(cycle.add(cycle).add(Fraction(1))), length: @length.neg() }
}

// The time that passes between two positions.
pub fn Grid.times(self, from: Fraction, to: Fraction) -> Span {
  Span.between(@time_at(from), @time_at(to))
}

pub fn Grid.cycle_times(self, cycle: Fraction) -> Span { @times(cycle, cycle.add(Fraction(1))) }

// The positions that some times cover.
pub fn Grid.positions(self, times: Span) -> Span {
  Span.between(@position_at(times.start), @position_at(times.end))
}

// The number of each cycle that some times touch, from the lowest.
pub fn Grid.cycles(self, times: Span) -> Cycles {
  positions = @positions(times)
  Cycles { coming: positions.start.floor(), end: positions.end }
}

fn Grid.time_at(self, position: Fraction) -> Fraction { @origin.add(position.mul(@length)) }

fn Grid.position_at(self, time: Fraction) -> Fraction { time.sub(@origin).div(@length) }

pub type Cycles { coming: Fraction, end: Fraction }

pub Cycles is Iterator {
  fn next(edit self) -> Fraction? {
    if not @coming.is_before(@end) { return none }
    following = @coming.add(Fraction(1))
    replace(edit @coming, following)
  }
}
