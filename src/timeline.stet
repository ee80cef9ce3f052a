// The words that claims use for time, and the geometry that follows from them. Nothing here runs.

import ./rational { Rational, whole }

// The instant just after a time, or just before it. Reversing turns the one into the other.
pub spec data Instant { time: Rational, is_just_after: Bool }

pub spec fn just_after(time: Rational) -> Instant { Instant { time, is_just_after: true } }

pub spec fn Instant.is_past(self, time: Rational) -> Bool {
  if @is_just_after { not @time.is_below(time) } else { time.is_below(@time) }
}

// The number of the cycle that this instant is in.
pub spec fn Instant.cycle(self) -> Int {
  opaque

  if @is_just_after or @time != whole(@time.floor()) { @time.floor() } else { @time.floor() - 1 }
}

pub spec data Interval { start: Rational, end: Rational } where not end.is_below(start)

pub spec fn Interval.holds(self, instant: Instant) -> Bool {
  instant.is_past(@start) and not instant.is_past(@end)
}

pub spec fn Interval.touches(self, other: Interval) -> Bool {
  @start.is_below(other.end) and other.start.is_below(@end)
}

pub spec fn between(a: Rational, b: Rational) -> Interval {
  if b.is_below(a) { Interval { start: b, end: a } } else { Interval { start: a, end: b } }
}

pub spec fn whole_cycle(n: Int) -> Interval {
  opaque

  claim result.start == whole(n) and result.end == whole(n + 1)

  proof rational.whole_numbers(n + 1, n)

  Interval { start: whole(n), end: whole(n + 1) }
}

// A way to lay cycles on a timeline. Position p falls at the time origin + p * length.
pub spec data Timing { origin: Rational, length: Rational } where length.top != 0

pub spec fn Timing.time_at(self, position: Rational) -> Rational {
  opaque

  @origin.plus(position.times(@length))
}

pub spec fn Timing.position_at(self, time: Rational) -> Rational {
  opaque

  time.minus(@origin).over(@length)
}

pub spec fn Timing.runs_forward(self) -> Bool { @length.top > 0 }

pub spec fn Timing.times(self, positions: Interval) -> Interval {
  opaque

  between(@time_at(positions.start), @time_at(positions.end))
}

pub spec fn Timing.positions(self, times: Interval) -> Interval {
  opaque

  between(@position_at(times.start), @position_at(times.end))
}

// Where an instant falls among the positions.
pub spec fn Timing.locate(self, instant: Instant) -> Instant {
  opaque

  Instant {
    time: @position_at(instant.time),
    is_just_after: instant.is_just_after == @runs_forward(),
  }
}

// Where the cycles of `inner` fall, if its times are this timing's positions.
pub spec fn Timing.nest(self, inner: Timing) -> Timing {
  opaque

  proof rational.signs_multiply(@length, inner.length)

  Timing { origin: @time_at(inner.origin), length: @length.times(inner.length) }
}

pub spec fn unchanged() -> Timing { Timing { origin: whole(0), length: whole(1) } }

// Swaps the two ends of a cycle.
pub spec fn mirror(cycle: Int) -> Timing {
  Timing { origin: whole(2 * cycle + 1), length: whole(-1) }
}

pub proof fn is_past_whole(instant: Instant, n: Int) {
  claim instant.is_past(whole(n)) == (instant.cycle() >= n)
}

pub proof fn is_in_one_cycle(instant: Instant, n: Int) {
  about whole_cycle(n), instant.cycle()
  claim whole_cycle(n).holds(instant) == (instant.cycle() == n)
}

pub proof fn Timing.round_trips(self, x: Rational) {
  claim @time_at(@position_at(x)) == x and @position_at(@time_at(x)) == x

  rational.minus_undoes_plus(x, @origin)
  rational.commutes(@origin, x.minus(@origin))
  rational.minus_undoes_plus(x.times(@length), @origin)
  rational.over_undoes_times(x, @length)
}

pub proof fn Timing.advances(self, position: Rational, step: Rational) {
  claim @time_at(position.plus(step)) == @time_at(position).plus(step.times(@length))

  rational.distributes(position, step, @length)
  rational.sum_regroups(@origin, position.times(@length), step.times(@length))
}

pub proof fn Timing.keeps_order(self, a: Rational, b: Rational) {
  claim @time_at(a).is_below(@time_at(b))
    == if @runs_forward() { a.is_below(b) } else { b.is_below(a) }

  rational.sum_keeps_order(a.times(@length), b.times(@length), @origin)
  rational.product_keeps_order(a, b, @length)
}

pub proof fn Timing.locates_past(self, instant: Instant, position: Rational) {
  claim @locate(instant).is_past(position)
    == (instant.is_past(@time_at(position)) == @runs_forward())

  @round_trips(instant.time)
  @keeps_order(@position_at(instant.time), position)
}

pub proof fn Timing.times_hold(self, positions: Interval, instant: Instant) {
  claim @times(positions).holds(instant) == positions.holds(@locate(instant))

  @locates_past(instant, positions.start)
  @locates_past(instant, positions.end)
}

pub proof fn Timing.intervals_round_trip(self, interval: Interval) {
  claim @times(@positions(interval)) == interval and @positions(@times(interval)) == interval

  @round_trips(interval.start)
}

// Locating undoes placing, whichever way the timing runs.
pub proof fn Timing.takes_back(
  self,
  own: Interval,
  position: Instant,
  times: Interval,
  instant: Instant,
) {
  spec (start, end) = (@origin.plus(own.start.times(@length)), @origin.plus(own.end.times(@length)))

  require (times.start, times.end) == if @runs_forward() { (start, end) } else { (end, start) }
  require instant.time == @origin.plus(position.time.times(@length))
  require instant.is_just_after == (position.is_just_after == @runs_forward())

  claim @positions(times) == own and @locate(instant) == position

  unfold @time_at(own.start)
  unfold @time_at(own.end)
  @round_trips(position.time)
}

pub proof fn Timing.positions_hold(self, times: Interval, instant: Instant) {
  claim @positions(times).holds(@locate(instant)) == times.holds(instant)

  @times_hold(@positions(times), instant)
}

pub proof fn Timing.keeps_touching(self, positions: Interval, times: Interval) {
  claim @times(positions).touches(times) == positions.touches(@positions(times))

  own = @positions(times)
  @intervals_round_trip(times)
  unfold @times(positions)
  unfold @times(own)
  @keeps_order(positions.start, positions.end)
  @keeps_order(positions.end, positions.start)
  @keeps_order(own.start, own.end)
  @keeps_order(own.end, own.start)
  @keeps_order(positions.start, own.end)
  @keeps_order(own.end, positions.start)
  @keeps_order(own.start, positions.end)
  @keeps_order(positions.end, own.start)
}

pub proof fn Timing.nests_time(self, inner: Timing, position: Rational) {
  claim @nest(inner).time_at(position) == @time_at(inner.time_at(position))

  stretched = position.times(inner.length)
  rational.distributes(inner.origin, stretched, @length)
  rational.product_regroups(position, inner.length, @length)
  rational.sum_regroups(@origin, inner.origin.times(@length), stretched.times(@length))
}

proof fn Timing.nests_position(self, inner: Timing, time: Rational) {
  claim @nest(inner).position_at(time) == inner.position_at(@position_at(time))

  position = inner.position_at(@position_at(time))
  @nests_time(inner, position)
  @nest(inner).round_trips(position)
}

pub proof fn Timing.nests_instant(self, inner: Timing, instant: Instant) {
  claim @nest(inner).locate(instant) == inner.locate(@locate(instant))

  unfold @nest(inner)
  @nests_position(inner, instant.time)
}

pub proof fn Timing.nests_interval(self, inner: Timing, times: Interval) {
  claim @nest(inner).positions(times) == inner.positions(@positions(times))

  @nests_position(inner, times.start)
}

pub proof fn unchanged_moves_nothing(interval: Interval, instant: Instant) {
  claim unchanged().positions(interval) == interval and unchanged().locate(instant) == instant

  unchanged_keeps(interval.start)
}

pub proof fn unchanged_keeps(time: Rational) {
  claim unchanged().time_at(time) == time and unchanged().position_at(time) == time

  rational.zero_and_one(time)
  unchanged().round_trips(time)
}

pub proof fn mirror_keeps_its_cycle(n: Int, instant: Instant) {
  claim (mirror(n).locate(instant).cycle() == n) == (instant.cycle() == n)

  mirror_of_whole(n, n)
  mirror_of_whole(n, n + 1)
  mirror(n).locates_past(instant, whole(n))
  mirror(n).locates_past(instant, whole(n + 1))
  is_in_one_cycle(instant, n)
}

pub proof fn mirror_undoes_itself(cycle: Int) {
  claim mirror(cycle).nest(mirror(cycle)) == unchanged()

  unfold mirror(cycle).nest(mirror(cycle))
}

proof fn mirror_of_whole(cycle: Int, n: Int) {
  claim mirror(cycle).time_at(whole(n)) == whole(2 * cycle + 1 - n)

  unfold mirror(cycle).time_at(whole(n))
}

pub proof fn unchanged_nests(timing: Timing) {
  claim unchanged().nest(timing) == timing and timing.nest(unchanged()) == timing

  rational.zero_and_one(timing.length)
  rational.zero_and_one(timing.origin)
}

pub proof fn Timing.nests_either_way(self, middle: Timing, inner: Timing) {
  claim @nest(middle.nest(inner)) == @nest(middle).nest(inner)

  @nests_time(middle, inner.origin)
  rational.product_regroups(@length, middle.length, inner.length)
}

pub spec fn delay(shift: Rational) -> Timing { Timing { origin: shift, length: whole(1) } }

pub proof fn delay_adds(shift: Rational, time: Rational) {
  claim shift.plus(time.times(whole(1))) == time.plus(shift)
  claim shift.negated().plus(time.plus(shift).times(whole(1))) == time

  rational.zero_and_one(time)
  rational.zero_and_one(time.plus(shift))
  rational.minus_undoes_plus(time, shift)
}

// Makes each cycle last for `factor` cycles.
pub spec fn stretch(factor: Rational) -> Timing {
  require factor.top != 0

  Timing { origin: whole(0), length: factor }
}

// Fits `factor` cycles into each one.
pub spec fn squeeze(factor: Rational) -> Timing {
  require factor.top != 0

  proof rational.over_undoes_times(whole(1), factor)
  proof rational.signs_multiply(whole(1).over(factor), factor)

  stretch(whole(1).over(factor))
}

pub proof fn squeeze_undoes_stretch(factor: Rational) {
  require factor.top != 0
  claim stretch(factor).nest(squeeze(factor)) == unchanged()
  claim squeeze(factor).nest(stretch(factor)) == unchanged()

  rational.over_undoes_times(whole(1), factor)
  rational.zero_and_one(factor)
  rational.zero_and_one(whole(1).over(factor))
  rational.zero_and_one(whole(0))
}
