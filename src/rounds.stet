// The rounds in which a variation switches between its two versions.

part of cycles

// Time is cut into rounds of `period` cycles, one of which starts at the cycle `start`. Each round
// has one cycle of `changed`, and then goes on with `usual`.
type Variation<T: Owned + Copy> {
  start: Int,
  period: Period,
  changed: Pattern<T>,
  usual: Pattern<T>,
}

// The cycles at which a round starts, switches to the usual version, and ends.
type Round { start: Fraction, switch: Fraction, end: Fraction }

// The grid that has a cycle for each round, in the variation's own time.
fn Variation.round_grid(self) -> Grid {
  claim result.value() == @rounds()

  Grid(Fraction(@start), Fraction(@period))
}

fn Variation.round(self, number: Fraction) -> Round {
  proved require number.is_whole()

  spec first = @start + number.top() * @period
  claim result.start.value() == whole(first)
  claim result.switch.value() == whole(first + 1) and result.end.value() == whole(first + @period)

  proof rational.whole_numbers(number.top(), @period)
  proof rational.whole_numbers(@start, number.top() * @period)
  proof rational.whole_numbers(first, 1)
  proof rational.whole_numbers(first, @period)
  period = Fraction(@period)
  start = Fraction(@start).add(number.mul(period))
  Round { switch: start.add(Fraction(1)), end: start.add(period), start }
}
