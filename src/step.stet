// Works out what a pattern is playing just after some time, and when that ends.

part of cycles

// A cycle of a `repeat` or a reversal, a slot of a sequence, or one version's part of a round.
type Step<T: Owned + Copy> { end: Fraction, playing: Playing<T> }

// An item or a reversal comes with its cycle. Only a stretch needs its grid, which can be slow.
type Playing<T: Owned + Copy> =
  | value
  | item(read Slot<T>, Fraction)
  | backward(read Pattern<T>, Fraction)
  | version(read Pattern<T>)

// Returns none for a kind of pattern that has no steps of its own, such as a stack.
//
// Being inline keeps `first_step` out of the search's stack frame, so patterns can nest deeper.
inline fn Pattern.step_at(self, grid: Grid, time: Fraction) -> Step<T>? {
  from self

  match @node {
    :repeated(_) => Step { end: grid.cycle_times(grid.place_at(time).cycle()).end, playing: :value }
    :divided(slots) => {
      place = grid.place_at(time)
      cycle = place.cycle()
      at = slot_at(slots, place.within(cycle))
      slot = slots[at]
      end = slot_times(slots, at, grid, cycle).end
      Step { end, playing: if slot.plain_value() is none { :item(slot, cycle) } else { :value } }
    }
    :reversed(inner) => {
      cycle = grid.place_at(time).cycle()
      Step { end: grid.cycle_times(cycle).end, playing: :backward(inner, cycle) }
    }
    :varied(variation) => {
      cycle = grid.place_at(time).cycle()
      Round { start, switch, end } = variation.round(variation.round_grid().place_at(cycle).cycle())
      if cycle == start {
        Step { end: grid.later_time(start, switch), playing: :version(variation.changed) }
      } else {
        Step { end: grid.later_time(switch, end), playing: :version(variation.usual) }
      }
    }
    :stacked(_) | :retimed(..) | :masked(_) | :combined(_) => none
  }
}

// Cuts a window short at the end of the step that it starts in.
fn Pattern.first_step(self, grid: Grid, window: Span) -> Span {
  claim is_start_of(result, window)

  if @step_at(grid, window.start) is some(step) { cut_short(window, step.end) } else { window }
}

// Some time in which no part of a pattern moves on to another step. So nothing begins in it, except
// at its very start. `parts` says how many are playing there.
type Stretch { span: Span, parts: Int = 0 }

fn Pattern.first_stretch(self, span: Span) -> Stretch {
  claim is_start_of(result.span, span)

  var stretch = Stretch { span }
  stretch.fit(self, Grid.unit())
  stretch
}

// allow(may-not-terminate): each call is for a smaller part of a pattern that the caller built.
fn Stretch.fit<T: Owned + Copy>(edit self, pattern: Pattern<T>, grid: Grid) {
  claim is_start_of(@span, old @span)

  @parts += 1
  if pattern.holds_no_value() { return }

  match pattern.node {
    :stacked(layers) => for layer in layers { @fit(layer, grid) }
    :retimed(timing, inner) => @fit(inner, grid.nest(timing))
    :masked(mask) => @fit(mask.main, grid)
    :combined(combination) => @fit(combination.main, grid)
    :repeated(_) | :divided(_) | :reversed(_) | :varied(_) => {
      step = pattern.step_at(grid, @span.start) else panic("these kinds have steps")
      @span = cut_short(@span, step.end)
      match step.playing {
        :value => {}
        :item(slot, cycle) => @fit(slot.item, grid.nest(slot.grid(cycle)))
        :backward(inner, cycle) => @fit(inner, grid.mirrored(cycle))
        :version(version) => @fit(version, grid)
      }
    }
  }
}
