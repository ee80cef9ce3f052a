// Works out where a batch of beginnings stops.

part of cycles

// Cuts a window short where any part of the pattern first moves on to another cycle, slot or
// version. So nothing begins in what's left, except at its very start.
// allow(may-not-terminate): each call is for a smaller part of a pattern that the caller built.
fn Pattern.first_stretch(self, grid: Grid, window: Span) -> Span {
  claim is_start_of(result, window)

  if @voices == Integer(0) { return window }

  match @node {
    :repeated(_) => @first_step(grid, window)
    :stacked(layers) => {
      var stretch = window
      for layer in layers {
        invariant is_start_of(stretch, window)

        stretch = layer.first_stretch(grid, stretch)
      }

      stretch
    }
    :divided(slots) => {
      cycle = grid.cycle_at(window.start)
      at = slot_at(slots, grid, cycle, window.start)
      step = cut_short(window, slot_times(slots, at, grid, cycle).end)
      if slots[at].item.node is :repeated(_) { return step }
      slots[at].item.first_stretch(grid.nest(slots[at].grid(cycle)), step)
    }
    :retimed(timing, inner) => inner.first_stretch(grid.nest(timing), window)
    :reversed(inner) =>
      inner.first_stretch(grid.mirrored(grid.cycle_at(window.start)), @first_step(grid, window))
    :varied(Variation { start, period, changed, usual }) => {
      rounds = grid.nest(Grid(Fraction(start), Fraction(period)))
      round = rounds.cycle_at(window.start)
      switch = round.add(Fraction(1, period))
      if rounds.is_past(window.start, switch) {
        usual.first_stretch(
          grid,
          cut_short(window, rounds.times(switch, round.add(Fraction(1))).end),
        )
      } else {
        changed.first_stretch(grid, cut_short(window, rounds.times(round, switch).end))
      }
    }
    :masked(mask) => mask.main.first_stretch(grid, window)
    :combined(combination) => combination.main.first_stretch(grid, window)
  }
}

// Where the first beginning that doesn't fit starts. Those at the very start of the span always
// fit, since leaving one out would make the remainder the whole span again.
fn remainder_start<T: Owned + Copy>(found: [Event<T>], span: Span, limit: Limit) -> Fraction? {
  claim if result is some(start) {
    is_less(span.start, start) and any event in found { identical(event.whole.start, start) }
  }

  for at in limit..found.size {
    start = found[at].whole.start
    if span.start.is_before(start) { return start }
  }

  none
}

// The events that start before `end`, with their visible parts stopped there.
fn events_before<T: Owned + Copy>(take events: List<Event<T>>, end: Fraction) -> List<Event<T>> {
  claim every kept in result {
    any event in old events { kept.is_cut_from(event, end) }
  }

  claim every sound: Sound<T> {
    times_listed(result, sound) == times_listed_before(old events, end, sound)
  }

  var kept = List<Event<T>>()
  for done, event in take events {
    invariant every short in kept {
      any long in old events { short.is_cut_from(long, end) }
    }

    invariant every sound: Sound<T> {
      times_listed(kept, sound) == times_listed_before((old events)[..done], end, sound)
    }

    proof one_more_listed((old events)[..done], event)
    if event.whole.start.is_before(end) {
      part = cut_short(event.part, end)
      proof one_more_listed(kept, Event { ..event, part })
      kept.push(Event { ..event, part })
    }
  }

  kept
}
