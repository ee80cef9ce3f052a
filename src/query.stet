// Works out which of a pattern's events touch a span.

part of cycles

// A pattern that's worked out a cycle at a time cuts a longer event into pieces.
type Piece<T: Owned + Copy> { voice: Integer, event: Event<T> }

// The pieces that a query of `span` has found so far.
type Search<T: Owned + Copy> { span: Span, found: List<Piece<T>> = [] }
  claim every piece in @found { piece.event.is_visible_in(@span) }

// Adds the pieces that are visible through `window`, when the pattern's cycles lie on `grid`. The
// pattern's voices are numbered from `voice`.
// allow(may-not-terminate): each call is for a smaller part of a pattern that the caller built.
fn Search.collect(edit self, pattern: Pattern<T>, voice: Integer, grid: Grid, window: Span) {
  proved require window.is_inside(@span)
  claim @span == old @span

  // Otherwise a long or very fast silence would be searched cycle by cycle.
  if pattern.voices == Integer(0) { return }

  match pattern.node {
    :repeated(value) => for cycle in grid.cycles(window) {
      whole = grid.cycle_times(cycle)
      if whole.overlap(window) is some(part) {
        @found.push(Piece { voice: copy voice, event: Event { value, whole, part } })
      }
    }
    :stacked(layers) => {
      var layer_voice = copy voice
      for layer in layers {
        @collect(layer, layer_voice, grid, window)
        layer_voice = layer_voice.add(layer.voices)
      }
    }
    :divided(slots) => @collect_slots(slots, voice, grid, window)
    :retimed(timing, inner) => @collect(inner, voice, grid.nest(timing), window)
    :reversed(inner) => for cycle in grid.cycles(window) {
      if grid.cycle_times(cycle).overlap(window) is some(visible) {
        @collect(inner, voice, grid.mirrored(cycle), visible)
      }
    }
    :varied(variation) => @collect_rounds(variation, voice, grid, window)
  }
}

fn Search.collect_slots(edit self, slots: [Slot<T>], voice: Integer, grid: Grid, window: Span) {
  proved require window.is_inside(@span)
  claim @span == old @span

  positions = grid.positions(window)
  for cycle in grid.cycles(window) {
    for slot in slots_touching(slots, positions.start.sub(cycle), positions.end.sub(cycle)) {
      // In cycle n, the slot holds the item's own cycle n.
      start = cycle.add(slot.start)
      item_grid = grid.nest(Grid(start.sub(cycle.mul(slot.share)), slot.share))
      if item_grid.cycle_times(cycle).overlap(window) is some(visible) {
        @collect(slot.item, voice.add(slot.voices_before), item_grid, visible)
      }
    }
  }
}

// A binary search, so that a short query of a long sequence stays cheap.
fn slots_touching<T: Owned + Copy>(slots: [Slot<T>], from: Fraction, to: Fraction) -> [Slot<T>] {
  rest = slots[slots.partition_point(slot => not from.is_before(slot.end()))..]
  rest[..rest.partition_point(slot => slot.start.is_before(to))]
}

fn Search.collect_rounds(
  edit self,
  variation: Variation<T>,
  voice: Integer,
  grid: Grid,
  window: Span,
) {
  proved require window.is_inside(@span)
  claim @span == old @span

  Variation { start, period, changed, usual } = variation
  rounds = grid.nest(Grid(Fraction(start), Fraction(period)))
  for round in rounds.cycles(window) {
    switch = round.add(Fraction(1, period))
    if rounds.times(round, switch).overlap(window) is some(visible) {
      @collect(changed, voice, grid, visible)
    }

    if rounds.times(switch, round.add(Fraction(1))).overlap(window) is some(visible) {
      @collect(usual, voice.add(changed.voices), grid, visible)
    }
  }
}

// Puts the pieces in order of time, and joins each to the one that it carries on from.
fn Search.into_events(take self) -> List<Event<T>> {
  claim every event in result { event.is_visible_in(old @span) }

  spec span = @span
  var pieces = take @found
  pieces.sort_with((a, b) => a.event.part.start.is_before(b.event.part.start))

  var events = List<Event<T>>()

  // For each voice, the index of the last event to be cut off.
  var unfinished = Map<Integer, Size>()
  for Piece { voice, event } in take pieces {
    invariant every done in events { done.is_visible_in(span) }

    if unfinished.get(voice) is some(at) and event.continues(events[at]) {
      events[at].part = Span(events[at].part.start, event.part.end)
    } else {
      if event.part.end != event.whole.end { unfinished[voice] = events.size }
      events.push(event)
    }
  }

  events
}

fn Event.continues(self, earlier: Event<T>) -> Bool {
  @whole == earlier.whole and @part.start == earlier.part.end
}
