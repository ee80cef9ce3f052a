// Works out which of a pattern's events touch a span.

part of cycles

// A pattern that's worked out a cycle at a time cuts a longer event into pieces.
type Piece<T: Owned + Copy> { voice: Integer, event: Event<T> }

// Adds the pieces that are visible through `window`, when the pattern's cycles lie on `grid`. The
// pattern's voices are numbered from `voice`.
fn collect<T: Owned + Copy>(
  pattern: Pattern<T>,
  voice: Integer,
  grid: Grid,
  window: Span,
  edit found: List<Piece<T>>,
) {
  // Otherwise a long or very fast silence would be searched cycle by cycle.
  if pattern.voices == Integer(0) { return }

  match pattern.node {
    :repeated(value) => for cycle in grid.cycles(window) {
      whole = grid.cycle_times(cycle)
      if whole.overlap(window) is some(part) {
        found.push(Piece { voice, event: Event { value, whole, part } })
      }
    }
    :stacked(layers) => {
      var layer_voice = voice
      for layer in layers {
        collect(layer, layer_voice, grid, window, edit found)
        layer_voice = layer_voice.add(layer.voices)
      }
    }
    :divided(slots) => collect_slots(slots, voice, grid, window, edit found)
    :retimed(timing, inner) => collect(inner, voice, grid.nest(timing), window, edit found)
    :reversed(inner) => for cycle in grid.cycles(window) {
      if grid.cycle_times(cycle).overlap(window) is some(visible) {
        collect(inner, voice, grid.mirrored(cycle), visible, edit found)
      }
    }
    :varied(variation) => collect_rounds(variation, voice, grid, window, edit found)
  }
}

fn collect_slots<T: Owned + Copy>(
  slots: [Slot<T>],
  voice: Integer,
  grid: Grid,
  window: Span,
  edit found: List<Piece<T>>,
) {
  positions = grid.positions(window)
  for cycle in grid.cycles(window) {
    for slot in slots_touching(slots, positions.start.sub(cycle), positions.end.sub(cycle)) {
      // In cycle n, the slot holds the item's own cycle n.
      start = cycle.add(slot.start)
      item_grid = grid.nest(Grid(start.sub(cycle.mul(slot.share)), slot.share))
      if item_grid.cycle_times(cycle).overlap(window) is some(visible) {
        collect(slot.item, voice.add(slot.voices_before), item_grid, visible, edit found)
      }
    }
  }
}

// A binary search, so that a short query of a long sequence stays cheap.
fn slots_touching<T: Owned + Copy>(slots: [Slot<T>], from: Fraction, to: Fraction) -> [Slot<T>] {
  rest = slots[slots.partition_point(slot => not from.is_before(slot.end()))..]
  rest[..rest.partition_point(slot => slot.start.is_before(to))]
}

fn collect_rounds<T: Owned + Copy>(
  variation: Variation<T>,
  voice: Integer,
  grid: Grid,
  window: Span,
  edit found: List<Piece<T>>,
) {
  Variation { start, period, changed, usual } = variation
  rounds = grid.nest(Grid(Fraction(start), Fraction(period)))
  for round in rounds.cycles(window) {
    switch = round.add(Fraction(1, period))
    if rounds.times(round, switch).overlap(window) is some(visible) {
      collect(changed, voice, grid, visible, edit found)
    }

    if rounds.times(switch, round.add(Fraction(1))).overlap(window) is some(visible) {
      collect(usual, voice.add(changed.voices), grid, visible, edit found)
    }
  }
}

// Joins each piece to the one that it carries on from. The pieces have to be in order of time.
fn joined<T: Owned + Copy>(take pieces: List<Piece<T>>) -> List<Event<T>> {
  var events = List<Event<T>>()

  // For each voice, the index of the last event to be cut off.
  var unfinished = Map<Integer, Size>()
  for Piece { voice, event } in take pieces {
    if unfinished.get(voice) is some(at) and event.continues(events[at]) {
      events[at].part = Span(events[at].part.start, event.part.end)
    } else {
      if event.part.end != event.whole.end { unfinished[voice] = events.size }
      events.push(event)
    }
  }

  events
}

fn Event.continues(self, earlier: Event<T>) -> Bool {
  @whole == earlier.whole and @part.start == earlier.part.end
}
