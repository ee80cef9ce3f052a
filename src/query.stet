// Works out which of a pattern's events touch a span.

part of cycles

// Adds the events that are visible through `window`, when the pattern's cycles lie on `grid`.
fn collect<T: Owned + Copy>(
  pattern: Pattern<T>,
  grid: Grid,
  window: Span,
  edit found: List<Event<T>>,
) {
  match pattern.node {
    :repeated(value) => for cycle in grid.cycles(window) {
      whole = grid.cycle_times(cycle)
      if whole.overlap(window) is some(part) { found.push(Event { value, whole, part }) }
    }
    :stacked(layers) => for layer in layers { collect(layer, grid, window, edit found) }
    :divided(slots) => collect_slots(slots, grid, window, edit found)
    :retimed(timing, inner) => collect(inner, grid.nest(timing), window, edit found)
    :reversed(inner) => for cycle in grid.cycles(window) {
      if grid.cycle_times(cycle).overlap(window) is some(visible) {
        collect(inner, grid.mirrored(cycle), visible, edit found)
      }
    }
  }
}

fn collect_slots<T: Owned + Copy>(
  slots: [Slot<T>],
  grid: Grid,
  window: Span,
  edit found: List<Event<T>>,
) {
  positions = grid.positions(window)
  for cycle in grid.cycles(window) {
    for slot in slots_touching(slots, positions.start.sub(cycle), positions.end.sub(cycle)) {
      // In cycle n, the slot holds the item's own cycle n.
      start = cycle.add(slot.start)
      item_grid = grid.nest(Grid(start.sub(cycle.mul(slot.share)), slot.share))
      if item_grid.cycle_times(cycle).overlap(window) is some(visible) {
        collect(slot.item, item_grid, visible, edit found)
      }
    }
  }
}

// A binary search, so that a short query of a long sequence stays cheap.
fn slots_touching<T: Owned + Copy>(slots: [Slot<T>], from: Fraction, to: Fraction) -> [Slot<T>] {
  rest = slots[slots.partition_point(slot => not from.is_before(slot.end()))..]
  rest[..rest.partition_point(slot => slot.start.is_before(to))]
}
