// Works out which of a pattern's events touch a span.

part of cycles

// Adds the events that are visible through `window`, when the pattern's cycles lie on `grid`.
fn collect<T: Owned + Copy>(
  pattern: Pattern<T>,
  grid: Grid,
  window: Span,
  edit found: List<Event<T>>,
) {
  match pattern.node {
    :repeated(value) => for cycle in grid.cycles(window) {
      whole = grid.cycle_times(cycle)
      if whole.overlap(window) is some(part) { found.push(Event { value, whole, part }) }
    }
    :stacked(layers) => for layer in layers { collect(layer, grid, window, edit found) }
    :retimed(timing, inner) => collect(inner, grid.nest(timing), window, edit found)
  }
}
