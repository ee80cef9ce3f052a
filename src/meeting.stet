// Works out what each event of a main pattern meets in a second pattern.

part of cycles

// The values that the pattern shows at the instant when `time` starts, in the order of their
// layers.
fn values_at(pattern: Pattern<Int>, time: Fraction) -> Set<Int> {
  span = Span(time, time.add(Fraction(1)))
  var search = Search<Int> { pattern: proof_only(pattern), span, reach: :first_instant }
  search.collect(pattern, Integer(0), Grid.unit(), span)

  var values = Set<Int>()
  for piece in search.found {
    if piece.event.part.has(time) { values.add(piece.event.value) }
  }

  values
}

// Cuts a window short at the end of the cycle or the slot that it starts in.
fn Pattern.first_step(self, grid: Grid, window: Span) -> Span {
  if @node is :stacked(_) | :retimed(..) | :masked(_) | :combined(_) { return window }

  cycle = grid.cycle_at(window.start)
  :divided(slots) = @node else return cut_short(window, grid.cycle_times(cycle).end)
  at = slots.partition_point(slot => grid.is_past(window.start, cycle.add(slot.end())))
  cut_short(window, grid.times(cycle.add(slots[at].start), cycle.add(slots[at].end())).end)
}

fn cut_short(window: Span, limit: Fraction) -> Span {
  require window.start.is_before(limit)

  if limit.is_before(window.end) { Span(window.start, limit) } else { window }
}

fn Search.collect_masked(edit self, mask: Mask<T>, voice: Integer, grid: Grid, window: Span) {
  var main = Search<T> { pattern: @pattern, span: @span, reach: @reach }
  main.collect(mask.main, voice, grid, window)

  // The second is only asked once about an event that comes in many pieces.
  var verdicts = Map<Fraction, Bool>()
  for piece in main.found {
    start = grid.positions(piece.event.whole).start
    if verdicts.get_or_insert_by(start, () => mask.lets_through(start)) { @add(piece) }
  }
}

fn Mask.lets_through(self, start: Fraction) -> Bool {
  values_at(@second, start).is_empty() == @is_opposite
}

fn Search.collect_combined(
  edit self,
  combination: Combination<T>,
  voice: Integer,
  grid: Grid,
  window: Span,
) {
  var main = Search<Int> { pattern: proof_only(combination.main), span: @span, reach: @reach }
  main.collect(combination.main, Integer(0), grid, window)

  // The pieces are joined first, so that the second is only asked once about each event.
  events = main.into_events()
  for event in events { @add_meetings(combination, voice, grid, event) }
}

fn Search.add_meetings(
  edit self,
  combination: Combination<T>,
  voice: Integer,
  grid: Grid,
  event: Event<Int>,
) {
  Event { value: row, whole, part } = event
  columns = combination.columns_met(grid.positions(whole).start)
  for column in columns {
    cell = combination.cell_at(row, column)
    if combination.cells[cell] is some(value) {
      @add(Piece { voice: voice.add(Integer(cell)), event: Event { value, whole, part } })
    }
  }
}

fn Combination.columns_met(self, start: Fraction) -> List<Int> {
  met = values_at(@second, start)
  if met.is_empty() { [@columns - 1] } else { met.keys() }
}

fn Combination.cell_at(self, row: Int, column: Int) -> Int {
  require 0 <= row < @rows, 0 <= column < @columns

  row * @columns + column
}
