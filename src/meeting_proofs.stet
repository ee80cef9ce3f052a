// Why a search finds just the meetings that a mask or a combination plays. Nothing here runs.

part of cycles

// The full extents that an event could have at an instant. `plays` needs them in a list, because it
// can't call itself for every interval that there is.
spec fn Pattern.possible_extents(self, instant: Instant) -> [Interval] {
  opaque

  cycle = instant.cycle()
  match @node {
    :repeated(_) => [whole_cycle(cycle)]
    :stacked(layers) => layers.flat_map(layer => layer.possible_extents(instant))
    :divided(slots) => slots.flat_map(slot => slot.item.extents_on(slot.timing(cycle), instant))
    :retimed(grid, inner) => inner.extents_on(grid.value(), instant)
    :reversed(inner) => inner.extents_on(timeline.mirror(cycle), instant)
    :varied(variation) =>
      variation.changed.possible_extents(instant) + variation.usual.possible_extents(instant)
    :masked(mask) => mask.main.possible_extents(instant)
    :combined(combination) => combination.main.possible_extents(instant)
  }
}

spec fn Pattern.extents_on(self, timing: Timing, instant: Instant) -> [Interval] {
  opaque

  @possible_extents(timing.locate(instant)).map(extent => timing.times(extent))
}

proof fn extent_is_possible(pattern: Pattern<Int>, sound: Sound<Int>) {
  claim pattern.plays(sound) == 0 or pattern.possible_extents(sound.instant).has(sound.whole)

  cycle = sound.instant.cycle()
  if pattern.possible_extents(sound.instant).has(sound.whole) { return }

  if pattern.node is :stacked(layers) {
    prove every i, layer in layers { layer.plays(sound) == 0 } by {
      extent_is_possible(layer, sound)
      in_one_list(layers, i, other => other.possible_extents(sound.instant), sound.whole)
    }
  }

  if pattern.node is :divided(slots) {
    prove every i, slot in slots { slot.plays(cycle, sound) == 0 } by {
      extent_is_possible(slot.item, located(sound, slot.timing(cycle)))
      extent_moves(slot.item, slot.timing(cycle), sound)
      in_one_list(
        slots,
        i,
        other => other.item.extents_on(other.timing(cycle), sound.instant),
        sound.whole,
      )
    }
  }

  if pattern.node is :retimed(grid, inner) {
    extent_is_possible(inner, located(sound, grid.value()))
    extent_moves(inner, grid.value(), sound)
  }

  if pattern.node is :reversed(inner) {
    extent_is_possible(inner, mirrored(sound))
    extent_moves(inner, timeline.mirror(cycle), sound)
  }

  if pattern.node is :varied(variation) {
    extent_is_possible(variation.changed, sound)
    extent_is_possible(variation.usual, sound)
  }

  if pattern.node is :masked(mask) { extent_is_possible(mask.main, sound) }
  if pattern.node is :combined(combination) {
    prove every row in 0..combination.rows {
      combination.main.plays(sound.with_number(row)) == 0
    } by {
      extent_is_possible(combination.main, sound.with_number(row))
    }

    plays_row_by_row(combination, combination.rows, sound)
  }
}

proof fn extent_moves(pattern: Pattern<Int>, timing: Timing, sound: Sound<Int>) {
  claim if pattern.possible_extents(timing.locate(sound.instant))
      .has(timing.positions(sound.whole)) {
    pattern.extents_on(timing, sound.instant).has(sound.whole)
  }

  timing.intervals_round_trip(sound.whole)
}

proof fn in_one_list<P: Exact>(
  parts: [P],
  at: Int,
  extents: fn(P) -> [Interval],
  extent: Interval,
) {
  require 0 <= at < parts.size
  claim if extents(parts[at]).has(extent) { parts.flat_map(extents).has(extent) }
}

spec fn shows_value(pieces: [Piece<Int>], time: Fraction, value: Int) -> Bool {
  any piece in pieces {
    piece.event.value == value and piece.event.part.includes(time)
  }
}

proof fn shown_values_are_played(
  pieces: [Piece<Int>],
  pattern: Pattern<Int>,
  time: Fraction,
  values: Set<Int>,
) {
  spec instant = timeline.just_after(time.value())

  require every sound: Sound<Int> {
    if sound.instant == instant { pieces_shown(pieces, sound) == pattern.plays(sound) }
  }

  require every value: Int { values.has(value) == shows_value(pieces, time, value) }

  claim every value: Int { values.has(value) == pattern.plays_at(time.value(), value) }
  claim values.is_empty() != pattern.is_heard_at(time.value())

  prove every piece in pieces {
    if piece.event.part.includes(time) { pattern.plays_at(time.value(), piece.event.value) }
  } by {
    sound = Sound { value: piece.event.value, whole: piece.event.whole.value(), instant }
    shown_by_a_piece(pieces, sound)
    extent_is_possible(pattern, sound)
  }

  if not values.is_empty() { prove values.has(values.key_at(0)) }
}

proof fn shown_by_a_piece(pieces: [Piece<Int>], sound: Sound<Int>) {
  claim (pieces_shown(pieces, sound) > 0) == any piece in pieces { piece.event.shows(sound) }
}

proof fn no_voice_is_never_heard(pattern: Pattern<Int>) {
  require pattern.voices.value() == 0
  claim every time: Rational { not pattern.is_heard_at(time) }

  prove every sound: Sound<Int> { pattern.plays(sound) == 0 } by {
    no_voice_is_silence(pattern, sound)
  }
}

proof fn plays_row_by_row<T: Owned + Copy>(
  combination: Combination<T>,
  count: Size,
  sound: Sound<T>,
) {
  decreases count
  claim combination.rows_play(count, sound) == range_list(0, count).sum(
    row => combination.main.plays(sound.with_number(row))
      * combination.gives(row, sound.whole.start, sound.value)
  )

  if count > 0 { plays_row_by_row(combination, count - 1, sound) }
}

proof fn gives_column_by_column<T: Owned + Copy>(
  combination: Combination<T>,
  count: Size,
  row: Int,
  start: Rational,
  value: T,
) {
  decreases count
  claim combination.columns_give(count, row, start, value) == range_list(0, count).count(
    column => combination.meets(start, column)
      and combination.holds(row * combination.columns + column, value)
  )

  if count > 0 {
    gives_column_by_column(combination, count - 1, row, start, value)
  }
}

proof fn no_cell_is_silence<T: Owned + Copy>(combination: Combination<T>, sound: Sound<T>) {
  require combination.cells.is_empty()
  claim combination.plays(sound) == 0

  plays_row_by_row(combination, combination.rows, sound)
  prove every row in 0..combination.rows {
    combination.gives(row, sound.whole.start, sound.value) == 0
  } by {
    gives_column_by_column(combination, combination.columns, row, sound.whole.start, sound.value)
  }
}

// Whether these are the columns that an event meets, each listed once.
spec fn Combination.meets_just(self, start: Rational, met: [Int]) -> Bool {
  met.all_distinct(column => column)
    and every column in 0..@columns { met.has(column) == @meets(start, column) }
}

// How many of these cells of a row hold the value.
spec fn Combination.held_in(self, row: Int, met: [Int], value: T) -> Int {
  opaque

  met.count(column => @holds(row * @columns + column, value))
}

proof fn one_more_column<T: Owned + Copy>(
  combination: Combination<T>,
  row: Int,
  met: [Int],
  at: Int,
) {
  require 0 <= at < met.size
  claim every value: T {
    combination.held_in(row, met[..at + 1], value)
      == combination.held_in(row, met[..at], value)
        + Int(combination.holds(row * combination.columns + met[at], value))
  }
}

proof fn met_columns_give_all<T: Owned + Copy>(
  combination: Combination<T>,
  row: Int,
  start: Rational,
  met: [Int],
) {
  require combination.meets_just(start, met),
    every column in met { 0 <= column < combination.columns }
  claim every value: T {
    combination.held_in(row, met, value) == combination.gives(row, start, value)
  } by {
    gives_column_by_column(combination, combination.columns, row, start, value)
    count_in_order(
      met,
      combination.columns,
      column => combination.holds(row * combination.columns + column, value),
    )
  }
}

proof fn count_in_order(numbers: [Int], bound: Int, passes: fn(Int) -> Bool) {
  require numbers.all_distinct(n => n), every n in numbers { 0 <= n < bound }
  decreases numbers.size
  claim numbers.count(passes) == range_list(0, bound).count(n => numbers.has(n) and passes(n))

  if numbers.last() is some(last) {
    earlier = numbers[..numbers.size - 1]
    count_in_order(earlier, bound, passes)
    count_differs_at(
      range_list(0, bound),
      last,
      n => numbers.has(n) and passes(n),
      n => earlier.has(n) and passes(n),
    )
  }
}

spec fn Event.has_timing_of<T: Owned + Copy, U: Owned + Copy>(self, sound: Sound<U>) -> Bool {
  @whole.value() == sound.whole and @part.holds(sound.instant)
}

// How many times the meetings of one main event show this sound.
spec fn Combination.given_by_one(self, event: Event<Int>, timing: Timing, sound: Sound<T>) -> Int {
  if event.has_timing_of(sound) {
    @gives(event.value, timing.positions(sound.whole).start, sound.value)
  } else {
    0
  }
}

// The same for several, counted row by row.
spec fn Combination.given_by(self, events: [Event<Int>], timing: Timing, sound: Sound<T>) -> Int {
  opaque

  start = timing.positions(sound.whole).start
  range_list(0, @rows)
    .sum(row => times_shown(events, sound.with_number(row)) * @gives(row, start, sound.value))
}

proof fn no_events_give_nothing<T: Owned + Copy>(
  combination: Combination<T>,
  events: [Event<Int>],
  timing: Timing,
) {
  claim every sound: Sound<T> { combination.given_by(events[..0], timing, sound) == 0 } by {
    main_events_give_what_is_played(combination, events[..0], timing, false, sound)
  }
}

proof fn one_more_main_event<T: Owned + Copy>(
  combination: Combination<T>,
  events: [Event<Int>],
  at: Int,
  timing: Timing,
) {
  require 0 <= at < events.size, 0 <= events[at].value < combination.rows
  claim every sound: Sound<T> {
    combination.given_by(events[..at + 1], timing, sound)
      == combination.given_by(events[..at], timing, sound)
        + combination.given_by_one(events[at], timing, sound)
  } by {
    only_its_row_grows(combination, events[..at], events[at], timing, sound)
  }
}

proof fn only_its_row_grows<T: Owned + Copy>(
  combination: Combination<T>,
  earlier: [Event<Int>],
  event: Event<Int>,
  timing: Timing,
  sound: Sound<T>,
) {
  require 0 <= event.value < combination.rows
  claim combination.given_by(earlier + [event], timing, sound)
    == combination.given_by(earlier, timing, sound) + combination.given_by_one(event, timing, sound)

  start = timing.positions(sound.whole).start
  one_more_event(earlier, event)
  sum_differs_at(
    range_list(0, combination.rows),
    event.value,
    row => times_shown(earlier + [event], sound.with_number(row))
      * combination.gives(row, start, sound.value),
    row => times_shown(earlier, sound.with_number(row))
      * combination.gives(row, start, sound.value),
  )
}

proof fn main_events_give_what_is_played<T: Owned + Copy>(
  combination: Combination<T>,
  events: [Event<Int>],
  timing: Timing,
  is_visible: Bool,
  sound: Sound<T>,
) {
  require every row in 0..combination.rows {
    times_shown(events, sound.with_number(row))
      == if is_visible {
        combination.main.plays(located(sound.with_number(row), timing))
      } else {
        0
      }
  }

  claim combination.given_by(events, timing, sound)
    == if is_visible { combination.plays(located(sound, timing)) } else { 0 }

  plays_row_by_row(combination, combination.rows, located(sound, timing))

  // A user's proof needs these steps if T holds a function.
  if is_visible {
    own = located(sound, timing)
    prove every row in 0..combination.rows {
      times_shown(events, sound.with_number(row)) == combination.main.plays(own.with_number(row))
    } by {
      prove identical(own.with_number(row), located(sound.with_number(row), timing))
    }

    sum_same(
      range_list(0, combination.rows),
      row => times_shown(events, sound.with_number(row))
        * combination.gives(row, timing.positions(sound.whole).start, sound.value),
      row => combination.main.plays(own.with_number(row))
        * combination.gives(row, own.whole.start, own.value),
    )
  }
}
