// Works out what each event of a main pattern meets in a second pattern.

part of cycles

// The values that the pattern shows at the instant when `time` starts, in order of layer.
fn values_at(pattern: Pattern<Int>, time: Fraction) -> Set<Int> {
  claim every value: Int { result.has(value) == pattern.plays_at(time.value(), value) }
  claim result.is_empty() != pattern.is_heard_at(time.value())

  span = Span(time, time.add(Fraction(1)))
  search = pattern.search(span, :first_instant)
  spec instant = timeline.just_after(time.value())
  prove span.holds(instant) by { rational.adding_increases(time.value(), whole(1)) }
  prove every sound: Sound<Int> {
    if sound.instant == instant { pieces_shown(search.found, sound) == pattern.plays(sound) }
  } by {
    prove search.count(sound) == pattern.plays(sound)
  }

  var values = Set<Int>()
  for done, piece in search.found {
    invariant every value: Int {
      values.has(value) == shows_value(search.found[..done], time, value)
    }

    if piece.event.part.has(time) { values.add(piece.event.value) }
  }

  proof shown_values_are_played(search.found, pattern, time, values)
  values
}

// Searches a main pattern by itself, so that its events can be looked at before any is added.
fn Search.search_main<T: Owned + Copy, U: Owned + Copy>(
  self,
  main: Pattern<U>,
  grid: Grid,
  window: Span,
) -> Search<U> fails OutOfRoom {
  proved require window.is_inside(@span)
  claim if fails { @room is not none }
  claim if succeeds { identical(result.pattern, main) and result.span == @span }
  claim if succeeds {
    every sound: Sound<U> {
      if @answers_for(sound.instant) {
        result.count(sound)
          == if window.holds(sound.instant) { main.plays(located(sound, grid.value())) } else { 0 }
      }
    }
  }

  var search = Search<U> {
    pattern: proof_only(main),
    span: @span,
    coverage: @coverage,
    room: @room,
  }

  search.collect(main, Integer(0), grid, window)
  search
}

fn Search.collect_masked(edit self, mask: Mask<T>, voice: Integer, grid: Grid, window: Span) {
  proved require window.is_inside(@span)
  proved require @numbers(voice, (at, value) => mask.main.has_voice(at, value))
  claim if succeeds {
    @has_added(old self, grid, window, sound => mask.plays(sound))
  }

  main = @search_main(mask.main, grid, window)

  // The second is only asked once about an event that comes in many pieces.
  var verdicts = Map<Fraction, Bool>()
  for done, piece in main.found {
    invariant every time, verdict in verdicts { verdict == mask.keeps(time.value()) }
    invariant @carries_on(old self) and every sound: Sound<T> {
      is_kept = mask.keeps(grid.value().positions(sound.whole).start)
      @count(sound)
        == (old self).count(sound)
          + if is_kept { pieces_shown(main.found[..done], sound) } else { 0 }
    }

    proof one_more_piece(main.found, done)
    start = grid.positions(piece.event.whole).start
    if verdicts.get_or_insert_by(start, () => mask.lets_through(start)) {
      kept = Piece { voice: voice.add(piece.voice), event: piece.event }

      // A user's proof needs these steps if T holds a function.
      spec own = Voice { number: kept.voice.value(), value: kept.event.value }
      prove mask.main.has_voice(own.number - voice.value(), own.value)
      prove @pattern.has_voice(own.number, own.value)
      @add(kept)
    }
  }
}

fn Mask.lets_through(self, start: Fraction) -> Bool {
  claim result == @keeps(start.value())

  values_at(@second, start).is_empty() == @is_opposite
}

fn Search.collect_combined(
  edit self,
  combination: Combination<T>,
  voice: Integer,
  grid: Grid,
  window: Span,
) {
  proved require window.is_inside(@span)
  proved require @numbers(voice, (at, value) => combination.holds(at, value))
  claim if succeeds {
    @has_added(old self, grid, window, sound => combination.plays(sound))
  }

  // The pieces are joined first, so that the second is only asked once about each event.
  events = @search_main(combination.main, grid, window).into_events()

  // They're just what the main pattern plays.
  prove every sound: Sound<Int> {
    if @answers_for(sound.instant) {
      times_shown(events, sound)
        == if window.holds(sound.instant) {
          combination.main.plays(located(sound, grid.value()))
        } else {
          0
        }
    }
  }

  proof no_events_give_nothing(combination, events, grid.value())
  for done, event in events {
    invariant @carries_on(old self) and every sound: Sound<T> {
      @count(sound)
        == (old self).count(sound) + combination.given_by(events[..done], grid.value(), sound)
    }

    @add_meetings(combination, voice, grid, event)
    proof one_more_main_event(combination, events, done, grid.value())
  }

  prove every sound: Sound<T> {
    if @answers_for(sound.instant) {
      combination.given_by(events, grid.value(), sound)
        == if window.holds(sound.instant) {
          combination.plays(located(sound, grid.value()))
        } else {
          0
        }
    }
  } by {
    main_events_give_what_is_played(
      combination,
      events,
      grid.value(),
      window.holds(sound.instant),
      sound,
    )
  }
}

fn Search.add_meetings(
  edit self,
  combination: Combination<T>,
  voice: Integer,
  grid: Grid,
  event: Event<Int>,
) {
  require 0 <= event.value < combination.rows
  proved require event.is_visible_in(@span)
  proved require @numbers(voice, (at, value) => combination.holds(at, value))
  claim @carries_on(old self)
  claim if succeeds {
    every sound: Sound<T> {
      @count(sound)
        == (old self).count(sound) + combination.given_by_one(event, grid.value(), sound)
    }
  }

  Event { value: row, whole, part } = event
  start = grid.positions(whole).start
  columns = combination.columns_met(start)
  for done, column in columns {
    invariant every earlier in columns[..done] { 0 <= earlier < combination.columns }
    invariant @carries_on(old self) and every sound: Sound<T> {
      @count(sound)
        == (old self).count(sound)
          + if event.has_timing_of(sound) {
            combination.held_in(row, columns[..done], sound.value)
          } else {
            0
          }
    }

    proof one_more_column(combination, row, columns, done)
    cell = combination.cell_at(row, column)
    if combination.cells[cell] is some(value) {
      @add_event(voice.add(Integer(cell)), Event { value, whole, part })
    }
  }

  proof met_columns_give_all(combination, row, start.value(), columns)
}

fn Combination.columns_met(self, start: Fraction) -> List<Int> {
  claim @meets_just(start.value(), result)

  met = values_at(@second, start)
  if met.is_empty() { [@columns - 1] } else { met.keys() }
}

fn Combination.cell_at(self, row: Int, column: Int) -> Int {
  require 0 <= column < @columns

  row * @columns + column
}
