// Works out which of a pattern's events touch a span.

part of cycles

// A pattern that's worked out a cycle at a time cuts a longer event into pieces.
type Piece<T: Owned + Copy> { voice: Integer, event: Event<T> }

// How much of its span a search has to cover.
type Coverage = whole_span | first_instant

// The pieces that a search of `span` has found so far, in `pattern`. It may hold as many as `room`.
type Search<T: Owned + Copy> {
  pattern: ProofOnly<Pattern<T>>,
  span: Span,
  coverage: Coverage,
  room: Int?,
  found: List<Piece<T>> = [],
}
  claim every piece in @found { piece.is_from(@pattern, @span) }
  claim every method {
    if fails { (old self).room is not none }
  }

// A search fails with this if it finds more pieces than it has room for.
type OutOfRoom {}

// Searches a span, however much there is to find.
fn Pattern.search(self, span: Span, coverage: Coverage = :whole_span) -> Search<T> {
  claim result.is_of(self, span, coverage)

  @search_with_room(span, coverage, none) catch OutOfRoom {} { panic("its room had no bound") }
}

fn Pattern.search_with_room(self, span: Span, coverage: Coverage, room: Int?) -> Search<T> {
  claim if fails { room is not none } else { result.is_of(self, span, coverage) }

  var search = Search<T> { pattern: proof_only(self), span, coverage, room }

  // A user's proof needs these three steps if T is itself a pattern.
  prove every sound: Sound<T> { search.count(sound) == 0 }
  prove every sound: Sound<T> { identical(located(sound, timeline.unchanged()), sound) } by {
    timeline.unchanged_moves_nothing(sound.whole, sound.instant)
  }

  search.collect(self, Integer(0), Grid.unit(), span)
  prove every sound: Sound<T> {
    if search.answers_for(sound.instant) {
      search.count(sound) == if span.holds(sound.instant) { @plays(sound) } else { 0 }
    }
  }

  search
}

// Adds the pieces that are visible through `window`, when the pattern's cycles lie on `grid`. The
// pattern's voices are numbered from `voice`.
// allow(may-not-terminate): each call is for a smaller part of a pattern that the caller built.
fn Search.collect(edit self, pattern: Pattern<T>, voice: Integer, grid: Grid, window: Span) {
  proved require window.is_inside(@span)
  proved require @numbers(voice, (at, value) => pattern.has_voice(at, value))
  claim if succeeds {
    @has_added(old self, grid, window, sound => pattern.plays(sound))
  }

  // Otherwise a long or very fast silence would be searched cycle by cycle.
  if pattern.holds_no_value() {
    proof no_voice_is_silence_anywhere(pattern)
    return
  }

  needed = if @coverage == :first_instant { pattern.first_step(grid, window) } else { window }
  match pattern.node {
    :repeated(value) => @collect_repeats(value, voice, grid, needed)
    :stacked(layers) => @collect_layers(layers, voice, grid, needed)
    :divided(slots) => @collect_slots(slots, voice, grid, needed)
    :retimed(timing, inner) => {
      proof nesting_locates_twice<T>(grid.value(), timing.value())
      @collect(inner, voice, grid.nest(timing), needed)
    }
    :reversed(inner) => @collect_backward(inner, voice, grid, needed)
    :varied(variation) => @collect_rounds(variation, voice, grid, needed)
    :masked(mask) => @collect_masked(mask, voice, grid, needed)
    :combined(combination) => @collect_combined(combination, voice, grid, needed)
  }
}

fn Search.collect_repeats(edit self, value: T, voice: Integer, grid: Grid, window: Span) {
  proved require window.is_inside(@span)
  proved require @numbers(voice, (at, own) => at == 0 and identical(value, own))
  claim if succeeds {
    @has_added(old self, grid, window, sound => repeat_plays(value, sound))
  }

  for cycle in grid.cycles(window) {
    invariant @has_reached(_rest, old self, grid, window, sound => repeat_plays(value, sound))

    proof cycle_lies_at<T>(grid.value(), cycle.top())
    whole = grid.cycle_times(cycle)
    if whole.overlap(window) is some(part) { @add_event(voice, Event { value, whole, part }) }
  }
}

fn Search.add_event(edit self, take voice: Integer, take event: Event<T>) {
  proved require event.is_visible_in(@span)
  proved require @numbers(voice, (at, own) => at == 0 and identical(event.value, own))
  claim @carries_on(old self)
  claim if succeeds {
    every sound: Sound<T> {
      @count(sound) == (old self).count(sound) + Int((old event).shows(sound))
    }
  }

  piece = Piece { voice, event }

  // A user's proof needs this step if T is ().
  spec only = Voice { number: piece.voice.value(), value: piece.event.value }
  prove @pattern.has_voice(only.number, only.value)
  @add(piece)
}

fn Search.add(edit self, take piece: Piece<T>) {
  proved require piece.is_from(@pattern, @span)
  claim @carries_on(old self)
  claim if succeeds {
    every sound: Sound<T> {
      @count(sound) == (old self).count(sound) + Int((old piece).event.shows(sound))
    }
  }

  if @room is some(most) and @found.size >= most { fail OutOfRoom {} }

  proof one_more_piece(@found + [piece], @found.size)
  @found.push(piece)
}

fn Search.collect_layers(
  edit self,
  layers: [Pattern<T>],
  voice: Integer,
  grid: Grid,
  window: Span,
) {
  proved require window.is_inside(@span)
  proved require @numbers(voice, (at, value) => layers_have_voice(layers, at, value))
  claim if succeeds {
    @has_added(old self, grid, window, sound => layers_play(layers, sound))
  }

  var layer_voice = copy voice
  for at, layer in layers {
    // The layers so far have been searched, and the next one's voices follow theirs.
    invariant @has_added(old self, grid, window, sound => layers_play(layers[..at], sound))
    invariant layer_voice.value() == voice.value() + layer_voices(layers[..at])

    @collect(layer, layer_voice, grid, window)
    layer_voice = layer_voice.add(layer.voices)
  }
}

fn Search.collect_backward(
  edit self,
  pattern: Pattern<T>,
  voice: Integer,
  grid: Grid,
  window: Span,
) {
  proved require window.is_inside(@span)
  proved require @numbers(voice, (at, value) => pattern.has_voice(at, value))
  claim if succeeds {
    @has_added(old self, grid, window, sound => pattern.plays(mirrored(sound)))
  }

  for cycle in grid.cycles(window) {
    invariant @has_reached(_rest, old self, grid, window, sound => pattern.plays(mirrored(sound)))

    proof cycle_lies_at<T>(grid.value(), cycle.top())
    proof nesting_locates_twice<T>(grid.value(), timeline.mirror(cycle.top()))
    if grid.cycle_times(cycle).overlap(window) is some(visible) {
      @collect(pattern, voice, grid.mirrored(cycle), visible)
    }
  }
}

fn Search.collect_slots(edit self, slots: [Slot<T>], voice: Integer, grid: Grid, window: Span) {
  proved require window.is_inside(@span) and fill_a_cycle(slots)
  proved require @numbers(voice, (at, value) => slots_have_voice(slots, at, value))
  claim if succeeds {
    @has_added(old self, grid, window, sound => slots_play(slots, sound.instant.cycle(), sound))
  }

  positions = grid.positions(window)
  for cycle in grid.cycles(window) {
    invariant @has_reached(
      _rest,
      old self,
      grid,
      window,
      sound => slots_play(slots, sound.instant.cycle(), sound),
    )

    spec earlier = self
    (first, after) = slots_touching(slots, positions.start.sub(cycle), positions.end.sub(cycle))
    for at in first..after {
      invariant @has_added(
        earlier,
        grid,
        window,
        sound => slots_play(slots[first..at], cycle.top(), sound),
      )

      proof one_more_slot(slots, first, at, cycle.top())
      @collect_slot(slots, at, cycle, voice.add(slots[at].voices_before), grid, window)
    }

    proof other_slots_are_silent(slots, first, after, cycle.top(), grid.value(), window.value())
  }
}

fn Search.collect_slot(
  edit self,
  slots: [Slot<T>],
  at: Size,
  cycle: Fraction,
  voice: Integer,
  grid: Grid,
  window: Span,
) {
  proved require window.is_inside(@span) and fill_a_cycle(slots) and at < slots.size
  proved require cycle.is_whole()
  proved require @numbers(voice, (number, value) => slots[at].item.has_voice(number, value))
  claim if succeeds {
    @has_added(old self, grid, window, sound => slots[at].plays(cycle.top(), sound))
  }

  slot = slots[at]
  if slot.item.holds_no_value() {
    proof no_voice_is_silence_anywhere(slot.item)
    return
  }

  spec timing = grid.value().nest(slot.timing(cycle.top()))
  proof cycle_lies_at<T>(timing, cycle.top())
  proof nesting_locates_twice<T>(grid.value(), slot.timing(cycle.top()))
  whole = slot_times(slots, at, grid, cycle)

  // The slot plays its item in just that time.
  prove every sound: Sound<T> {
    slot.plays(cycle.top(), located(sound, grid.value()))
      == if whole.holds(sound.instant) { slot.item.plays(located(sound, timing)) } else { 0 }
  }

  part = whole.overlap(window) else return

  if slot.plain_value() is some(value) {
    // Without this step, the proof takes a long search.
    prove every sound: Sound<T> { slot.item.plays(sound) == repeat_plays(value, sound) }
    @add_event(voice, Event { value, whole, part })
  } else {
    @collect(slot.item, voice, grid.nest(slot.grid(cycle)), part)
  }
}

fn Search.collect_rounds(
  edit self,
  variation: Variation<T>,
  voice: Integer,
  grid: Grid,
  window: Span,
) {
  proved require window.is_inside(@span)
  proved require @numbers(voice, (at, value) => variation.has_voice(at, value))
  claim if succeeds {
    @has_added(old self, grid, window, sound => variation.plays(sound))
  }

  Variation { changed, usual, .. } = variation
  rounds = grid.nest(variation.round_grid())
  for number in rounds.cycles(window) {
    invariant @carries_on(old self) and every sound: Sound<T> {
      if @answers_for(sound.instant) {
        @count(sound)
          == (old self).count(sound)
            + if window.holds(sound.instant)
                and rounds.value().locate(sound.instant).cycle() < _rest.first() {
                  variation.plays(located(sound, grid.value()))
                } else {
                  0
                }
      }
    }

    proof round_has_two_parts(variation, grid.value(), number.top())
    Round { start, switch, end } = variation.round(number)
    (changed_times, usual_times) = grid.adjoining_times(start, switch, end)
    if changed_times.overlap(window) is some(visible) { @collect(changed, voice, grid, visible) }
    if usual_times.overlap(window) is some(visible) {
      @collect(usual, voice.add(changed.voices), grid, visible)
    }
  }
}
