// Why a search finds just what a pattern plays. Nothing here runs.

part of cycles

spec fn Piece.is_from(self, pattern: Pattern<T>, span: Span) -> Bool {
  @event.is_visible_in(span) and pattern.has_voice(@voice.value(), @event.value)
}

spec fn Event.follows_on(self, earlier: Event<T>) -> Bool {
  @whole.value() == earlier.whole.value() and @part.start.value() == earlier.part.end.value()
}

spec fn Search.carries_on(self, earlier: Search<T>) -> Bool {
  @span == earlier.span
    and @coverage == earlier.coverage
    and identical(@pattern, earlier.pattern)
    and @room == earlier.room
}

// Whether the search has to be right about this instant.
spec fn Search.answers_for(self, instant: Instant) -> Bool {
  @coverage == :whole_span or instant == timeline.just_after(@span.start.value())
}

// Whether the search has found just what the pattern plays, in all that it had to cover of `span`.
spec fn Search.is_of(self, pattern: Pattern<T>, span: Span, coverage: Coverage) -> Bool {
  identical(@pattern, pattern)
    and @span == span
    and @coverage == coverage
    and every sound: Sound<T> {
      if @answers_for(sound.instant) {
        @count(sound) == if span.holds(sound.instant) { pattern.plays(sound) } else { 0 }
      }
    }
}

// The numbers of voices can outgrow an `every` over Int, but not one over this.
spec data Voice<T: Owned + Copy> { number: Int, value: T }

// Whether the voices of some part of the searched pattern are numbered from `first`.
spec fn Search.numbers(self, first: Integer, has_voice: fn(Int, T) -> Bool) -> Bool {
  every voice: Voice<T> {
    if has_voice(voice.number - first.value(), voice.value) {
      @pattern.has_voice(voice.number, voice.value)
    }
  }
}

spec fn Search.count(self, sound: Sound<T>) -> Int {
  opaque

  pieces_shown(@found, sound)
}

spec fn pieces_shown<T: Owned + Copy>(pieces: [Piece<T>], sound: Sound<T>) -> Int {
  opaque

  pieces.count(piece => piece.event.shows(sound))
}

// Whether the search has added to `earlier` just the sounds in `window`, each as often as it's
// played. `plays` is asked in the grid's own time.
spec fn Search.has_added(
  self,
  earlier: Search<T>,
  grid: Grid,
  window: Span,
  plays: fn(Sound<T>) -> Int,
) -> Bool {
  @carries_on(earlier) and every sound: Sound<T> {
    if @answers_for(sound.instant) {
      @count(sound)
        == earlier.count(sound)
          + if window.holds(sound.instant) { plays(located(sound, grid.value())) } else { 0 }
    }
  }
}

// The same, for the cycles before those that are still to come.
spec fn Search.has_reached(
  self,
  rest: Cycles,
  earlier: Search<T>,
  grid: Grid,
  window: Span,
  plays: fn(Sound<T>) -> Int,
) -> Bool {
  rest.covers(grid, window)
    and @has_added(earlier, grid, window, sound => if sound.instant.cycle() < rest.first() {
      plays(sound)
    } else {
      0
    })
}

proof fn no_voice_is_silence<T: Owned + Copy>(pattern: Pattern<T>, sound: Sound<T>) {
  require pattern.voices.value() == 0
  claim pattern.plays(sound) == 0

  cycle = sound.instant.cycle()
  if pattern.node is :stacked(layers) {
    prove every layer in layers { layer.plays(sound) == 0 } by { no_voice_is_silence(layer, sound) }
  }

  if pattern.node is :divided(slots) {
    prove every slot in slots { slot.plays(cycle, sound) == 0 } by {
      prove slot.item.voices.value() == 0 by {
        prove slot.item.voices.value() <= slot_voices(slots)
      }

      no_voice_is_silence(slot.item, located(sound, slot.timing(cycle)))
    }
  }

  if pattern.node is :retimed(grid, inner) {
    no_voice_is_silence(inner, located(sound, grid.value()))
  }

  if pattern.node is :reversed(inner) {
    no_voice_is_silence(inner, located(sound, timeline.mirror(cycle)))
  }

  if pattern.node is :varied(variation) {
    no_voice_is_silence(variation.changed, sound)
    no_voice_is_silence(variation.usual, sound)
  }

  if pattern.node is :masked(mask) { no_voice_is_silence(mask.main, sound) }
  if pattern.node is :combined(combination) { no_cell_is_silence(combination, sound) }
}

proof fn no_voice_is_silence_anywhere<T: Owned + Copy>(pattern: Pattern<T>) {
  require pattern.voices.value() == 0
  claim every sound: Sound<T> { pattern.plays(sound) == 0 } by {
    no_voice_is_silence(pattern, sound)
  }
}

proof fn nesting_locates_twice<T: Owned + Copy>(outer: Timing, inner: Timing) {
  claim every sound: Sound<T> {
    identical(located(sound, outer.nest(inner)), located(located(sound, outer), inner))
  } by {
    outer.nests_instant(inner, sound.instant)
    outer.nests_interval(inner, sound.whole)
  }
}

internal proof fn retiming_moves_each_sound<T: Owned + Copy>(
  moved: Pattern<T>,
  original: Pattern<T>,
  timing: Timing,
) {
  require moved.retimes(original, timing)
  claim every sound: Sound<T> { moved.plays(sound) == original.plays(located(sound, timing)) } by {
    nesting_locates_twice<T>(timing, original.timing())
    plays_by_its_timing(moved, sound)
    plays_by_its_timing(original, located(sound, timing))
  }
}

proof fn plays_by_its_timing<T: Owned + Copy>(pattern: Pattern<T>, sound: Sound<T>) {
  claim pattern.plays(sound) == pattern.untimed().plays(located(sound, pattern.timing()))

  timeline.unchanged_moves_nothing(sound.whole, sound.instant)
}

internal proof fn mirroring_undoes_itself<T: Owned + Copy>(sound: Sound<T>) {
  claim identical(mirrored(mirrored(sound)), sound)

  mirror = timeline.mirror(sound.instant.cycle())
  timeline.mirror_keeps_its_cycle(sound.instant.cycle(), sound.instant)
  timeline.mirror_undoes_itself(sound.instant.cycle())
  nesting_locates_twice<T>(mirror, mirror)
  timeline.unchanged_moves_nothing(sound.whole, sound.instant)
}

proof fn cycle_lies_at<T: Owned + Copy>(timing: Timing, cycle: Int) {
  spec times = timing.times(whole_cycle(cycle))
  claim every sound: Sound<T> {
    times.holds(sound.instant) == (timing.locate(sound.instant).cycle() == cycle)
      and (times == sound.whole) == (timing.positions(sound.whole) == whole_cycle(cycle))
  } by {
    timing.times_hold(whole_cycle(cycle), sound.instant)
  }
}

proof fn slot_has_two_ends<T: Owned + Copy>(slot: Slot<T>, cycle: Int) {
  spec (n, timing) = (whole(cycle), slot.timing(cycle))
  claim timing.time_at(n) == slot.start.value().plus(n)
  claim timing.time_at(whole(cycle + 1)) == slot.end().plus(n)

  (start, share) = (slot.start.value(), slot.share.value())
  prove timing.time_at(n) == start.plus(n) by {
    unfold timing.time_at(n)
    rational.minus_undoes_plus(n.plus(start), n.times(share))
    rational.commutes(n, start)
  }

  prove timing.time_at(whole(cycle + 1)) == slot.end().plus(n) by {
    rational.whole_numbers(cycle, 1)
    timing.advances(n, whole(1))
    rational.zero_and_one(share)
    rational.sum_regroups(start, n, share)
    rational.sum_regroups(start, share, n)
    rational.commutes(n, share)
  }
}

proof fn slot_lies_between_its_ends<T: Owned + Copy>(slot: Slot<T>, cycle: Int, outer: Timing) {
  spec n = whole(cycle)
  claim outer.nest(slot.timing(cycle)).times(whole_cycle(cycle))
    == outer.times(timeline.between(slot.start.value().plus(n), slot.end().plus(n)))

  slot_has_two_ends(slot, cycle)
  outer.nests_time(slot.timing(cycle), n)
  outer.nests_time(slot.timing(cycle), whole(cycle + 1))
}

// The item's cycle lies exactly on the slot.
proof fn slot_holds_its_cycle<T: Owned + Copy>(slot: Slot<T>, cycle: Int, instant: Instant) {
  spec n = whole(cycle)
  claim (slot.timing(cycle).locate(instant).cycle() == cycle)
    == (instant.is_past(slot.start.value().plus(n)) and not instant.is_past(slot.end().plus(n)))

  timing = slot.timing(cycle)
  slot_has_two_ends(slot, cycle)
  timing.locates_past(instant, n)
  timing.locates_past(instant, whole(cycle + 1))
  timeline.is_in_one_cycle(timing.locate(instant), cycle)
}

// A slot plays nothing outside its cycle, and nothing in a window that it doesn't touch.
proof fn slot_stays_in_place<T: Owned + Copy>(
  slot: Slot<T>,
  cycle: Int,
  window: Interval,
  sound: Sound<T>,
) {
  require not slot.start.value().is_below(whole(0)), not whole(1).is_below(slot.end())
  require window.holds(sound.instant)
  claim slot.plays(cycle, sound) == 0
    or (sound.instant.cycle() == cycle
      and slot.touches(window.start.minus(whole(cycle)), window.end.minus(whole(cycle))))

  n = whole(cycle)
  unfold slot.plays(cycle, sound)
  slot_holds_its_cycle(slot, cycle, sound.instant)
  if slot.plays(cycle, sound) != 0 {
    prove sound.instant.cycle() == cycle by {
      timeline.is_in_one_cycle(sound.instant, cycle)
      rational.sum_keeps_order(slot.start.value(), whole(0), n)
      rational.sum_keeps_order(whole(1), slot.end(), n)
      rational.whole_numbers(0, cycle)
      rational.whole_numbers(1, cycle)
    }

    rational.minus_undoes_plus(window.start, n)
    rational.minus_undoes_plus(window.end, n)
    rational.sum_keeps_order(window.start.minus(n), slot.end(), n)
    rational.sum_keeps_order(slot.start.value(), window.end.minus(n), n)
  }
}

proof fn one_more_slot<T: Owned + Copy>(slots: [Slot<T>], first: Int, at: Int, cycle: Int) {
  require 0 <= first <= at < slots.size
  claim every sound: Sound<T> {
    slots_play(slots[first..at + 1], cycle, sound)
      == slots_play(slots[first..at], cycle, sound) + slots[at].plays(cycle, sound)
  }
}

proof fn other_slots_are_silent<T: Owned + Copy>(
  slots: [Slot<T>],
  first: Int,
  after: Int,
  cycle: Int,
  timing: Timing,
  window: Interval,
) {
  spec own = timing.positions(window)

  require fill_a_cycle(slots), 0 <= first <= after <= slots.size
  require every i, slot in slots {
    (first <= i < after) == slot.touches(own.start.minus(whole(cycle)), own.end.minus(whole(cycle)))
  }

  claim every sound: Sound<T> {
    if window.holds(sound.instant) {
      slots_play(slots[first..after], cycle, located(sound, timing))
        == if timing.locate(sound.instant).cycle() == cycle {
          slots_play(slots, cycle, located(sound, timing))
        } else {
          0
        }
    }
  } by {
    inside = located(sound, timing)
    timing.positions_hold(window, sound.instant)
    slots_are_in_order(slots)
    prove every i, slot in slots {
      slot.plays(cycle, inside) == 0 or (inside.instant.cycle() == cycle and first <= i < after)
    } by {
      slot_stays_in_place(slot, cycle, own, inside)
    }

    // So the slots on either side add nothing.
    prove slots_play(slots[..first], cycle, inside) == 0
    prove slots_play(slots[after..], cycle, inside) == 0
  }
}

spec fn Variation.rounds(self) -> Timing {
  Timing { origin: whole(@start), length: whole(@period) }
}

// A round has one cycle of the changed pattern, and then the usual one.
proof fn round_has_two_parts<T: Owned + Copy>(variation: Variation<T>, timing: Timing, round: Int) {
  spec rounds = timing.nest(variation.rounds())
  spec first = variation.start + round * variation.period
  spec changed = timeline.between(whole(first), whole(first + 1))
  spec usual = timeline.between(whole(first + 1), whole(first + variation.period))
  claim every sound: Sound<T> {
    is_here = rounds.locate(sound.instant).cycle() == round
    is_changed = variation.changes(timing.locate(sound.instant).cycle())
    timing.times(changed).holds(sound.instant) == (is_here and is_changed)
      and timing.times(usual).holds(sound.instant) == (is_here and not is_changed)
  } by {
    timing.times_hold(changed, sound.instant)

    // The same goes for the rest of the round.
    timing.times_hold(usual, sound.instant)
    timing.nests_instant(variation.rounds(), sound.instant)
    round_in_own_time(variation, round, timing.locate(sound.instant))
  }
}

proof fn round_in_own_time<T: Owned + Copy>(variation: Variation<T>, round: Int, instant: Instant) {
  spec position = variation.rounds().locate(instant)
  spec first = variation.start + round * variation.period
  spec is_changed = variation.changes(instant.cycle())
  claim timeline.between(whole(first), whole(first + 1)).holds(instant)
    == (position.cycle() == round and is_changed)
  claim timeline.between(whole(first + 1), whole(first + variation.period)).holds(instant)
    == (position.cycle() == round and not is_changed)

  (rounds, period) = (variation.rounds(), variation.period)
  rational.whole_numbers(round, 1)
  prove rounds.time_at(whole(round)) == whole(first) by {
    rational.whole_numbers(round, period)
    rational.whole_numbers(variation.start, round * period)
  }

  prove rounds.time_at(whole(round + 1)) == whole(first + period) by {
    rounds.advances(whole(round), whole(1))
    rational.whole_numbers(1, period)
    rational.whole_numbers(first, period)
  }

  prove position.is_past(whole(round)) == (instant.cycle() >= first) by {
    rounds.locates_past(instant, whole(round))
    timeline.is_past_whole(instant, first)
  }

  prove position.is_past(whole(round + 1)) == (instant.cycle() >= first + period) by {
    rounds.locates_past(instant, whole(round + 1))
    timeline.is_past_whole(instant, first + period)
  }

  timeline.is_past_whole(instant, first + 1)
  rational.whole_numbers(first + 1, first)
  timeline.is_in_one_cycle(position, round)
  if first <= instant.cycle() < first + period {
    one_multiple_a_round(round, period, instant.cycle() - first)
  }
}

proof fn one_multiple_a_round(round: Int, period: Int, offset: Int) {
  require 0 <= offset < period
  claim ((round * period + offset) % period == 0) == (offset == 0)
}

spec fn Event.is_wanted(self, wanted: Wanted, span: Span) -> Bool {
  @is_visible_in(span) and (wanted == :all_events or @part.start.value() == @whole.start.value())
}

// Only a beginning shows the first instant of its event.
spec fn Sound.is_wanted(self, wanted: Wanted) -> Bool {
  wanted == :all_events or @instant == timeline.just_after(@whole.start)
}

spec fn Joined.is_for(self, pattern: Pattern<T>, span: Span, wanted: Wanted) -> Bool {
  identical(@pattern, pattern) and identical(@span, span) and @wanted == wanted
}

// This has a name of its own because a user's proof needs that if T holds a function.
spec fn Joined.is_played_by(self, voice: Integer, at: Size) -> Bool {
  opaque

  at < @events.size and @pattern.has_voice(voice.value(), @events[at].value)
}

proof fn sorting_loses_nothing<T: Owned + Copy>(search: Search<T>, sorted: [Piece<T>]) {
  require is_permutation(sorted, search.found)
  claim every piece in sorted { piece.is_from(search.pattern, search.span) }
  claim every sound: Sound<T> { pieces_shown(sorted, sound) == search.count(sound) } by {
    permutation_sum(sorted, search.found, piece => Int(piece.event.shows(sound)))
  }
}

proof fn one_more_piece<T: Owned + Copy>(pieces: [Piece<T>], at: Int) {
  require 0 <= at < pieces.size
  claim every sound: Sound<T> {
    pieces_shown(pieces[..at + 1], sound)
      == pieces_shown(pieces[..at], sound) + Int(pieces[at].event.shows(sound))
  }
}

proof fn one_more_event<T: Owned + Copy>(events: [Event<T>], event: Event<T>) {
  claim every sound: Sound<T> {
    times_shown(events + [event], sound) == times_shown(events, sound) + Int(event.shows(sound))
  } by {
    unfold times_shown(events + [event], sound)
    unfold times_shown(events, sound)
  }
}

proof fn beginnings_show_their_start<T: Owned + Copy>(
  events: [Event<T>],
  span: Span,
  sound: Sound<T>,
) {
  require every event in events { event.is_visible_in(span) }
  claim times_listed(events.filter(event => event.is_beginning()), sound)
    == times_shown(events, sound.at_start())

  unfold times_listed(events.filter(event => event.is_beginning()), sound)
  unfold times_shown(events, sound.at_start())
  prove every event in events {
    event.shows(sound.at_start()) == (event.is_beginning() and event.makes(sound))
  } by {
    event.part.start.equals_by_value(event.whole.start)
  }
}
