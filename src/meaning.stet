// What a pattern plays, for claims to speak of. It's given one instant at a time, in the pattern's
// own time, so it knows nothing of spans, voices or pieces. Nothing here runs.

part of cycles

// An event with this value and this full extent, heard at this instant.
pub spec data Sound<T: Owned + Copy> { value: T, whole: Interval, instant: Instant }

// How many of the pattern's layers play this sound.
pub spec fn Pattern.plays(self, sound: Sound<T>) -> Int {
  opaque

  cycle = sound.instant.cycle()
  match @node {
    :repeated(value) => repeat_plays(value, sound)
    :stacked(layers) => layers_play(layers, sound)
    :divided(slots) => slots_play(slots, cycle, sound)
    :retimed(grid, inner) => inner.plays(located(sound, grid.value()))
    :reversed(inner) => inner.plays(mirrored(sound))
    :varied(variation) => variation.plays(sound)
    :masked(mask) => mask.plays(sound)
    :combined(combination) => combination.plays(sound)
  }
}

spec fn repeat_plays<T: Owned + Copy>(value: T, sound: Sound<T>) -> Int {
  if identical(sound.value, value) and sound.whole == whole_cycle(sound.instant.cycle()) {
    1
  } else {
    0
  }
}

spec fn layers_play<T: Owned + Copy>(layers: [Pattern<T>], sound: Sound<T>) -> Int {
  layers.sum(layer => layer.plays(sound))
}

spec fn slots_play<T: Owned + Copy>(slots: [Slot<T>], cycle: Int, sound: Sound<T>) -> Int {
  slots.sum(slot => slot.plays(cycle, sound))
}

// In cycle n, a slot holds its item's own cycle n, and shows nothing else of it.
spec fn Slot.plays(self, cycle: Int, sound: Sound<T>) -> Int {
  inside = located(sound, @timing(cycle))
  if inside.instant.cycle() == cycle { @item.plays(inside) } else { 0 }
}

spec fn Slot.timing(self, cycle: Int) -> Timing {
  origin = whole(cycle).plus(@start.value()).minus(whole(cycle).times(@share.value()))
  Timing { origin, length: @share.value() }
}

spec fn Variation.changes(self, cycle: Int) -> Bool { (cycle - @start) % @period == 0 }

spec fn Variation.plays(self, sound: Sound<T>) -> Int {
  if @changes(sound.instant.cycle()) { @changed.plays(sound) } else { @usual.plays(sound) }
}

// Whether the pattern shows this value, begun or continued, at the instant when `time` starts.
// `extent_is_possible` proves that the list leaves out no event.
spec fn Pattern.plays_at(self, time: Rational, value: T) -> Bool {
  opaque

  instant = timeline.just_after(time)
  any extent in @possible_extents(instant) { @plays(Sound { value, whole: extent, instant }) > 0 }
}

spec fn Pattern.is_heard_at(self, time: Rational) -> Bool {
  opaque

  any value: T { @plays_at(time, value) }
}

spec fn Mask.keeps(self, start: Rational) -> Bool { @second.is_heard_at(start) != @is_opposite }

spec fn Mask.plays(self, sound: Sound<T>) -> Int {
  if @keeps(sound.whole.start) { @main.plays(sound) } else { 0 }
}

// Whether an event that starts at `start` meets this column.
spec fn Combination.meets(self, start: Rational, column: Size) -> Bool {
  if @second.is_heard_at(start) { @second.plays_at(start, column) } else { column == @columns - 1 }
}

spec fn Combination.holds(self, cell: Int, value: T) -> Bool {
  0 <= cell < @cells.size and @cells[cell] is some(own) and identical(own, value)
}

// How many of the meetings of an event in this row give this value.
spec fn Combination.gives(self, row: Int, start: Rational, value: T) -> Int {
  @columns_give(@columns, row, start, value)
}

spec fn Combination.columns_give(self, count: Size, row: Int, start: Rational, value: T) -> Int {
  opaque

  if count == 0 { return 0 }
  column = count - 1
  @columns_give(column, row, start, value)
    + Int(@meets(start, column) and @holds(row * @columns + column, value))
}

// Each event of the main pattern is played once for each of its meetings.
spec fn Combination.plays(self, sound: Sound<T>) -> Int { @rows_play(@rows, sound) }

spec fn Combination.rows_play(self, count: Size, sound: Sound<T>) -> Int {
  opaque

  if count == 0 { return 0 }
  row = count - 1
  @rows_play(row, sound)
    + @main.plays(sound.with_number(row)) * @gives(row, sound.whole.start, sound.value)
}

spec fn Sound.with_number(self, number: Size) -> Sound<Int> {
  Sound { value: number, whole: @whole, instant: @instant }
}

// The same sound, with its times counted in the timing's own cycles.
spec fn located<T: Owned + Copy>(sound: Sound<T>, timing: Timing) -> Sound<T> {
  Sound { ..sound, whole: timing.positions(sound.whole), instant: timing.locate(sound.instant) }
}

// The same sound, mirrored about the cycle that it's heard in.
spec fn mirrored<T: Owned + Copy>(sound: Sound<T>) -> Sound<T> {
  located(sound, timeline.mirror(sound.instant.cycle()))
}

// The same event, heard as it begins.
pub spec fn Sound.at_start(self) -> Sound<T> {
  Sound { ..self, instant: Instant { time: @whole.start, is_just_after: true } }
}

// Whether one of the pattern's events begins at this time.
pub spec fn Pattern.begins_at(self, time: Rational) -> Bool {
  opaque

  any sound: Sound<T> { sound.whole.start == time and @plays(sound.at_start()) > 0 }
}

// Whether the event has this sound's value and full extent.
pub spec fn Event.makes(self, sound: Sound<T>) -> Bool {
  identical(@value, sound.value) and @whole.value() == sound.whole
}

pub spec fn Event.shows(self, sound: Sound<T>) -> Bool {
  @makes(sound) and @part.holds(sound.instant)
}

// How many of the events have this sound's value and full extent.
pub spec fn times_listed<T: Owned + Copy>(events: [Event<T>], sound: Sound<T>) -> Int {
  opaque

  events.count(event => event.makes(sound))
}

// How many of those are visible at the sound's instant.
pub spec fn times_shown<T: Owned + Copy>(events: [Event<T>], sound: Sound<T>) -> Int {
  opaque

  events.count(event => event.shows(sound))
}
