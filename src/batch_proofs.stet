// Why a batch has just the beginnings before its remainder. Nothing here runs.

part of cycles

// Whether this is `long`, with a visible part that goes no further than `end`.
spec fn Event.is_cut_from(self, long: Event<T>, end: Fraction) -> Bool {
  identical(@whole, long.whole)
    and is_start_of(@part, long.part)
    and not end.value().is_below(@part.end.value())
}

spec fn times_listed_before<T: Owned + Copy>(
  events: [Event<T>],
  end: Fraction,
  sound: Sound<T>,
) -> Int {
  if sound.whole.start.is_below(end.value()) { times_listed(events, sound) } else { 0 }
}

proof fn listed_events_begin<T: Owned + Copy>(
  pattern: Pattern<T>,
  found: [Event<T>],
  window: Span,
) {
  require every sound: Sound<T> {
    times_listed(found, sound)
      == if window.holds(sound.at_start().instant) { pattern.plays(sound.at_start()) } else { 0 }
  }

  claim every event in found { pattern.begins_at(event.whole.start.value()) } by {
    instant = timeline.just_after(event.whole.start.value())
    sound = Sound { value: event.value, whole: event.whole.value(), instant }
    prove times_listed(found, sound) > 0
  }
}

proof fn one_more_listed<T: Owned + Copy>(events: [Event<T>], event: Event<T>) {
  claim every sound: Sound<T> {
    times_listed(events + [event], sound) == times_listed(events, sound) + Int(event.makes(sound))
  } by {
    unfold times_listed(events, sound)
  }
}

spec fn Event.begins_in(self, span: Span) -> Bool {
  @part.start.value() == @whole.start.value() and @is_visible_in(span)
}

// Whether these are just the pattern's beginnings in their span.
spec fn Beginnings.are_those_of(self, pattern: Pattern<T>) -> Bool {
  every sound: Sound<T> {
    times_listed(@events, sound)
      == if @span.holds(sound.at_start().instant) { pattern.plays(sound.at_start()) } else { 0 }
  }
}

proof fn one_more_window<T: Owned + Copy>(
  pattern: Pattern<T>,
  found: Beginnings<T>,
  search: Search<T>,
) {
  require found.are_those_of(pattern), found.span.end.value() == search.span.start.value()
  require every sound: Sound<T> {
    search.count(sound) == if search.span.holds(sound.instant) { pattern.plays(sound) } else { 0 }
  }

  claim every sound: Sound<T> {
    first = sound.at_start()
    is_covered = first.instant.is_past(found.span.start.value())
      and not first.instant.is_past(search.span.end.value())
    times_listed(found.events, sound) + search.count(first)
      == if is_covered { pattern.plays(first) } else { 0 }
  } by {
    // A user's proof needs this step if T is itself a pattern.
    prove search.count(sound.at_start())
      == if search.span.holds(sound.at_start().instant) {
        pattern.plays(sound.at_start())
      } else {
        0
      }
  }
}

proof fn shows_its_start<T: Owned + Copy>(event: Event<T>, span: Span) {
  require event.is_visible_in(span)
  claim every sound: Sound<T> {
    event.shows(sound.at_start()) == (event.begins_in(span) and event.makes(sound))
  }
}

proof fn parts_are_not_listed<T: Owned + Copy>(events: [Event<T>], at: Int, part: Span) {
  require 0 <= at < events.size
  claim every sound: Sound<T> {
    times_listed(events.with_item_at(at, Event { ..events[at], part }), sound)
      == times_listed(events, sound)
  } by {
    count_with(events, at, Event { ..events[at], part }, event => event.makes(sound))
  }
}

// Whether `span` is the time that's been gone through, and then `rest`, which isn't empty.
spec fn Beginnings.comes_before(self, rest: Span, span: Span) -> Bool {
  @span.start.value() == span.start.value()
    and @span.end.value() == rest.start.value()
    and rest.end.value() == span.end.value()
    and rest.has_time()
}

proof fn stops_at_the_remainder<T: Owned + Copy>(
  pattern: Pattern<T>,
  found: Beginnings<T>,
  span: Span,
  remainder: Span,
) {
  require found.are_those_of(pattern),
    found.span.start.value() == span.start.value(),
    found.span.is_inside(span)
  require found.span.includes(remainder.start), remainder.end.value() == span.end.value()
  claim every sound: Sound<T> {
    first = sound.at_start()
    times_listed_before(found.events, remainder.start, sound)
      == if span.holds(first.instant) and not remainder.holds(first.instant) {
        pattern.plays(first)
      } else {
        0
      }
  }
}
