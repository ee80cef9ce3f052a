// Why a batch has just the beginnings before its remainder. Nothing here runs.

part of cycles

// Whether this is `long`, with a visible part that goes no further than `end`.
spec fn Event.is_cut_from(self, long: Event<T>, end: Fraction) -> Bool {
  identical(@whole, long.whole)
    and is_start_of(@part, long.part)
    and not end.value().is_below(@part.end.value())
}

spec fn times_listed_before<T: Owned + Copy>(
  events: [Event<T>],
  end: Fraction,
  sound: Sound<T>,
) -> Int {
  if sound.whole.start.is_below(end.value()) { times_listed(events, sound) } else { 0 }
}

proof fn one_more_listed<T: Owned + Copy>(events: [Event<T>], event: Event<T>) {
  claim every sound: Sound<T> {
    times_listed(events + [event], sound) == times_listed(events, sound) + Int(event.makes(sound))
  } by {
    unfold times_listed(events, sound)
  }
}

// Whether `rest` is what's left of `span`, after some of its time or none.
spec fn is_end_of(rest: Span, span: Span) -> Bool {
  rest.end.value() == span.end.value() and rest.is_inside(span)
}

// Whether this is a full search of the pattern, in a window at the start of `rest`.
spec fn Search.is_at_start_of(self, rest: Span, pattern: Pattern<T>) -> Bool {
  is_start_of(@span, rest) and @is_of(pattern, @span, :whole_span)
}

// Whether these list just the pattern's beginnings in `span` that come before `end`.
spec fn are_beginnings_before<T: Owned + Copy>(
  events: [Event<T>],
  pattern: Pattern<T>,
  span: Span,
  end: Fraction,
) -> Bool {
  every sound: Sound<T> {
    first = sound.at_start()
    times_listed(events, sound)
      == if span.holds(first.instant) and sound.whole.start.is_below(end.value()) {
        pattern.plays(first)
      } else {
        0
      }
  }
}

proof fn listed_at_their_start<T: Owned + Copy>(events: [Event<T>], span: Span) {
  require every event in events { event.is_wanted(:beginnings, span) }
  claim every sound: Sound<T> {
    times_listed(events, sound) == times_shown(events, sound.at_start())
  } by {
    unfold times_listed(events, sound)
    prove every event in events { event.shows(sound.at_start()) == event.makes(sound) }
  }
}

proof fn one_more_window<T: Owned + Copy>(
  earlier: Joined<T>,
  search: Search<T>,
  found: Joined<T>,
  pattern: Pattern<T>,
  span: Span,
) {
  require earlier.is_for(pattern, span, :beginnings), found.is_for(pattern, span, :beginnings)
  require search.is_of(pattern, search.span, :whole_span), search.span.is_inside(span)
  require are_beginnings_before(earlier.events, pattern, span, search.span.start)
  require every sound: Sound<T> {
    if sound.is_wanted(:beginnings) {
      times_shown(found.events, sound) == times_shown(earlier.events, sound) + search.count(sound)
    }
  }

  claim are_beginnings_before(found.events, pattern, span, search.span.end)

  listed_at_their_start(earlier.events, span)
  listed_at_their_start(found.events, span)

  // A user's proof needs this step if T is itself a pattern.
  prove every sound: Sound<T> {
    first = sound.at_start()
    times_listed(found.events, sound)
      == times_listed(earlier.events, sound)
        + if search.span.holds(first.instant) { pattern.plays(first) } else { 0 }
  }
}

proof fn listed_events_begin<T: Owned + Copy>(
  found: [Event<T>],
  pattern: Pattern<T>,
  span: Span,
  end: Fraction,
) {
  require are_beginnings_before(found, pattern, span, end)
  claim every event in found {
    pattern.begins_at(event.whole.start.value()) and is_less(event.whole.start, end)
  } by {
    instant = timeline.just_after(event.whole.start.value())
    sound = Sound { value: event.value, whole: event.whole.value(), instant }
    prove times_listed(found, sound) > 0
  }
}

proof fn stops_at_the_remainder<T: Owned + Copy>(
  found: [Event<T>],
  pattern: Pattern<T>,
  span: Span,
  end: Fraction,
  remainder: Span,
) {
  require are_beginnings_before(found, pattern, span, end)
  require is_end_of(remainder, span), is_less(remainder.start, end)
  claim every sound: Sound<T> {
    first = sound.at_start()
    times_listed_before(found, remainder.start, sound)
      == if span.holds(first.instant) and not remainder.holds(first.instant) {
        pattern.plays(first)
      } else {
        0
      }
  }
}
