// Why a batch has just the beginnings before its remainder. Nothing here runs.

part of cycles

// Whether this is `long`, with a visible part that goes no further than `end`.
spec fn Event.is_cut_from(self, long: Event<T>, end: Fraction) -> Bool {
  identical(@whole, long.whole)
    and is_start_of(@part, long.part)
    and not end.value().is_below(@part.end.value())
}

spec fn times_listed_before<T: Owned + Copy>(
  events: [Event<T>],
  end: Fraction,
  sound: Sound<T>,
) -> Int {
  if sound.whole.start.is_below(end.value()) { times_listed(events, sound) } else { 0 }
}

proof fn listed_events_begin<T: Owned + Copy>(
  pattern: Pattern<T>,
  found: [Event<T>],
  window: Span,
) {
  require every sound: Sound<T> {
    times_listed(found, sound)
      == if window.holds(sound.at_start().instant) { pattern.plays(sound.at_start()) } else { 0 }
  }

  claim every event in found { pattern.begins_at(event.whole.start.value()) } by {
    instant = timeline.just_after(event.whole.start.value())
    sound = Sound { value: event.value, whole: event.whole.value(), instant }
    prove times_listed(found, sound) > 0
  }
}

proof fn one_more_listed<T: Owned + Copy>(events: [Event<T>], event: Event<T>) {
  claim every sound: Sound<T> {
    times_listed(events + [event], sound) == times_listed(events, sound) + Int(event.makes(sound))
  } by {
    unfold times_listed(events, sound)
  }
}
