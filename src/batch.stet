// Works out where a batch of beginnings stops.

part of cycles

// Where the first beginning that doesn't fit starts. Those at the very start of the span always
// fit, since leaving one out would make the remainder the whole span again.
fn remainder_start<T: Owned + Copy>(found: [Event<T>], span: Span, limit: Limit) -> Fraction? {
  for at in limit..found.size {
    if span.start.is_before(found[at].part.start) { return found[at].part.start }
  }

  none
}

// The events that start before `end`, with their visible parts stopped there.
fn events_before<T: Owned + Copy>(take events: List<Event<T>>, end: Fraction) -> List<Event<T>> {
  var kept = List<Event<T>>()
  for event in take events {
    if event.part.start.is_before(end) {
      part = cut_short(event.part, end)
      kept.push(Event { ..event, part })
    }
  }

  kept
}
