// Works out how far a batch looks at a time, and where it stops.

part of cycles

// How many pieces a batch's search may hold, however small the batch and the pattern are.
const least_room = 1000

// Where the first beginning that doesn't fit starts. Those at the very start of the span always
// fit, since leaving one out would make the remainder the whole span again.
fn remainder_start<T: Owned + Copy>(found: [Event<T>], span: Span, limit: Limit) -> Fraction? {
  claim if result is some(start) {
    is_less(span.start, start) and any event in found { identical(event.whole.start, start) }
  }

  for at in limit..found.size {
    start = found[at].whole.start
    if span.start.is_before(start) { return start }
  }

  none
}

// The events that start before `end`, with their visible parts stopped there.
fn events_before<T: Owned + Copy>(take events: List<Event<T>>, end: Fraction) -> List<Event<T>> {
  claim every kept in result {
    any event in old events { kept.is_cut_from(event, end) }
  }

  claim every sound: Sound<T> {
    times_listed(result, sound) == times_listed_before(old events, end, sound)
  }

  var kept = List<Event<T>>()
  for done, event in take events {
    invariant every short in kept {
      any long in old events { short.is_cut_from(long, end) }
    }

    invariant every sound: Sound<T> {
      times_listed(kept, sound) == times_listed_before((old events)[..done], end, sound)
    }

    proof one_more_listed((old events)[..done], event)
    if event.whole.start.is_before(end) {
      part = cut_short(event.part, end)
      proof one_more_listed(kept, Event { ..event, part })
      kept.push(Event { ..event, part })
    }
  }

  kept
}
