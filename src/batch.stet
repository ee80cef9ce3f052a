// Works out how far a batch looks at a time, and where it stops.

part of cycles

// Each window takes a batch this many times as far. The remainder wasn't in the windows before
// it, so the larger of these is the bound in rule 13 of NOTES.md.
const quick_growth = 4
const careful_growth = 2

// A batch grows quickly until it has filled more than one part in this many.
const nearly_empty = 4

// A window's search may hold this many pieces, and some more for each part that's playing and each
// event that the batch has.
const least_room = 1000
const room_for_each = 4

// Goes through a batch's span in adjoining windows. `rest` is the time that it hasn't searched yet.
type Lookahead { rest: Span, run: Run? = none }

// Windows in a row that keep growing, and have covered `distance` since `start`. `parts` says how
// many of the pattern's were playing then.
type Run { start: Fraction, distance: Fraction, parts: Int }

fn Lookahead.has_time_left(self) -> Bool {
  claim result == @rest.has_time()

  @rest.start.is_before(@rest.end)
}

// Searches the next window, for a batch that has `found` events so far.
fn Lookahead.search_next<T: Owned + Copy>(
  edit self,
  pattern: Pattern<T>,
  found: Size,
  limit: Limit,
) -> Search<T> {
  claim result.is_at_start_of(old @rest, pattern)
  claim identical(@rest.start, result.span.end) and identical(@rest.end, old @rest.end)

  search = @extend_run(pattern, found, limit) else @start_run(pattern)
  @rest = Span(search.span.end, @rest.end)
  search
}

// No remainder can start within the first stretch, so multiplying that keeps the work in proportion
// to how far the batch goes. It's the least that can be searched, so it gets all the room it needs.
fn Lookahead.start_run<T: Owned + Copy>(edit self, pattern: Pattern<T>) -> Search<T> {
  claim result.is_at_start_of(@rest, pattern) and identical(@rest, old @rest)

  Stretch { span: window, parts } = pattern.first_stretch(@rest)
  @run = Run { start: window.start, distance: window.duration(), parts }
  pattern.search(window)
}

// Returns none if there's no run yet, or if its next window has too much to hold at once.
fn Lookahead.extend_run<T: Owned + Copy>(
  edit self,
  pattern: Pattern<T>,
  found: Size,
  limit: Limit,
) -> Search<T>? {
  claim identical(@rest, old @rest)
  claim if result is some(search) { search.is_at_start_of(@rest, pattern) }

  edit run = @run else return none
  run.distance = run.distance.mul(Fraction(growth(found, limit)))
  window = cut_short(@rest, run.start.add(run.distance))
  room = least_room + room_for_each * (run.parts + found)
  pattern.search_with_room(window, :whole_span, room) catch OutOfRoom {} { return none }
}

fn growth(found: Size, limit: Limit) -> Int {
  if found * nearly_empty <= limit { quick_growth } else { careful_growth }
}

// Where the first beginning that doesn't fit starts. Those at the very start of the span always
// fit, since leaving one out would make the remainder the whole span again.
fn remainder_start<T: Owned + Copy>(found: [Event<T>], span: Span, limit: Limit) -> Fraction? {
  claim if result is some(start) {
    is_less(span.start, start) and any event in found { identical(event.whole.start, start) }
  }

  for at in limit..found.size {
    start = found[at].whole.start
    if span.start.is_before(start) { return start }
  }

  none
}

// The events that start before `end`, with their visible parts stopped there.
fn events_before<T: Owned + Copy>(take events: List<Event<T>>, end: Fraction) -> List<Event<T>> {
  claim every kept in result {
    any event in old events { kept.is_cut_from(event, end) }
  }

  claim every sound: Sound<T> {
    times_listed(result, sound) == times_listed_before(old events, end, sound)
  }

  var kept = List<Event<T>>()
  for done, event in take events {
    invariant every short in kept {
      any long in old events { short.is_cut_from(long, end) }
    }

    invariant every sound: Sound<T> {
      times_listed(kept, sound) == times_listed_before((old events)[..done], end, sound)
    }

    proof one_more_listed((old events)[..done], event)
    if event.whole.start.is_before(end) {
      part = cut_short(event.part, end)
      proof one_more_listed(kept, Event { ..event, part })
      kept.push(Event { ..event, part })
    }
  }

  kept
}
