// Works out how far a batch looks at a time, and where it stops.

part of cycles

// How many pieces a batch's search may hold, however small the batch and the pattern are.
const least_room = 1000

// The beginnings in `span`, which is the time that a batch has been through so far, in order.
type Beginnings<T: Owned + Copy> {
  span: Span,
  events: List<Event<T>> = [],

  // For each voice, the index of the last of them to be cut off.
  unfinished: Map<Integer, Size> = Map(),
}
  claim every _, at in @unfinished { at < @events.size }
  claim every event in @events { event.begins_in(@span) }

// Takes in a search of the time that comes next. A piece that isn't a beginning lengthens the one
// that it carries on from, if that's here, and isn't kept.
fn Beginnings.extend(edit self, take search: Search<T>) {
  require search.span.start == @span.end
  claim @span.start.value() == (old self).span.start.value()
  claim @span.end.value() == (old search).span.end.value()
  claim every sound: Sound<T> {
    times_listed(@events, sound)
      == times_listed(old @events, sound) + (old search).count(sound.at_start())
  }

  proof search.span.start.equals_by_value(@span.end)
  @span = Span(@span.start, search.span.end)
  spec searched = search
  var pieces = take search.found
  sort_by_time(edit pieces)
  spec sorted = pieces
  proof sorting_loses_nothing(searched, sorted)
  for done, Piece { voice, event } in take pieces {
    invariant every _, at in @unfinished { at < @events.size }
    invariant every kept in @events { kept.begins_in(@span) }
    invariant every sound: Sound<T> {
      times_listed(@events, sound)
        == times_listed(old @events, sound) + pieces_shown(sorted[..done], sound.at_start())
    }

    proof one_more_piece(sorted, done)

    // A user's proof needs these steps, and those below, if T is itself a pattern.
    prove event.is_visible_in(searched.span) and searched.span.is_inside(@span)
    proof shows_its_start(event, @span)
    if event.is_beginning() {
      if event.part.end != event.whole.end { @unfinished[voice] = @events.size }
      proof one_more_listed(@events, event)
      prove event.begins_in(@span)
      @events.push(event)
    } else if @unfinished.get(voice) is some(at) and event.continues(@events[at]) {
      part = Span(@events[at].part.start, event.part.end)
      proof parts_are_not_listed(@events, at, part)
      spec earlier = @events
      @events[at].part = part
      prove @events[at].begins_in(@span)
      prove every i, kept in @events { i == at or identical(kept, earlier[i]) }
    }
  }
}

// Where the first beginning that doesn't fit starts. Those at the very start of the span always
// fit, since leaving one out would make the remainder the whole span again.
fn remainder_start<T: Owned + Copy>(found: [Event<T>], span: Span, limit: Limit) -> Fraction? {
  claim if result is some(start) {
    is_less(span.start, start) and any event in found { identical(event.whole.start, start) }
  }

  for at in limit..found.size {
    start = found[at].whole.start
    if span.start.is_before(start) { return start }
  }

  none
}

// The events that start before `end`, with their visible parts stopped there.
fn events_before<T: Owned + Copy>(take events: List<Event<T>>, end: Fraction) -> List<Event<T>> {
  claim every kept in result {
    any event in old events { kept.is_cut_from(event, end) }
  }

  claim every sound: Sound<T> {
    times_listed(result, sound) == times_listed_before(old events, end, sound)
  }

  var kept = List<Event<T>>()
  for done, event in take events {
    invariant every short in kept {
      any long in old events { short.is_cut_from(long, end) }
    }

    invariant every sound: Sound<T> {
      times_listed(kept, sound) == times_listed_before((old events)[..done], end, sound)
    }

    proof one_more_listed((old events)[..done], event)
    if event.whole.start.is_before(end) {
      part = cut_short(event.part, end)
      proof one_more_listed(kept, Event { ..event, part })
      kept.push(Event { ..event, part })
    }
  }

  kept
}
