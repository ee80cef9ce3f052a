// Puts the pieces that searches have found in order of time, and joins them into events.

part of cycles

// Whether a continuation is kept if there's no event before it to lengthen.
type Wanted = all_events | beginnings

// The events that have been joined so far, from searches of `pattern` inside `span`.
type Joined<T: Owned + Copy> {
  pattern: ProofOnly<Pattern<T>>,
  span: ProofOnly<Span>,
  wanted: Wanted,
  events: List<Event<T>> = [],

  // For each voice, the index of the last event to be cut off.
  unfinished: Map<Integer, Size> = Map(),
}
  claim every event in @events { event.is_wanted(@wanted, @span) }
  claim every voice, at in @unfinished { at < @events.size and @is_played_by(voice, at) }

fn Search.into_events(take self) -> List<Event<T>> {
  claim every event in result { event.is_visible_in(old @span) }
  claim every sound: Sound<T> { times_shown(result, sound) == (old self).count(sound) }

  var joined = Joined<T> { pattern: @pattern, span: proof_only(@span), wanted: :all_events }
  joined.extend(self)
  take joined.events
}

// Takes in a search of the time that comes next.
fn Joined.extend(edit self, take search: Search<T>) {
  proved require @is_for(search.pattern, @span, @wanted) and search.span.is_inside(@span)
  claim @is_for(old @pattern, old @span, old @wanted)
  claim every sound: Sound<T> {
    if sound.is_wanted(@wanted) {
      times_shown(@events, sound) == times_shown(old @events, sound) + (old search).count(sound)
    }
  }

  spec searched = search
  var pieces = take search.found
  sort_by_time(edit pieces)
  spec sorted = pieces
  proof sorting_loses_nothing(searched, sorted)
  for done, piece in take pieces {
    invariant every sound: Sound<T> {
      if sound.is_wanted(@wanted) {
        times_shown(@events, sound)
          == times_shown(old @events, sound) + pieces_shown(sorted[..done], sound)
      }
    }

    proof one_more_piece(sorted, done)

    // A user's proof needs this step if T is itself a pattern.
    prove piece.event.is_visible_in(searched.span) and searched.span.is_inside(@span)
    @add(piece)
  }
}

// A piece lengthens the event that it carries on from, if that's here.
fn Joined.add(edit self, take piece: Piece<T>) {
  proved require piece.is_from(@pattern, @span)
  claim @is_for(old @pattern, old @span, old @wanted)
  claim every sound: Sound<T> {
    if sound.is_wanted(@wanted) {
      times_shown(@events, sound)
        == times_shown(old @events, sound) + Int((old piece).event.shows(sound))
    }
  }

  Piece { voice, event } = take piece
  if @unfinished.get(voice) is some(at) and event.continues(@events[at]) {
    // A user's proof needs these two steps if T holds a function.
    prove @pattern.has_voice(voice.value(), event.value)
    prove @is_played_by(voice, at)
    prove @pattern.has_voice(voice.value(), @events[at].value)
    proof a_voice_has_one_value(@pattern, voice.value(), event.value, @events[at].value)
    lengthen(edit @events, at, event)
  } else if @wanted == :all_events or event.is_beginning() {
    if event.part.end != event.whole.end { @unfinished[voice] = @events.size }
    proof one_more_event(@events, event)
    @events.push(event)
  }
}

fn sort_by_time<T: Owned + Copy>(edit pieces: List<Piece<T>>) {
  claim is_permutation(pieces, old pieces)

  pieces.sort_with((a, b) => a.event.part.start.is_before(b.event.part.start))
}

fn lengthen<T: Owned + Copy>(edit events: List<Event<T>>, at: Size, next: Event<T>) {
  proved require at < events.size
  proved require next.follows_on(events[at]) and identical(next.value, events[at].value)
  claim events.size == old events.size
  claim identical(events, (old events).with_item_at(at, Event {
    ..old events[at],
    part: events[at].part,
  }))

  claim identical(events[at].part.start, old events[at].part.start)
  claim identical(events[at].part.end, next.part.end)
  claim every sound: Sound<T> {
    times_shown(events, sound) == times_shown(old events, sound) + Int(next.shows(sound))
  } by {
    prove Int(events[at].shows(sound))
      == Int((old events)[at].shows(sound)) + Int(next.shows(sound))
    count_with(old events, at, events[at], event => event.shows(sound))
  }

  events[at].part = Span(events[at].part.start, next.part.end)
}

fn Event.continues(self, earlier: Event<T>) -> Bool {
  claim result == @follows_on(earlier)

  proof @whole.start.equals_by_value(earlier.whole.start)
  proof @whole.end.equals_by_value(earlier.whole.end)
  proof @part.start.equals_by_value(earlier.part.end)
  @whole == earlier.whole and @part.start == earlier.part.end
}
