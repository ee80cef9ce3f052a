// Endless repeating patterns of any value, queried over spans of exact fractional time.

pub module

part src/batch
part src/batch_proofs
part src/combination
part src/joining
part src/meaning
part src/meeting
part src/meeting_proofs
part src/node
part src/query
part src/query_proofs
part src/rounds
part src/shape
part src/slots
part src/step

import ./src/fraction { is_less }
import ./src/grid { Cycles, Grid, Place }
import ./src/integer { Integer }
import ./src/rational { whole }
import ./src/span { cut_short, is_start_of }
import ./src/timeline { Timing, whole_cycle }

pub type Fraction = fraction.Fraction

// A fraction above zero. `Positive.of(x)` returns none for any other.
pub type Positive = fraction.Positive

pub type Span = span.Span

// These are only for claims. A Fraction stands for a Rational, and a Span for an Interval.
pub type Rational = rational.Rational
pub type Interval = timeline.Interval
pub type Instant = timeline.Instant

// A number of cycles after which a variation comes round again.
pub type Period = Int where it >= 1

// How many events a player has room for.
pub type Limit = Int where it >= 1

// A timeline that goes on forever in both directions. Time is counted in cycles, and cycle n runs
// from n to n + 1. A pattern never changes, and copying one is cheap.
pub type Pattern<T: Owned + Copy> {
  node: Frozen<Node<T>>,

  // Each `repeat` in the description is a voice, which plays one event at a time. A query numbers
  // them, to tell the pieces of one event from equal events in other layers. Patterns share their
  // parts, so the count can outgrow an Int.
  voices: Integer,
}
  claim if @node is :reversed(inner) { inner.node is not :reversed(..) and @voices == inner.voices }
  claim @node.has_one_timing()
  claim @voices.value() == @node.voice_count() and @voices.value() >= 0
  claim if @node is :divided(slots) { fill_a_cycle(slots) }

// `whole` is the event's full extent, and `part` is what's visible of it.
pub data Event<T: Owned + Copy> { value: T, whole: Span, part: Span }

// Whether the event begins here. If not, this part continues it.
pub fn Event.is_beginning(self) -> Bool {
  claim result == (@part.start.value() == @whole.start.value())

  proof @part.start.equals_by_value(@whole.start)
  @part.start == @whole.start
}

// Prints as "kick 0..1", or as "kick 0..1/2 of 0..1" if only a part is visible.
pub Event<T: Owned + Copy + Shown> is Shown {
  fn text(self) -> Text {
    if @part == @whole { "{@value} {@whole}" } else { "{@value} {@part} of {@whole}" }
  }
}

// Whether the visible part isn't empty, and lies inside both the full extent and `span`.
pub spec fn Event.is_visible_in(self, span: Span) -> Bool {
  @part.has_time() and @part.is_inside(@whole) and @part.is_inside(span)
}

// Some of a span's beginnings, and the span to ask about next. That's none if nothing was left out.
pub data Batch<T: Owned + Copy> { events: List<Event<T>>, remainder: Span? }

// One event in each cycle, which lasts the whole cycle.
pub fn repeat<T: Owned + Copy>(take value: T) -> Pattern<T> {
  claim every sound: Sound<T> { result.plays(sound) == repeat_plays(old value, sound) }

  from_node(:repeated(value))
}

// No events at all. Among other patterns, it's a rest.
pub fn silence<T: Owned + Copy>() -> Pattern<T> {
  claim every sound: Sound<T> { result.plays(sound) == 0 }

  stack<T>([])
}

// Divides each cycle equally among some values.
pub fn steps<T: Owned + Copy>(values: [T]) -> Pattern<T> {
  sequence(values.map(value => repeat(value)))
}

// Divides each cycle equally among some patterns. Each plays one cycle of its own in its slot.
pub fn sequence<T: Owned + Copy>(items: [Pattern<T>]) -> Pattern<T> {
  claim result.node is :divided(slots) and slots.size == items.size and every i, slot in slots {
    identical(slot.item, items[i]) and slot.share.value() == slots[0].share.value()
  }

  one = Positive(Fraction(1))
  weighted(items.map(item => (one, item)))
}

// Like `sequence`, but each item's slot is in proportion to its weight.
pub fn weighted<T: Owned + Copy>(items: [(Positive, Pattern<T>)]) -> Pattern<T> {
  claim result.node is :divided(slots) and slots.size == items.size and every i, slot in slots {
    identical(slot.item, items[i].1)
      and slot.share.value() == items[i].0.value().over(total_weight(items))
  }

  from_node(:divided(weighted_slots(items)))
}

// Plays one item in each cycle, in turn. Each goes on from where its last turn stopped.
pub fn alternate<T: Owned + Copy>(items: [Pattern<T>]) -> Pattern<T> {
  if items.is_empty() { silence() } else { sequence(items).slow(Fraction(items.size)) }
}

// Plays all the layers at once.
pub fn stack<T: Owned + Copy>(layers: [Pattern<T>]) -> Pattern<T> {
  claim every sound: Sound<T> { result.plays(sound) == layers_play(layers, sound) }

  from_node(:stacked(copy layers))
}

// Fits `factor` cycles of the pattern into each cycle.
pub fn Pattern.fast(self, factor: Positive) -> Pattern<T> {
  claim result.retimes(self, timeline.squeeze(factor.value()))

  @slow(Fraction(1).div(factor))
}

// Stretches each cycle of the pattern over `factor` cycles.
pub fn Pattern.slow(self, factor: Positive) -> Pattern<T> {
  claim result.retimes(self, timeline.stretch(factor.value()))

  @retimed(Grid(Fraction(0), factor))
}

// Makes everything happen sooner, by a number of cycles.
pub fn Pattern.early(self, shift: Fraction) -> Pattern<T> {
  claim result.retimes(self, timeline.delay(shift.value().negated()))

  @late(shift.neg())
}

// Makes everything happen later, by a number of cycles.
pub fn Pattern.late(self, shift: Fraction) -> Pattern<T> {
  claim result.retimes(self, timeline.delay(shift.value()))

  @retimed(Grid(shift, Fraction(1)))
}

// Plays each cycle backward. The cycles themselves stay in order.
pub fn Pattern.reversed(self) -> Pattern<T> {
  claim every sound: Sound<T> { result.plays(sound) == @plays(mirrored(sound)) } by {
    mirroring_undoes_itself(sound)
  }

  if @node is :reversed(inner) { inner } else { from_node(:reversed(self)) }
}

// Plays a changed version in the last of every `period` cycles, so a period of 3 changes the cycles
// 2, 5, 8 and so on. To choose other cycles, pass one of them as `including`.
//
// `change` is called once, here, and is given the whole pattern.
pub fn Pattern.every_nth<T: Owned + Copy, E>(
  self,
  period: Period,
  change: fn(Pattern<T>) -> Pattern<T> fails E,
  including: Int = -1,
) -> Pattern<T> fails E {
  claim if succeeds and change(self) returns version {
    every sound: Sound<T> {
      result.plays(sound)
        == if (sound.instant.cycle() - including) % period == 0 {
          version.plays(sound)
        } else {
          @plays(sound)
        }
    }
  }

  changed = change(self)
  if period == 1 { return changed }
  from_node(:varied(Variation { start: including, period, changed, usual: self }))
}

// Changes each value, and keeps the timing.
//
// `change` is called here, for each value in the description, and not at each query. Both versions
// of each `every_nth` are visited, so map a pattern before you give it a long chain of those.
pub fn Pattern.map<T: Owned + Copy, U: Owned + Copy, E>(
  self,
  change: fn(T) -> U fails E,
) -> Pattern<U> fails E {
  claim if succeeds { result.voices.value() == @voices.value() }

  match @node {
    :repeated(value) => repeat(change(value))
    :combined(combination) => combination.map(change)
    else => @with_parts(part => part.map(change), keeps_voices: () => true)
  }
}

// Turns the events whose values fail a test into rests. Nothing moves.
//
// `passes` is called here, for each value in the description, just as `map` calls its function.
pub fn Pattern.keep<T: Owned + Copy, E>(self, passes: fn(T) -> Bool fails E) -> Pattern<T> fails E {
  match @node {
    :repeated(value) => if passes(value) { self } else { silence() }
    :combined(combination) => combination.keep(passes)
    else => @with_parts(part => part.keep(passes), keeps_voices: () => false)
  }
}

// Gives an event for each meeting of one of this pattern's events with one of `second`'s. An event
// meets whatever is visible in `second` at the instant when its own full extent starts, and keeps
// its own timing. If it meets nothing it's dropped.
//
// `join` is called here, for each pair of values in the two descriptions, even if they never meet.
pub fn Pattern.combine<T: Owned + Copy, U: Owned + Copy, V: Owned + Copy, E>(
  self,
  second: Pattern<U>,
  join: fn(T, U) -> V fails E,
) -> Pattern<V> fails E {
  @combined(second, join, none)
}

// Like `combine`, but an event that meets nothing meets `fallback` instead, so none is dropped.
//
// This isn't an optional argument of `combine`, because `second` may hold optionals, and then a
// fallback of none couldn't be told from having no fallback.
pub fn Pattern.combine_or<T: Owned + Copy, U: Owned + Copy, V: Owned + Copy, E>(
  self,
  second: Pattern<U>,
  join: fn(T, U) -> V fails E,
  fallback: U,
) -> Pattern<V> fails E {
  @combined(second, join, some(fallback))
}

// Keeps the events that meet anything in `second`. An event meets whatever is visible there at the
// instant when its own full extent starts.
pub fn Pattern.mask<T: Owned + Copy, U: Owned + Copy>(self, second: Pattern<U>) -> Pattern<T> {
  claim if second.rhythm() returns gate {
    every sound: Sound<T> {
      result.plays(sound) == if gate.is_heard_at(sound.whole.start) { @plays(sound) } else { 0 }
    }
  }

  gate = second.rhythm()

  // Nothing is left, so a query can skip it all.
  if gate.holds_no_value() {
    proof no_voice_is_never_heard(gate)
    return silence()
  }

  from_node(:masked(Mask { main: self, second: gate, is_opposite: false }))
}

// Keeps just the events that `mask` drops.
pub fn Pattern.opposite_mask<T: Owned + Copy, U: Owned + Copy>(
  self,
  second: Pattern<U>,
) -> Pattern<T> {
  claim if second.rhythm() returns gate {
    every sound: Sound<T> {
      result.plays(sound) == if gate.is_heard_at(sound.whole.start) { 0 } else { @plays(sound) }
    }
  }

  from_node(:masked(Mask { main: self, second: second.rhythm(), is_opposite: true }))
}

// The events that touch a span, ordered by where their visible parts start. Those that start
// together are in the order of their layers. An empty span has none.
pub fn Pattern.query(self, span: Span) -> List<Event<T>> {
  claim every event in result { event.is_visible_in(span) }

  // At each instant of the span, the events are just those that the pattern plays.
  claim every sound: Sound<T> {
    times_shown(result, sound) == if span.holds(sound.instant) { @plays(sound) } else { 0 }
  }

  @search(span).into_events()
}

// The events that begin in a span, which are the ones for a player to start.
pub fn Pattern.beginnings(self, span: Span) -> List<Event<T>> {
  claim every event in result { span.includes(event.whole.start) }
  claim every event in result { event.is_beginning() and event.is_visible_in(span) }

  // An event is listed once for each layer that plays its first instant, if that's in the span.
  claim every sound: Sound<T> {
    times_listed(result, sound)
      == if span.holds(sound.at_start().instant) { @plays(sound.at_start()) } else { 0 }
  } by {
    beginnings_show_their_start(@query(span), span, sound)
  }

  @query(span).filter(event => event.is_beginning())
}

// The earliest beginnings in a span, up to a limit. The remainder starts at the first that was left
// out, and no visible part goes past that.
//
// Beginnings that start together are never split, so a batch may be short, or even empty. If more
// than `limit` are at the very start of the span, the batch is just those, and is over the limit.
pub fn Pattern.batch(self, span: Span, limit: Limit) -> Batch<T> {
  claim every event in result.events { event.is_beginning() and event.is_visible_in(span) }

  // A player's loop always moves on, and to a time at which something begins.
  claim if result.remainder is some(rest) {
    is_less(span.start, rest.start)
      and rest.has_time()
      and identical(rest.end, span.end)
      and @begins_at(rest.start.value())
      and every event in result.events { not is_less(rest.start, event.part.end) }
  }

  // The events are just those that begin before the remainder.
  claim every sound: Sound<T> {
    first = sound.at_start()
    is_left_out = result.remainder is some(rest) and rest.holds(first.instant)
    times_listed(result.events, sound)
      == if span.holds(first.instant) and not is_left_out { @plays(first) } else { 0 }
  }

  var found = Joined<T> { pattern: proof_only(self), span: proof_only(span), wanted: :beginnings }
  var lookahead = Lookahead { rest: span }
  while lookahead.has_time_left() {
    invariant found.is_for(self, span, :beginnings) and is_end_of(lookahead.rest, span)
    invariant are_beginnings_before(found.events, self, span, lookahead.rest.start)

    search = lookahead.search_next(self, found.events.size, limit)
    spec (earlier, searched) = (found, search)
    found.extend(search)
    proof one_more_window(earlier, searched, found, self, span)
    if remainder_start(found.events, span, limit) is some(start) {
      remainder = Span(start, span.end)
      proof listed_events_begin(found.events, self, span, searched.span.end)
      proof stops_at_the_remainder(found.events, self, span, searched.span.end, remainder)
      return Batch { events: events_before(found.events, start), remainder }
    }
  }

  Batch { events: found.events, remainder: none }
}
