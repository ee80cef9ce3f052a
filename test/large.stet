// Runs long queries, long sequences and deep nesting through a real build.

import cycles { Fraction, Span }

fn ensure(is_true: Bool, what: Str) {
  if not is_true { panic("wrong answer for {what}") }
}

fn long_query() {
  events =
    cycles.steps([1, 2, 3, 4, 5]).every_nth(3, bar => bar.reversed()).query(Span("0", "200000"))
  ensure(events.size == 1_000_000, "the size of a long query")
  ensure(events.last()?.whole == Span("999999/5", "200000"), "the end of a long query")
}

// Seven notes in a bar never line up with 120 frames.
fn hour_of_frames() {
  tune = cycles.repeat(0).fast("7").reversed()
  var begun = 0
  for frame in 0..120 * 3600 {
    begun += tune.beginnings(Span(Fraction(frame, 120), Fraction(frame + 1, 120))).size
  }

  ensure(begun == 7 * 3600, "an hour of frames")
}

// This would take hours if each query looked at every step.
fn long_sequence() {
  size = 200_000
  tune = cycles.steps(List.filled_by(size, step => step))
  for step in 0..size {
    events = tune.query(Span(Fraction(step, size), Fraction(step + 1, size)))
    ensure(events.map(event => event.value) == [step], "a step of a long sequence")
  }
}

fn deep_nesting() {
  var layers = cycles.silence<Int>()
  for layer in 0..10_000 {
    layers = cycles.stack([layers, cycles.repeat(layer)]).reversed()
  }

  values = layers.map(layer => layer + 1).query(Span.cycle(0)).map(event => event.value)
  ensure(values == List.filled_by(10_000, layer => layer + 1), "deep nesting")
}

fn main() {
  long_query()
  hour_of_frames()
  long_sequence()
  deep_nesting()
}
