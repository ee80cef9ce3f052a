fn note(name: Str) -> Pattern<Text> { repeat<Text>(name) }

// Writes each event as "a 0..1", or as "a 0..1/2 of 0..1" if only a part of it is visible.
fn shown(pattern: Pattern<Text>, start: Fraction, end: Fraction) -> Text {
  pattern.query(Span(start, end))
    .map(event => {
      rest = if event.part == event.whole { "" } else { " of {event.whole}" }
      "{event.value} {event.part}{rest}"
    })
    .join(", ")
}

test "a value repeats in every cycle, before zero too" {
  expect shown(note("a"), "-1", "2") == "a -1..0, a 0..1, a 1..2"
}

test "an event that's cut by the span keeps its full extent" {
  expect shown(note("a"), "1/2", "5/4") == "a 1/2..1 of 0..1, a 1..5/4 of 1..2"
}

test "a beginning is told from a continuation" {
  span = Span("1/2", "5/4")
  expect note("a").query(span).map(event => event.is_beginning()) == [false, true]
  expect note("a").beginnings(span).map(event => event.whole) == [Span.cycle(1)]
}

test "silence and an empty span have no events" {
  expect shown(silence(), "0", "4") == ""
  expect shown(note("a"), "0", "0") == "" and shown(note("a"), "1/2", "1/2") == ""
}

test "layers play together, in order of time and then of layer" {
  layers = stack([note("b"), note("a"), note("a")])
  expect shown(layers, "0", "2") == "b 0..1, a 0..1, a 0..1, b 1..2, a 1..2, a 1..2"
}
