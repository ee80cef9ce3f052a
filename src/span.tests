test "a span has its start but not its end" {
  span = Span("-1/2", "3/4")
  expect span.has("-1/2") and span.has("0") and not span.has("3/4") and not span.has("-1")
  expect span.duration() == "5/4"
  expect "{span}" == "-1/2..3/4"
}

test "spans overlap only where they share some time" {
  expect Span("0", "1").overlap(Span("1/3", "2")) == Span("1/3", "1")
  expect Span("0", "1").overlap(Span("1", "2")) is none
  expect Span("0", "1").overlap(Span("1/2", "1/2")) is none
}

test "any Int numbers a cycle" {
  expect Span.cycle(-1) == Span("-1", "0")
  expect Span.cycle(Int.max_value()).end == "9223372036854775808"
}

test "the span between two times takes them in either order" {
  expect Span.between("3/4", "-1/2") == Span("-1/2", "3/4")
  expect Span.between("-1/2", "3/4") == Span("-1/2", "3/4")
}
