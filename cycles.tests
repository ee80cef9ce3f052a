fn note(name: Str) -> Pattern<Text> { repeat<Text>(name) }

fn notes(names: Str) -> Pattern<Text> { steps(names.words().map(name => Text(name))) }

fn shown(pattern: Pattern<Text>, start: Fraction, end: Fraction) -> Text {
  pattern.query(Span(start, end)).map(event => "{event}").join(", ")
}

test "a value repeats in every cycle, before zero too" {
  expect shown(note("a"), "-1", "2") == "a -1..0, a 0..1, a 1..2"
}

test "an event that's cut by the span keeps its full extent" {
  expect shown(note("a"), "1/2", "5/4") == "a 1/2..1 of 0..1, a 1..5/4 of 1..2"
}

test "a beginning is told from a continuation" {
  span = Span("1/2", "5/4")
  expect note("a").query(span).map(event => event.is_beginning()) == [false, true]
  expect note("a").beginnings(span).map(event => event.whole) == [Span.cycle(1)]
}

test "silence and an empty span have no events" {
  expect shown(silence(), "0", "4") == ""
  expect shown(note("a"), "0", "0") == "" and shown(note("a"), "1/2", "1/2") == ""
}

test "layers play together, in order of time and then of layer" {
  layers = stack([note("b"), note("a"), note("a")])
  expect shown(layers, "0", "2") == "b 0..1, a 0..1, a 0..1, b 1..2, a 1..2, a 1..2"
}

test "a pattern speeds up and slows down by any fraction" {
  expect shown(note("a").fast("3"), "0", "1") == "a 0..1/3, a 1/3..2/3, a 2/3..1"
  expect shown(note("a").fast("3/2"), "0", "1") == "a 0..2/3, a 2/3..1 of 2/3..4/3"
  expect shown(note("a").slow("2"), "0", "3") == "a 0..2, a 2..3 of 2..4"
}

test "a speed has to be above zero" { expect Positive.of(Fraction(each(0, -1))) is none }

test "a pattern shifts either way, by cycles of its present speed" {
  expect shown(note("a").late("1/4"), "0", "1") == "a 0..1/4 of -3/4..1/4, a 1/4..1 of 1/4..5/4"
  expect shown(note("a").early("1/4"), "-1/4", "3/4") == "a -1/4..3/4"
  expect shown(note("a").late("1/4").slow("2"), "1/2", "5/2") == "a 1/2..5/2"
  expect shown(note("a").slow("2").late("1/4"), "1/4", "9/4") == "a 1/4..9/4"
}

test "a distant or tiny span is exact, and costs only its own events" {
  far: Fraction = "1000000000000000000000000000000"
  events = note("a").fast("3").query(Span(far, far.add("1/2")))
  expect events.map(event => event.whole.end.sub(far)) == [Fraction(1, 3), Fraction(2, 3)]
  expect note("a").fast(far).query(Span("0", Fraction(2).div(far))).size == 2
}

test "steps divide each cycle equally" {
  expect shown(notes("a b c"), "0", "1") == "a 0..1/3, b 1/3..2/3, c 2/3..1"
  expect shown(notes("a b c"), "-1/2", "1/3") == "b -1/2..-1/3 of -2/3..-1/3, c -1/3..0, a 0..1/3"
}

test "sequences nest, and silence in one is a rest" {
  nested = sequence([note("a"), silence(), notes("b c")])
  expect shown(nested, "0", "1") == "a 0..1/3, b 2/3..5/6, c 5/6..1"
}

test "weights divide a cycle unequally" {
  swing = weighted<Text>([("2", note("a")), ("1/2", note("b")), ("1/2", notes("c d"))])
  expect shown(swing, "1", "2") == "a 1..5/3, b 5/3..11/6, c 11/6..23/12, d 23/12..2"
}

test "weights that change the tempo gradually give exact times" {
  rising = weighted(List.filled_by(3, i => (Positive(Fraction(6000, 6000 + i)), note("{i}"))))
  expect shown(rising, "0", "1")
    == "0 0..18009001/54018001, 1 18009001/54018001..36015001/54018001, 2 36015001/54018001..1"
}

test "alternatives take a cycle each, and a nested one moves on only in its own turn" {
  turns = alternate([note("a"), alternate([note("b"), note("c")])])
  expect shown(turns, "-1", "4") == "c -1..0, a 0..1, b 1..2, a 2..3, c 3..4"
}

test "an alternation in a sequence changes from cycle to cycle" {
  tune = sequence([note("a"), alternate([note("b"), note("c")])])
  expect shown(tune, "0", "2") == "a 0..1/2, b 1/2..1, a 1..3/2, c 3/2..2"
}

test "an event that's longer than its slot is cut off, and continues in the next" {
  expect shown(sequence([note("a").slow("2"), note("b")]), "0", "2")
    == "a 0..1/2 of 0..1, b 1/2..1, a 1..3/2 of 1/2..3/2, b 3/2..2"
}

test "a pattern of no items is silent" {
  expect shown(each(steps<Text>([]), sequence<Text>([]), alternate<Text>([])), "0", "2") == ""
}

test "reversing plays each cycle backward, and keeps the cycles in order" {
  tune = sequence([note("a"), alternate([notes("b c"), note("d")])])
  expect shown(tune.reversed(), "0", "2") == "c 0..1/4, b 1/4..1/2, a 1/2..1, d 1..3/2, a 3/2..2"
}

test "very unequal weights are reversed exactly" {
  uneven = weighted<Text>([("2147483647", note("a")), ("1", note("b"))])
  expect shown(uneven.reversed(), "1", "2")
    == "b 1..2147483649/2147483648, a 2147483649/2147483648..2"
}

test "in a reversed pattern, an event begins where it used to end" {
  backward = notes("a b").reversed()
  expect shown(backward, "1/4", "3/4") == "b 1/4..1/2 of 0..1/2, a 1/2..3/4 of 1/2..1"
  expect backward.beginnings(Span("1/4", "3/4")).map(event => event.value) == ["a"]
}

test "an event that crosses a cycle line is mirrored in each cycle" {
  expect shown(notes("a b").late("1/4").reversed(), "0", "1")
    == "b 0..1/4 of -1/4..1/4, a 1/4..3/4, b 3/4..1 of 3/4..5/4"
}

test "a long event comes in one piece, though it was worked out a cycle at a time" {
  long = note("a").slow("3")
  expect shown(sequence([long]), "0", "4") == "a 0..3, a 3..4 of 3..6"
  expect shown(stack([long.reversed()]).reversed(), "0", "4") == "a 0..3, a 3..4 of 3..6"
}

test "the pieces of different layers aren't joined" {
  first_half = sequence([note("a").slow("2"), silence()])
  second_half = sequence([silence(), note("a").slow("2").early("1")])
  expect shown(stack([first_half, second_half]), "0", "1") == "a 0..1/2 of 0..1, a 1/2..1 of 0..1"
}

test "silence costs nothing, however many cycles it has" {
  hush = sequence<Text>([silence(), silence()]).reversed().fast("1000000000000000000")
  expect shown(stack([hush, note("a")]), "0", "1") == "a 0..1"
}

fn values(pattern: Pattern<Text>, start: Fraction, end: Fraction) -> Text {
  pattern.query(Span(start, end)).map(event => event.value).join("")
}

test "every third repetition is changed, before zero too" {
  varied = notes("a b").every_nth(3, tune => tune.reversed())
  expect values(varied, "0", "6") == "ababbaababba"
  expect values(varied, "-3", "0") == "ababba"
}

test "the caller can choose which cycles are changed" {
  varied = note("a").every_nth(3, _ => note("B"), including: each(0, 3, -6))
  expect values(varied, "0", "7") == "BaaBaaB"
}

test "a period has to be at least one" { expect Period.of(each(0, -1)) is none }

test "a period of one changes every cycle" {
  expect values(note("a").every_nth(1, _ => note("B")), "0", "3") == "BBB"
}

test "a variation doesn't hold up the pattern that it changes" {
  counting = alternate([note("1"), note("2"), note("3")])
  expect values(counting.every_nth(2, tune => tune.fast("2")), "0", "5") == "1313122"
}

test "an event is cut where a variation takes over, and nowhere else" {
  expect shown(note("a").slow("4").every_nth(3, _ => note("B")), "0", "4")
    == "a 0..2 of 0..4, B 2..3, a 3..4 of 0..4"
}

test "the cycles between rare variations cost nothing" {
  rare = silence<Text>().every_nth(1_000_000_000_000, _ => note("a"))
  expect shown(rare, "0", "1500000000000") == "a 999999999999..1000000000000"
}

test "a hundred variations share the pattern that they vary" {
  var tune = notes("a b")
  for period in 2..102 { tune = tune.every_nth(period, usual => usual.reversed()) }
  expect values(tune, "0", "4") == "abbabaab"
}

data Lamp { number: Int, level: F64 }

test "a pattern's values can be changed to any type" {
  chase = steps([1, 2]).every_nth(2, lamps => lamps.map(number => number + 10))
  events = chase.map(number => Lamp { number, level: 0.5 }).query(Span("1/2", "3/2"))
  expect events.map(event => event.value.number) == [2, 11]
  expect events[1] == Event {
    value: Lamp { number: 11, level: 0.5 },
    whole: Span("1", "3/2"),
    part: Span("1", "3/2"),
  }
}

data UnknownNote { name: Text }

test "a failure in the caller's change is passed on" {
  expect notes("1 x").map(name => name.to_int() else fail UnknownNote { name }) fails UnknownNote {
    name: "x",
  }
}

test "a pattern doesn't grow when it's adjusted or reversed over and over" {
  tune = notes("a b")
  var nudged = tune, flipped = tune
  for _ in 0..1000 {
    nudged = nudged.late("1/3000").fast("3").slow("3")
    flipped = flipped.reversed()
  }

  expect nudged == tune.late("1/3") and flipped == tune
}

test "keeping some values turns the others into rests" {
  drums = notes("kick hat snare hat").every_nth(3, bar => bar.reversed())
  wanted = "hat"
  expect shown(drums.keep(drum => drum == wanted), "1", "3")
    == "hat 5/4..3/2, hat 7/4..2, hat 2..9/4, hat 5/2..11/4"
  expect shown(drums.fast("1000000000000").keep(drum => drum == "cowbell"), "0", "1") == ""
}

test "a failure in the caller's test is passed on" {
  expect notes("1 x")
    .keep(name => (name.to_int() else fail UnknownNote { name }) > 0) fails UnknownNote {
      name: "x",
    }
}

test "a mask keeps each event that meets anything once, and its opposite keeps the others" {
  gate = sequence([stack([repeat(1), repeat(1)]), silence()])
  expect shown(notes("a b c").mask(gate), "0", "1") == "a 0..1/3, b 1/3..2/3"
  expect shown(notes("a b c").mask(gate), "1/2", "1") == "b 1/2..2/3 of 1/3..2/3"
  expect shown(notes("a b c").opposite_mask(gate), Fraction(each(0, 1), 2), "1") == "c 2/3..1"
}

test "a continuation is met, but an event that's hidden outside its slot isn't" {
  gate = sequence([note("x").slow("2"), silence()])
  expect shown(notes("a b").mask(gate), "0", "2") == "a 0..1/2, a 1..3/2"
}

test "at a boundary an event meets what starts there, in a reversed pattern too" {
  gate = sequence([repeat(()), silence()])
  expect shown(notes("a b").mask(gate), "0", "1") == "a 0..1/2"
  expect shown(notes("a b").mask(gate.reversed()), "0", "1") == "b 1/2..1"
  expect shown(notes("a b").mask(gate).reversed(), "0", "1") == "a 1/2..1"
}

test "a hundred variations share the pattern that they mask" {
  gate = sequence([repeat(()), silence()])
  var tune = notes("a b")
  for period in 2..102 { tune = tune.every_nth(period, usual => usual.mask(gate)) }
  expect values(tune, "0", "4") == "abaaa"
}

fn plus(a: Text, b: Text) -> Text { "{a}+{b}" }

test "an event meets what's playing when it starts, even if that's before the span" {
  tune = notes("c e g").combine(notes("loud soft"), plus)
  expect shown(tune, "0", "1") == "c+loud 0..1/3, e+loud 1/3..2/3, g+soft 2/3..1"
  expect shown(tune, "1/2", "1") == "e+loud 1/2..2/3 of 1/3..2/3, g+soft 2/3..1"
}

test "reversing a combination keeps its meetings, and reversing the second changes them" {
  (tune, accents) = (notes("c e g"), notes("loud soft"))
  expect shown(tune.combine(accents, plus).reversed(), "0", "1")
    == "g+soft 0..1/3, e+loud 1/3..2/3, c+loud 2/3..1"
  expect shown(tune.combine(accents.reversed(), plus), "0", "1")
    == "c+soft 0..1/3, e+soft 1/3..2/3, g+loud 2/3..1"
}

test "a chord gives an event for each of its notes" {
  rhythm = weighted<Text>([("3", note("x")), ("3", note("x")), ("2", note("x"))])
  chords = sequence([stack([note("c"), note("e")]), note("g")])
  expect shown(rhythm.combine(chords, plus), "0", "1")
    == "x+c 0..3/8, x+e 0..3/8, x+c 3/8..3/4, x+e 3/8..3/4, x+g 3/4..1"
}

test "meetings are ordered by the main layers and then the second's, and equal ones stay" {
  both = stack([note("b"), note("a")]).combine(stack([note("2"), note("1"), note("2")]), plus)
  expect shown(both, "0", "1") == "b+2 0..1, b+1 0..1, b+2 0..1, a+2 0..1, a+1 0..1, a+2 0..1"
}

test "an event that meets nothing is dropped, unless there's a fallback" {
  colors = sequence([note("red"), silence()])
  expect shown(notes("a b c d").combine(colors, plus), "0", "1") == "a+red 0..1/4, b+red 1/4..1/2"
  expect shown(notes("a b c d").combine_or(colors, plus, fallback: "white"), "0", "1")
    == "a+red 0..1/4, b+red 1/4..1/2, c+white 1/2..3/4, d+white 3/4..1"
}

fn add_or_100(own: Int, met: Int?) -> Text { "{own + (met else 100)}" }

test "none is a fallback like any other, if the second pattern holds optionals" {
  (main, second) = (steps([1, 2]), sequence([repeat<Int?>(5), silence()]))
  expect shown(main.combine_or(second, add_or_100, fallback: none), "0", "1")
    == "6 0..1/2, 102 1/2..1"
  expect shown(main.combine_or(second, add_or_100, fallback: 7), "0", "1") == "6 0..1/2, 9 1/2..1"
  expect shown(main.combine(second, add_or_100), "0", "1") == "6 0..1/2"
}

test "a meeting that isn't kept becomes a rest, and not the fallback" {
  lit = notes("a b").combine_or(sequence([note("red"), silence()]), plus, fallback: "white")
  expect shown(lit.keep(value => value != "a+red"), "0", "1") == "b+white 1/2..1"
}

test "a fallback that meets silence can be kept like any other value" {
  tune = notes("a b").combine_or(silence<Text>(), plus, fallback: "f")
  expect shown(tune, "0", "1") == "a+f 0..1/2, b+f 1/2..1"
  expect shown(tune.keep(value => value == "b+f"), "0", "1") == "b+f 1/2..1"
}

test "an event that's longer than its slot meets the second pattern anew in each turn" {
  (long, gate) = (sequence([note("a").slow("2"), silence()]), sequence([silence(), note("x")]))
  expect shown(long.combine(notes("10 20"), plus), "0", "2")
    == "a+10 0..1/2 of 0..1, a+20 1..3/2 of 1/2..3/2"
  expect shown(long.mask(gate), "0", "2") == "a 1..3/2 of 1/2..3/2"
  expect shown(long.opposite_mask(gate), "0", "2") == "a 0..1/2 of 0..1"
}

test "a very long event meets a very fast pattern at once" {
  long: Fraction = "1000000000000"
  colors = alternate([note("red"), note("green"), note("blue")]).fast(long)
  expect note("pad")
      .slow(long)
      .late("1")
      .combine(colors, plus)
      .query(Span(long, long.add("2")))
      .map(event => "{event}")
    == [
      "pad+green 1000000000000..1000000000001 of 1..1000000000001",
      "pad+blue 1000000000001..1000000000002 of 1000000000001..2000000000001",
    ]
}

test "a combination that's the second pattern keeps the meetings of its own events" {
  tune = notes("c e g").combine(notes("loud soft"), plus)
  expect shown(notes("x y").combine(tune, plus), "0", "1") == "x+c+loud 0..1/2, y+e+loud 1/2..1"
}

test "values of any types are combined, by a function that may use local variables" {
  dimmer = 0.5
  lamps = steps([1, 2])
    .combine(steps([1.0, 0.5]), (number, level) => Lamp { number, level: level * dimmer })
  expect lamps.query(Span.cycle(0)).map(event => event.value)
    == [Lamp { number: 1, level: 0.5 }, Lamp { number: 2, level: 0.25 }]
}

test "a value or a fallback that's none isn't taken for a rest" {
  second = sequence([steps<Int?>([7, none]), silence()])
  met = notes("a b c d").combine_or(second, (_, number) => number, fallback: none)
  expect met.map(same => same).keep(_ => true).query(Span.cycle(0)).map(event => event.value)
    == [7, none, none, none]
}

test "a failure in the caller's join is passed on" {
  expect repeat(1).combine(
    notes("1 x"),
    (n, name) => n + (name.to_int() else fail UnknownNote { name }),
  ) fails UnknownNote { name: "x" }
}

fn batched(pattern: Pattern<Text>, start: Fraction, end: Fraction, limit: Limit) -> Text {
  Batch { events, remainder } = pattern.batch(Span(start, end), limit)
  listed = events.map(event => "{event}").join(", ")
  if remainder is some(rest) { "[{listed}] then {rest}" } else { "[{listed}]" }
}

test "a span is handed out a batch at a time" {
  tune = notes("a b c d")
  expect batched(tune, "0", "2", 3) == "[a 0..1/4, b 1/4..1/2, c 1/2..3/4] then 3/4..2"
  expect batched(tune, "3/4", "2", 3) == "[d 3/4..1, a 1..5/4, b 5/4..3/2] then 3/2..2"
  expect batched(tune, "3/2", "2", 3) == "[c 3/2..7/4, d 7/4..2]"
}

test "there's no remainder if every beginning fits" {
  expect batched(notes("a b c d"), "0", "1", each(4, 100, Int.max_value()))
    == "[a 0..1/4, b 1/4..1/2, c 1/2..3/4, d 3/4..1]"
}

test "a batch neither gives nor counts a continuation" {
  expect batched(notes("a b c"), "1/6", "5/6", 1) == "[b 1/3..2/3] then 2/3..5/6"
  expect batched(notes("a b c"), "2/3", "5/6", 1) == "[c 2/3..5/6 of 2/3..1]"
}

test "a remainder starts at the next beginning, after any rests" {
  tune = sequence([note("a"), silence(), silence(), note("b")])
  expect batched(tune, "-1", "0", 1) == "[a -1..-3/4] then -1/4..0"
}

test "a visible part stops where the remainder starts, and no sooner" {
  layers = stack([note("pad").slow("2"), notes("x y").late("1/4")])
  expect batched(layers, "0", "2", 2) == "[pad 0..3/4 of 0..2, x 1/4..3/4] then 3/4..2"
  expect batched(note("pad").slow("9"), "0", "7", 1) == "[pad 0..7 of 0..9]"
}

const trillion: Fraction = "1000000000000"

test "a batch of a very long span comes at once" {
  expect batched(notes("a b"), "0", trillion, 3)
    == "[a 0..1/2, b 1/2..1, a 1..3/2] then 3/2..1000000000000"
}

test "a batch of very long events comes at once" {
  expect batched(note("x").slow(trillion), "1", trillion.mul("5"), 2)
    == "[x 1000000000000..2000000000000, x 2000000000000..3000000000000]"
      + " then 3000000000000..5000000000000"
}

test "a batch of very short events comes at once" {
  expect batched(note("x").fast(trillion), "0", "1", 2)
    == "[x 0..1/1000000000000, x 1/1000000000000..1/500000000000] then 1/500000000000..1"
}

test "silence and an empty span give an empty batch, and no remainder" {
  expect batched(silence(), "0", trillion, 1) == "[]"
  expect batched(notes("a b c"), "1/2", "1/2", 1) == "[]"
}

test "a limit has to be at least one" { expect Limit.of(each(0, -1)) is none }

fn note_then_chord() -> Pattern<Text> {
  sequence([note("a"), stack([note("c"), note("e"), note("g")])])
}

test "a chord that doesn't fit is left whole for the next batch" {
  expect batched(note_then_chord(), "0", "2", each(1, 2, 3)) == "[a 0..1/2] then 1/2..2"
  expect batched(note_then_chord(), "1/4", "2", 2) == "[] then 1/2..2"
  expect batched(note_then_chord(), "1/2", "2", 3) == "[c 1/2..1, e 1/2..1, g 1/2..1] then 1..2"
}

test "a chord at the span's start comes whole and alone if it's over the limit" {
  limit = each(1, 2)
  expect batched(note_then_chord(), "1/2", "2", limit) == "[c 1/2..1, e 1/2..1, g 1/2..1] then 1..2"
  expect batched(note_then_chord(), "1/2", "1", limit) == "[c 1/2..1, e 1/2..1, g 1/2..1]"
  expect batched(stack([note("c"), note("c"), note("c")]).slow("5"), "0", "9", limit)
    == "[c 0..5, c 0..5, c 0..5] then 5..9"
}

test "a repeated chord that's over the limit comes whole at the span's start, and otherwise waits" {
  chord = stack([note("a"), note("b"), note("c")])
  expect batched(chord, "0", "2", 2) == "[a 0..1, b 0..1, c 0..1] then 1..2"
  expect batched(chord, "1/2", "2", 2) == "[] then 1..2"
}

test "a batch of an event that never begins is empty" {
  backward = note("x").slow("2").every_nth(2, usual => usual.reversed(), including: 0)
  expect shown(backward, "0", "2") == "x 0..1 of -1..1, x 1..2 of 0..2"
  expect batched(backward, "0", "2", 1) == "[]"
}

test "a batch goes on from one version of a pattern to the other" {
  expect batched(notes("a b c").every_nth(2, usual => usual.reversed()), "-1", "1", 4)
    == "[c -1..-2/3, b -2/3..-1/3, a -1/3..0, a 0..1/3] then 1/3..1"
}

test "a batch keeps the meetings of one event together" {
  chord_then_rest = sequence([stack([note("1"), note("2")]), silence()])
  tune = notes("a b").combine_or(chord_then_rest, plus, fallback: "0")
  expect batched(tune, "1/2", "2", 2) == "[b+0 1/2..1] then 1..2"
  expect batched(tune, "1", "2", 2) == "[a+1 1..3/2, a+2 1..3/2] then 3/2..2"
  expect batched(tune, "3/2", "2", 2) == "[b+0 3/2..2]"
}

test "a long event comes in one piece in a batch too" {
  expect batched(sequence([note("x").slow("5000")]), "0", "10000", 1)
    == "[x 0..5000] then 5000..10000"
}
