// Draws four bars of a groove, follows a lamp through frames that don't line up with it, puts
// accents over a melody, and queues the groove's first bar in batches.

import cycles { Fraction, Pattern, Span }

type Drum = hat | clap | snare | kick

const bars = 4
const columns_per_bar = 16

fn groove() -> Pattern<Drum> {
  kick = cycles.repeat(Drum.kick)
  snare = cycles.repeat(Drum.snare)
  rest = cycles.silence<Drum>()

  beat = cycles.sequence([kick, snare, kick.fast("2"), cycles.alternate([snare, snare.fast("4")])])
  hats = cycles.sequence([rest, cycles.repeat(Drum.hat)]).fast("4")
  claps = cycles.sequence([cycles.repeat(Drum.clap), rest]).fast("4/3").late("1/8")

  cycles.stack([beat.every_nth(3, bar => bar.reversed()), hats, claps])
}

// Each column is a query of its own. It shows "x" where a drum is hit, and "-" while it rings.
fn lane(pattern: Pattern<Drum>, drum: Drum) -> Text {
  var line = drum.name.pad_end(6)
  for column in 0..bars * columns_per_bar {
    if column % columns_per_bar == 0 { line.add("|") }
    span = Span(Fraction(column, columns_per_bar), Fraction(column + 1, columns_per_bar))
    events = pattern.query(span).filter(event => event.value == drum)
    line.add(
      if events.any(event => event.is_beginning()) {
        "x"
      } else if events.is_empty() {
        " "
      } else {
        "-"
      }
    )
  }

  line + "|"
}

fn follow_lamp() {
  lamp = cycles.steps<Text>(["red", "green", "blue"])
  for frame in 0..4 {
    span = Span(Fraction(frame, 4), Fraction(frame + 1, 4))
    for event in lamp.query(span) {
      verb = if event.is_beginning() { "turns" } else { "stays" }
      Console.print("frame {frame}: {verb} {event.value} for {event.part} of {event.whole}")
    }
  }
}

// Five accents go over three notes, so the two only line up again after five bars.
fn accented_melody() -> Text {
  melody = cycles.steps<Text>(["c", "e", "g"])
  accents = cycles.steps([true, false, true, false, false]).slow("5/3")
  tune = melody.combine(accents, (note, is_loud) => if is_loud { note.upper_ascii() } else { note })
  List
    .filled_by(5, bar => tune.query(Span.cycle(bar)).map(event => event.value).join(" "))
    .join(" | ")
}

// The queue has room for two hits. Those that land together stay together, so a batch may be short.
fn queued(pattern: Pattern<Drum>) -> Text {
  var batches = List<Text>(), next: Span? = Span.cycle(0)
  while next is some(span) {
    batch = pattern.batch(span, 2)
    batches.push(batch.events.map(event => event.value.name).join(" "))
    next = batch.remainder
  }

  batches.join(" | ")
}

fn main() {
  pattern = groove()
  for drum in Drum.all { Console.print(lane(pattern, drum)) }
  Console.print("")
  follow_lamp()
  Console.print("")
  Console.print(accented_melody())
  Console.print("")
  Console.print(queued(pattern))
}
