// Runs long queries, long sequences and deep nesting through a real build.

import cycles { Batch, Fraction, Pattern, Positive, Span }
import tasks

fn ensure(is_true: Bool, what: Str) {
  if not is_true { panic("wrong answer for {what}") }
}

fn ensure_within(limits: tasks.Limits, what: Str, is_right: fn() -> Bool) {
  answer = tasks.isolated(limits: limits, is_right) catch tasks.StopReport(report) {
    panic("{what} was stopped: {report}")
  }

  ensure(answer, what)
}

fn long_query() {
  events =
    cycles.steps([1, 2, 3, 4, 5]).every_nth(3, bar => bar.reversed()).query(Span("0", "200000"))
  ensure(events.size == 1_000_000, "the size of a long query")
  ensure(events.last()?.whole == Span("999999/5", "200000"), "the end of a long query")
}

// Seven notes in a bar never line up with 120 frames.
fn hour_of_frames() {
  tune = cycles.repeat(0).fast("7").reversed()
  var begun = 0
  for frame in 0..120 * 3600 {
    begun += tune.beginnings(Span(Fraction(frame, 120), Fraction(frame + 1, 120))).size
  }

  ensure(begun == 7 * 3600, "an hour of frames")
}

// This would take hours if each query looked at every step.
fn long_sequence() {
  size = 200_000
  tune = cycles.steps(List.filled_by(size, step => step))
  for step in 0..size {
    events = tune.query(Span(Fraction(step, size), Fraction(step + 1, size)))
    ensure(events.map(event => event.value) == [step], "a step of a long sequence")
  }
}

fn deep_nesting() {
  var layers = cycles.silence<Int>()
  for layer in 0..10_000 {
    layers = cycles.stack([layers, cycles.repeat(layer)]).reversed()
  }

  values = layers.map(layer => layer + 1).query(Span.cycle(0)).map(event => event.value)
  ensure(values == List.filled_by(10_000, layer => layer + 1), "deep nesting")
}

// The last table has a quarter of a million values.
fn thrice_combined() {
  var tune = cycles.steps(List.filled_by(64, note => "{note}"))
  changes = cycles.steps(List.filled_by(16, step => step))
  for _ in 0..3 {
    tune = tune.combine(changes, (note, step) => "{note}+{step}")
  }

  values = tune.query(Span.cycle(0)).map(event => event.value)
  ensure(values == List.filled_by(64, n => "{n}+{n / 4}+{n / 4}+{n / 4}"), "three combinations")
}

// This would take hours if each meeting looked at every step of the second.
fn long_second() {
  size = 200_000
  second = cycles.steps(List.filled_by(size, step => step)).reversed()
  pulse = cycles.repeat(()).fast(Fraction(size))
  values = pulse.combine(second, (_, step) => step).query(Span.cycle(0)).map(event => event.value)
  ensure(values == List.filled_by(size, step => size - 1 - step), "a long second pattern")

  gate = second.keep(step => step % 4 == 0)
  ensure(pulse.mask(gate).query(Span.cycle(0)).size == size / 4, "a long mask")
}

// The batches never line up with the chords or the bars.
fn long_piece_in_batches() {
  tune = cycles.stack([cycles.steps([1, 2, 3]), cycles.steps([4, 5])])
  var begun = 0, next: Span? = Span("0", "100000")
  while next is some(span) {
    batch = tune.batch(span, 64)
    ensure(63 <= batch.events.size <= 64 or batch.remainder is none, "the size of a batch")
    begun += batch.events.size
    next = batch.remainder
  }

  ensure(begun == 500_000, "a long piece in batches")
}

fn large_batch() {
  end: Fraction = "1000000000000"
  batch = cycles.steps([1, 2, 3, 4, 5]).batch(Span("0", end), 500_000)
  ensure(batch.events.size == 500_000 and batch.remainder == Span("100000", end), "a large batch")
}

fn busy_cycle_in_batches() {
  ensure_within(tasks.Limits { cpu: :total(6s) }, "a busy cycle in batches", () => {
    values = List.filled_by(100_000, step => step)
    tune = cycles.steps(values)
    var batches = List<Batch<Int>>(), next: Span? = Span.cycle(0)
    while next is some(span) {
      batch = tune.batch(span, 64)
      next = batch.remainder
      batches.push(batch)
    }

    batches.size == 1563
      and batches[0].remainder == Span("2/3125", "1")
      and batches[1562].events.size == 32
      and batches.flat_map(batch => batch.events.map(event => event.value)) == values
  })
}

fn muted_batches() {
  (tune, x) = (cycles.steps<Text>(["a", "b", "c"]), cycles.repeat(()))
  ensure_within(tasks.Limits { memory: 16 << 20 }, "a batch of a muted track", () => {
    batch = tune.opposite_mask(x).batch(Span("0", "1000000"), 3)
    batch.events.is_empty() and batch.remainder is none
  })

  ensure_within(tasks.Limits { memory: 16 << 20 }, "a batch after a long mute", () => {
    mute = cycles.weighted<()>([("999999", x), ("1", cycles.silence())]).slow("1000000")
    batch = tune.opposite_mask(mute).batch(Span("0", "2000000"), 2)
    "{batch.events}" == "[a 999999..2999998/3, b 2999998/3..2999999/3]"
      and batch.remainder == Span("2999999/3", "2000000")
  })
}

fn rising_tempo(notes: Size) -> Pattern<Int> {
  cycles.weighted(
    List.filled_by(notes, i => (Positive(Fraction(6000, 6000 + i)), cycles.repeat(i)))
  )
}

fn gradual_tempo_change() {
  ensure_within(tasks.Limits { cpu: :total(6s) }, "a gradual tempo change", () => {
    events = rising_tempo(2000).query(Span.cycle(0))
    var reached = Fraction(0)
    for i, event in events {
      if event.value != i or event.whole.start != reached { return false }
      reached = event.whole.end
    }

    events.size == 2000
      and reached == Fraction(1)
      and Span("0.9995654697", "0.9995654698").has(events[1999].whole.start)
  })
}

fn main() {
  long_query()
  hour_of_frames()
  long_sequence()
  deep_nesting()
  thrice_combined()
  long_second()
  long_piece_in_batches()
  large_batch()
  busy_cycle_in_batches()
  muted_batches()
  gradual_tempo_change()
}
