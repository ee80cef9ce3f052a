// What a batch may hold on to, which is rule 13 of NOTES.md. Each pattern makes it go through far
// more events than would fit in the memory that it's given.

import cycles { Batch, Fraction, Pattern, Positive, Span }
import tasks

const passed = 40_000

// The ways to have a pattern's events worked out, and then not given.
type Muting =
  | masked
  | opposite_masked
  | masked_twice
  | masked_chords
  | masked_meetings
  | unmet
  | continued

// This has `passed` such events, or pieces of them, in cycle 0.
fn muted(muting: Muting) -> Pattern<Int> {
  (one, rest) = (cycles.repeat(1), cycles.silence<Int>())
  notes = one.fast(Fraction(passed))
  shut = cycles.alternate([rest, one])
  match muting {
    :masked => notes.mask(shut)
    :opposite_masked => notes.opposite_mask(one)
    :masked_twice => notes.mask(one).mask(shut)
    :masked_chords => cycles.stack(List.filled(2000, one)).fast(Fraction(passed, 2000)).mask(shut)
    :masked_meetings => notes.combine(one, (a, b) => a + b).mask(shut)
    :unmet => notes.combine(shut, (a, b) => a + b)
    :continued =>
      cycles.sequence([one.slow(Fraction(2 * passed)).early("1")]).fast(Fraction(passed))
  }
}

fn small_batch(pattern: Pattern<Int>, span: Span) -> Batch<Int> {
  tasks.isolated(limits: tasks.Limits { memory: 3 << 20 }, () => pattern.batch(span, 2))
}

// The muted events may come at once, or after a rest in which a batch has learned to take long
// strides. Countless notes follow them, and a long note may be held all through.
test "a batch's memory doesn't grow with the events that it goes past" {
  (lead, length) =
    each((Fraction(1, 1000000), Fraction(1000000)), (Fraction(1000000), Fraction(1, 1000)))
  dense = cycles.repeat(2).fast("1000000000000")
  bar = cycles.weighted([
    (Positive(lead), cycles.silence<Int>()),
    (Positive("1"), muted(each(Muting.all))),
    (Positive("1"), dense),
  ])
  held = cycles.repeat(3)
  pattern = cycles.stack([held, bar]).slow(length.mul(lead.add("2")))

  batch = small_batch(pattern, Span("0", length.mul("10000000")))
  first_note = length.mul(lead.add("1"))
  second_note = first_note.add(length.div("1000000000000"))
  expect batch.events.map(event => (event.value, event.part))
    == [(3, Span("0", second_note)), (2, Span(first_note, second_note))]
  expect batch.remainder?.start == second_note
}
