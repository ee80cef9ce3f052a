# cycles
Endless repeating patterns of any value, for music, lighting and animation. You describe a pattern
in a few calls, and ask it about any span of time. It works out just the events that touch that
span, at times that are exact fractions of any size.

Add it to a Stet program with `stet add PATH/TO/THIS/FOLDER local/cycles`.

```stet
import local/cycles { Span }

fn main() {
  kick = cycles.repeat<Text>("kick")
  fill = cycles.steps<Text>(["tom", "snare"])
  bar = cycles.sequence([kick, fill]).every_nth(3, usual => usual.reversed())

  for event in bar.query(Span("7/4", "11/4")) {
    verb = if event.is_beginning() { "begins" } else { "continues" }
    Console.print("{event.value} {verb}: {event.part} of {event.whole}")
  }
}
```
```
snare begins: 7/4..2 of 7/4..2
snare begins: 2..9/4 of 2..9/4
tom begins: 9/4..5/2 of 9/4..5/2
kick begins: 5/2..11/4 of 5/2..3
```
A query from 11/4 would show that kick as continuing. demo/main.stet is a longer example, which
draws four bars of drums, follows a lamp from frame to frame, puts accents over a melody, and queues
a bar in batches.

## Time
Time is counted in cycles, and goes on in both directions. How long a cycle lasts is up to you.

- A `Fraction` is written `Fraction(3, 4)`, or as a literal such as `"3/4"`, `"-2"` or `"0.25"`. It
  has `add`, `sub`, `mul`, `div`, `neg`, `floor`, `is_before`, `==`, `to_float`, `to_int` and `terms`.
  `Fraction.parse(text)` reads one from outside.
- A speed or a weight is a `Positive`, which is a fraction above zero. Passing any other panics, so
  test one from outside with `Positive.of(x)`.
- `Span(start, end)` includes its start but not its end, and panics if the end comes first.
  `Span.between(a, b)` takes them in either order, and `Span.cycle(n)` is one cycle.

## Patterns
A `Pattern<T>` holds any value that can be copied and doesn't borrow, so use `Text` and not `Str`.

| Call | What it plays |
|-|-|
| `repeat(value)` | The value, once in each cycle |
| `silence()` | Nothing, so it's a rest |
| `steps(values)` | Each value, in an equal share of the cycle |
| `sequence(patterns)` | One cycle of each pattern, in an equal share of the cycle |
| `weighted(pairs)` | The same, with a share for each `(weight, pattern)` |
| `alternate(patterns)` | One pattern in each cycle, in turn |
| `stack(patterns)` | All of them at once |
| `p.fast(factor)`, `p.slow(factor)` | p at another speed |
| `p.early(shift)`, `p.late(shift)` | p moved in time |
| `p.reversed()` | Each cycle of p backward |
| `p.every_nth(3, change)` | `change(p)` in cycles 2, 5, 8 and so on. With `including: 0`, in 0, 3, 6 |
| `p.map(change)` | p with other values |
| `p.keep(passes)` | The events of p whose values pass a test. The others become rests |
| `p.combine(second, join)` | `join(a, b)` in p's timing, for each b that an event a meets in `second` |
| `p.combine_or(second, join, fallback)` | The same, but an event that meets nothing gives `join(a, fallback)` |
| `p.mask(second)` | The events of p that meet anything in `second`, once each |
| `p.opposite_mask(second)` | The events of p that meet nothing in `second` |

`p.query(span)` returns the events in order of time. Each has its `value`, its full extent as
`whole`, and the visible `part`. A player asks about one span after another, and starts the events
for which `is_beginning()` is true. `p.beginnings(span)` returns only those.

**A reversed event that crosses a cycle line may never begin,** because each cycle is mirrored by
itself. `repeat(x).slow("2").every_nth(2, p => p.reversed(), including: 0)` has only continuations,
so a player stays silent.

A query's work grows with the cycles and slots that its span covers in each part of the pattern, and
not with how late it is. A silent cycle costs as much as any other, unless it's in a part that holds
no value at all, so a pattern that's very fast and nearly silent can be slow to query. In a sequence,
one long event takes time and memory for each slot that it shows in.
A million events take about a second and 300 MB, so play a long timeline in batches.
Patterns can nest some tens of thousands deep before the stack runs out.

**Long fractions slow a query,** and building too, by up to the square of their length. Times are never
rounded, so they're long wherever many unlike denominators come together: in a `weighted` whose
weights all have different ones, in a chain of unlike speeds or shifts, or in a decimal with many
places. In a gradual tempo change, where note i has the weight 6000/(6000 + i), every time has
thousands of digits. Building 2,000 such notes and querying a cycle takes under a second, and 10,000
take about 15 s and 350 MB. It's several times that if the items are patterns such as chords, and not
plain `repeat`s. Weights that are whole numbers, such as lengths in microseconds, keep times short.

`map` copies a part once for each place that uses it, so its time and memory can double with each
`every_nth` in a chain, or each `sequence([p, p])`. Twenty in a row take about 700 MB. Map first
where you can. That doesn't help a chain of variations that each call `map`.

## Playing in batches
If your player can queue only so many events, `p.batch(span, limit)` gives the span's earliest
beginnings as `events`, and the span to ask about next as `remainder`.

```stet
import local/cycles { Span }

fn main() {
  tune = cycles.steps<Text>(["a", "b", "c", "d"])

  var next: Span? = Span("0", "2")
  while next is some(span) {
    batch = tune.batch(span, 3)
    Console.print("{batch.events}")
    next = batch.remainder
  }
}
```
```
[a 0..1/4, b 1/4..1/2, c 1/2..3/4]
[d 3/4..1, a 1..5/4, b 5/4..3/2]
[c 3/2..7/4, d 7/4..2]
```
- The remainder runs from the first beginning that was left out to the end of your span. It's none
  if nothing was left out. Continuations aren't given, and don't count.
- An event's `part` stops where the remainder starts, so take a note's length from its `whole`.
- Beginnings that start together are never split. A chord that doesn't fit waits for the next batch,
  so a batch can be short or even empty. Stop when there's no remainder, and not before.
- **A batch goes over the limit if more than that many events begin at the very start of the span.**
  It then has just those, since otherwise notes would be lost or doubled, or your loop would stall.
  Choose a limit that's at least your largest chord, or check `events.size`.
- The limit is a `Limit`, which is an Int from 1 up. Passing any other panics, so test one from
  outside with `Limit.of(n)`.

**What it costs.** A batch looks as far as the first place where anything could begin, and then two or
four times as far each time, until it finds where the remainder starts or reaches the span's end. So it
looks at most four times the distance to the remainder, however long the span is and however busy the
cycle. Playing 100,000 steps of one cycle in batches of 64 takes about 0.2 s, and a batch of a million
takes under a second.

A batch's memory depends on how many events it gives and on how many layers play at once. It doesn't
grow with the events that a mask drops, that meet nothing or that are continuations. Those still take
time, about a second for a million, so a vast span of a muted track is slow.

## One pattern shaping another
This puts five accents over a three-note melody. The two line up again after five cycles.

```stet
import local/cycles { Span }

fn main() {
  melody = cycles.steps<Text>(["c", "e", "g"])
  accents = cycles.steps([100, 60, 90, 60, 60]).slow("5/3")
  tune = melody.combine(accents, (note, volume) => "{note}:{volume}")

  Console.print(tune.query(Span("0", "2")).map(event => event.value).join(" "))
}
```
```
c:100 e:60 g:90 c:60 e:60 g:100
```
The main pattern gives the timing. Each of its events **meets** whatever the second plays at the
instant when that event's full extent starts, even if that's outside your span. The second may hold
any type, and a later change in it never cuts the event.

- A continuation is met, but a long event that's hidden outside its slot isn't. At a boundary, the
  event that starts is met, and not the one that ends.
- Combining with a chord gives several events, equal ones included. Those that start together are
  ordered by the main pattern's layers, and then by the second's.
- `combine` drops an event that meets nothing. `combine_or` takes a value to stand in for the second's,
  and drops no event: `melody.combine_or(accents, join, fallback: 60)`. Any value that the second can
  hold will do, so if it holds optionals you can write `fallback: none`.
- `join` and `passes` may use local variables, and may fail. They're called while the pattern is
  built, even for values that never meet, and not at a query.

**What it costs.** `combine` calls `join` for every pair of a main value and a second value, and
stores the results. Equal values count separately, and a fallback is one more. So sizes multiply:
64 notes, combined in turn with three patterns of 16 values, make 262,144 values. For short texts
that takes 0.02 s and 13 MB, and a fourth such pattern makes it 0.2 s and over 200 MB.

`keep` copies its pattern as `map` does, `combine` copies both of its patterns, and a mask copies only
the second. So what's said above about long chains of variations goes for those too.

A query asks the second pattern about one instant for each main event that touches the span, even one
that's then dropped. The second's speed and the time since the event started don't add any steps.
A million main events take about two seconds.

## What's proved
The proofs are for patterns of Int, at times of any size, and for calls that return. They take the
claims of std and big as given. src/meaning.stet defines what a pattern plays, one instant at a
time, and proved.stet has the laws about several calls.

**Any claim in your program makes your release repeat some of these proofs,** even one that has
nothing to do with patterns. So does a `proved require`, a `prove` or an `invariant`. If you have none
of those, it repeats none, and a `tested claim`, a `require` or a `where` doesn't count.
- Stet then proves the package's claims about its types and its `proved require`s, and all that those
  rest on, in the code that your program reaches. The package could only prevent that by giving up
  those proofs. The release's count of claims may leave them out, and say that it proved just yours.
- On four cores, that adds about 20 s to a first release that plays one type of value, and about 30 s
  for each further type. Later releases on that machine reuse the proofs.
- They're proved for your type of value, and that may fail, which stops the release.
  slow/release_with_claim.sh tries `()`, a stored function and a pattern.

The order of events, a batch's size and the time that a call takes aren't proved. "Only tested", below,
has the full list.

**Queries**
- At each instant of your span, a query shows just the events that the pattern plays, with the right
  values and full extents, and once for each layer that plays them.
- An event's visible part is never empty, and lies inside both its full extent and your span.
- Two adjoining spans have exactly the beginnings of their union: none is lost, and none is doubled.
  Beginnings are compared by value and full extent.
- Two spans that overlap show the same events, with the same values, wherever they overlap.
- Each part of a pattern is asked only about time inside your span, apart from the second pattern of
  a combination or a mask.

**Batches**
- Every event in a batch is a beginning in your span, with its own value and full extent. Its visible
  part isn't empty, and doesn't go past the start of the remainder.
- A remainder is shorter than your span, and is never empty. It starts where an event begins, and
  ends where your span ends.
- A batch has exactly the beginnings that come before its remainder, or all of the span's if there's
  no remainder. So playing a span in batches loses none and doubles none.

**Patterns**
- `repeat`, `silence` and `stack` play what the table above says. The slots of `sequence` and
  `weighted` hold their items in order, have the right shares, and fill the cycle.
- `every_nth` changes the cycle `including`, those a whole number of periods from it, and no others.
- `slow` and `fast` multiply and divide each time by the factor, and `late` and `early` add and
  subtract the shift. Speeding up and then slowing down equally, or the other way round, gives back
  the same pattern, and so the same events.
- `reversed` moves each time t of cycle n to 2n + 1 - t. Reversing twice gives back the same
  pattern. If you put the pattern in a stack of its own between the two reversals, you still get
  the same events at each instant.
- At each instant, a mask and its opposite together show exactly the original events. An event that
  either of them keeps has its own value and full extent, and is visible whenever it was before.

**Fractions**
- Adding, subtracting, multiplying, dividing, rounding down and `is_before` are exact.
- Fractions are in lowest terms, so `==` and `is_beginning` compare their values.
- Reducing a fraction or rounding it down only ever divides by a denominator above zero.

### Only tested
These are tried by examples and on random patterns, which are also compared with a separate plain
model. The random ones include empty lists, fractional weights, distant times, and numbers at the
ends of an Int and beyond.
- Events come in order of time and then of layer, and one that's visible without a break comes in
  one piece, except that it's cut wherever an `every_nth` switches versions. The proofs would allow
  any order, and an event that's cut anywhere.
- A batch keeps to its limit, apart from a chord at the span's start, and is as full as whole chords
  allow. Both rely on that order. Its visible parts are cut no shorter than the remainder requires,
  and it looks no further ahead, and holds no more in memory, than "Playing in batches" says.
- `steps`, `alternate` and `map` build the right pattern. Whatever they build is queried as above.
- `keep`, `combine` and `combine_or` give the right events and values, and never move, shorten or cut
  an event. With a fallback, whatever its value, no event is dropped. The proofs cover querying the
  pattern that they build, but not building it.
- `mask` and `opposite_mask` each keep the right events. The proofs cover meeting their copy of the
  second pattern, but not that the copy has the second's timing.
- Without `including`, `every_nth` changes the last cycle of each period.
- Fractions are read, printed and converted correctly, and `Span.cycle` and `duration` are right.
- Calls return, and don't panic on good arguments.
- A query is quick, because it skips the time and the events outside its span, and any part that
  holds no value, and asks a second pattern only about starting instants. Rule 6 of NOTES.md says
  exactly what it works through. No bound on that is proved.

### Checked at run time
A call panics if you give it a speed or a weight that isn't above zero, a period or a limit below
one, a zero denominator or divisor, a span that ends before it starts, or nesting that's too deep for
the stack.

`Sound`, `Rational`, `Interval`, `Instant` and the spec functions are exported only for claims.
