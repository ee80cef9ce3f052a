# cycles
This package makes endless repeating patterns of any value, for music, lighting and animation. You
describe a pattern in a few calls, and then ask it about any span of time. It works out just the
events that touch that span. Times are exact fractions of any size, so they never drift.

## Build a pattern and play it
Add the package to a Stet program with `stet add PATH/TO/THIS/FOLDER local/cycles`. This program
builds a bar of drums that runs backward every third time, and plays three bars of it. Then it asks
about two spans that meet in the middle of a kick.

```stet
import local/cycles { Span }

fn main() {
  kick = cycles.repeat<Text>("kick")
  fill = cycles.steps<Text>(["tom", "snare"])
  drums = cycles.sequence([kick, fill]).every_nth(3, usual => usual.reversed())

  for bar in 0..3 {
    Console.print("{drums.beginnings(Span.cycle(bar))}")
  }

  for event in drums.query(Span("9/4", "11/4")) + drums.query(Span("11/4", "3")) {
    verb = if event.is_beginning() { "begins" } else { "continues" }
    Console.print("{event.value} {verb}: {event.part} of {event.whole}")
  }
}
```
```
[kick 0..1/2, tom 1/2..3/4, snare 3/4..1]
[kick 1..3/2, tom 3/2..7/4, snare 7/4..2]
[snare 2..9/4, tom 9/4..5/2, kick 5/2..3]
tom begins: 9/4..5/2 of 9/4..5/2
kick begins: 5/2..11/4 of 5/2..3
kick continues: 11/4..3 of 5/2..3
```
To play a pattern, ask about one span after another, and start each event that `p.beginnings(span)`
returns. However you cut up the time, you get each beginning exactly once.

`p.query(span)` also returns the events that began earlier and are still going on, as the second loop
shows. Each event has your `value`, its full extent as `whole`, and the `part` that's visible in your
span. Its `is_beginning()` tells a beginning from a continuation.

Events come in order of time, and those that start together come in the order of their layers. An
event that's visible without a break comes in one piece, however many cycles it lasts, except that
it's cut where an `every_nth` switches between its two versions.

demo/main.stet is a longer example. It draws four bars of drums, follows a lamp from frame to frame,
puts accents over a melody, and queues a bar in batches.

## Time
Time is counted in cycles, and goes on in both directions. How long a cycle lasts is up to you.

- You write a `Fraction` as `Fraction(3, 4)`, or as a literal such as `"3/4"`, `"-2"` or `"0.25"`. It
  has `add`, `sub`, `mul`, `div`, `neg`, `floor`, `is_before`, `==`, `to_float`, `to_int` and `terms`.
  `Fraction.parse(text)` reads one from outside your program.
- A speed or a weight is a `Positive`, which is a fraction above zero.
- `Span(start, end)` includes its start but not its end. `Span.between(a, b)` takes the two times in
  either order, and `Span.cycle(n)` is one cycle.

## Patterns
A `Pattern<T>` holds any value that can be copied and doesn't borrow, so use `Text` and not `Str`.
Each of these calls returns a new pattern, and leaves the old ones as they were.

| Call | What it plays |
|-|-|
| `repeat(value)` | The value, once in each cycle |
| `silence()` | Nothing, so it's a rest |
| `steps(values)` | Each value, in an equal share of the cycle |
| `sequence(patterns)` | One cycle of each pattern, in an equal share of the cycle |
| `weighted(pairs)` | The same, with a share for each `(weight, pattern)` |
| `alternate(patterns)` | One pattern in each cycle, in turn |
| `stack(patterns)` | All of them at once |
| `p.fast(factor)`, `p.slow(factor)` | p at another speed |
| `p.early(shift)`, `p.late(shift)` | p moved in time |
| `p.reversed()` | Each cycle of p backward. The cycles stay in order |
| `p.every_nth(3, change)` | `change(p)` in cycles 2, 5, 8 and so on. With `including: 0`, in 0, 3, 6 |
| `p.map(change)` | p with other values |
| `p.keep(passes)` | The events of p whose values pass a test. The others become rests |
| `p.combine(second, join)` | `join(a, b)` in p's timing, for each b that an event a meets in `second` |
| `p.combine_or(second, join, fallback)` | The same, but an event that meets nothing gives `join(a, fallback)` |
| `p.mask(second)` | The events of p that meet anything in `second`, once each |
| `p.opposite_mask(second)` | The events of p that meet nothing in `second` |

The functions that you pass may use local variables, and may fail. They're called while the pattern
is built, and not at a query.

## One pattern shaping another
This program puts five accents over a three-note melody. The two line up again after five cycles.

```stet
import local/cycles { Span }

fn main() {
  melody = cycles.steps<Text>(["c", "e", "g"])
  accents = cycles.steps([100, 60, 90, 60, 60]).slow("5/3")
  tune = melody.combine(accents, (note, volume) => "{note}:{volume}")

  Console.print(tune.query(Span("0", "2")).map(event => event.value).join(" "))
}
```
```
c:100 e:60 g:90 c:60 e:60 g:100
```
The main pattern gives the timing. Each of its events **meets** whatever the second plays at the
instant when that event's full extent starts, even if that's outside your span. The second may hold
any type, and a later change in it never cuts the event. Masks meet in the same way.

- A continuation is met, but a long event that's hidden outside its slot isn't. At a boundary, the
  event that starts is met, and not the one that ends.
- Combining with a chord gives several events, equal ones included. Those that start together are
  ordered by the main pattern's layers, and then by the second's.
- `combine` drops an event that meets nothing. `combine_or` drops none, because it takes a value to
  stand in for the second's, as in `melody.combine_or(accents, join, fallback: 60)`. Any value that
  the second can hold will do, so if it holds optionals you can write `fallback: none`.

## Playing in batches
If your player can queue only so many events, call `p.batch(span, limit)`. It gives the span's
earliest beginnings as `events`, in the usual order, and the span to ask about next as `remainder`.

```stet
import local/cycles { Span }

fn main() {
  tune = cycles.steps<Text>(["a", "b", "c", "d"])

  var next: Span? = Span("0", "2")
  while next is some(span) {
    batch = tune.batch(span, 3)
    Console.print("{batch.events}")
    next = batch.remainder
  }
}
```
```
[a 0..1/4, b 1/4..1/2, c 1/2..3/4]
[d 3/4..1, a 1..5/4, b 5/4..3/2]
[c 3/2..7/4, d 7/4..2]
```
- The limit is a `Limit`, which is an Int from 1 up. Continuations aren't given, and don't count.
- The remainder runs from the first beginning that was left out to the end of your span. It's none
  if nothing was left out.
- An event's `part` stops where the remainder starts, so take a note's length from its `whole`.
- Beginnings that start together make a chord, which is never split. One that doesn't fit waits for
  the next batch, so a batch can be short or even empty. Stop when there's no remainder, and not before.

## What may surprise you
- **A batch goes over its limit if a larger chord begins at the very start of the span.** It then has
  just that chord, since otherwise notes would be lost or doubled, or your loop would stall. Choose a
  limit that's at least your largest chord, or check `events.size`.
- **A reversed event that crosses a cycle line may never begin,** because each cycle is mirrored by
  itself. `repeat(x).slow("2").every_nth(2, p => p.reversed(), including: 0)` has only continuations,
  so a player stays silent.
- **A note that's longer than its slot can change its value partway when it's combined, or lose its
  beginning to a mask.** Its extent is measured afresh in each slot that it shows in, so it meets the
  second pattern again. Take `sequence([repeat(a).slow("2"), silence()])`. Combined with
  `steps([10, 20])`, the note begins with 10 and continues with 20. Masked by
  `sequence([silence(), repeat(x)])`, only its continuation is left.
- **`join` is called for every pair of values,** even those that never meet, so it has to cope with
  them all.
- **A bad argument panics.** That means a speed or a weight that isn't above zero, a period or a limit
  below one, a zero denominator or divisor, or a span that ends before it starts. Test a number from
  outside with `Positive.of(x)`, `Period.of(n)` or `Limit.of(n)`, which return none for a bad one.

## Costs and limits
**Queries**
- A query's work grows with the cycles and slots that its span covers in each part of the pattern,
  and not with how late it is. A million events take about a second and 300 MB, so play a long
  timeline in batches.
- A silent cycle costs as much as any other, unless it's in a part that holds no value at all. So a
  pattern that's very fast and nearly silent can be slow to query.
- In a sequence, one long event takes time and memory for each slot that it shows in.

**Batches**
- A batch looks as far as the first place where anything could begin, and then two or four times as
  far each time, until it finds where the remainder starts or reaches the span's end. So it looks at
  most four times the distance to the remainder, however long the span is and however busy the cycle.
- Playing 100,000 steps of one cycle in batches of 64 takes about 0.2 s, and a batch of a million
  takes under a second.
- A batch's memory depends on how many events it gives and on how many layers play at once. It doesn't
  grow with the events that a mask drops, that meet nothing or that are continuations. Those still take
  about a second for a million, so a vast span of a muted track is slow.

**Masks and combinations**
- A query asks the second pattern about one instant for each main event that touches the span, even
  one that's then dropped. The second's speed and the time since the event started add no steps. With
  a simple second pattern, a million main events take about two seconds.
- Every layer of the second pattern is asked for each event. So 5,000 steps that are masked by 5,000
  layers take about 25 s.
- If you split a pattern by a mask and its opposite, and stack the halves, a query works it out twice.
  Doing that again and again doubles a query's time at each split.

**Building**
- `map` and `keep` copy a part once for each place that uses it, so their time and memory can double
  with each `every_nth` in a chain, or each `sequence([p, p])`. Twenty in a row take about 700 MB. Map
  first where you can, though that doesn't help a chain of variations that each call `map`.
- `combine` copies both of its patterns in that way, and a mask copies only the second.
- `combine` stores the result of `join` for every pair of a main value and a second value. Equal values
  count separately, and a fallback is one more. So 64 notes, combined in turn with three patterns of 16
  values, make 262,144 values. For short texts that takes 0.02 s and 13 MB, and a fourth such pattern
  makes it 0.2 s and over 200 MB.

**Long fractions**
- Long fractions slow both building and queries, by up to the square of their length. Times are never
  rounded, so they're long wherever many unlike denominators come together. That happens in a
  `weighted` whose weights all have different ones, in a chain of unlike speeds or shifts, and in a
  decimal with many places.
- In a gradual tempo change, where note i has the weight 6000/(6000 + i), every time has thousands of
  digits. Building 2,000 such notes and querying a cycle takes under a second, and 10,000 take about
  15 s and 350 MB. It's several times that if the items are patterns such as chords, and not plain
  `repeat`s. Weights that are whole numbers, such as lengths in microseconds, keep times short.
- `Fraction.parse` has no limit on length, so limit any text from outside before you pass it.

**Nesting**
- Patterns can nest some tens of thousands deep before the stack runs out, and then the call panics.
- The stack runs out far sooner in JavaScript and Wasm. There a chain of one or two thousand
  variations can be too deep.

**Your release**
- Any claim in your program makes your release repeat some of the package's proofs, even a claim that
  has nothing to do with patterns. So does a `proved require`, a `prove` or an `invariant`. If you
  have none of those, it repeats none, and a `tested claim`, a `require` or a `where` doesn't count.
- Stet then proves the package's claims about its types and its `proved require`s, and all that those
  rest on, in the code that your program reaches. The release's count of claims may leave them out,
  and say that it proved just yours.
- On four cores, that adds about 20 s to a first release that plays one type of value, and up to about
  30 s for each further type. Later releases on that machine reuse the proofs.
- They're proved for your type of value, and that may fail, which stops the release.
  slow/release_with_claim.sh tries `()`, a stored function and a pattern.

## What's proved
It's proved that a query shows exactly the events that its pattern plays, that no beginning is lost
or doubled between spans or batches, and that times are exact. The order of events, a batch's size,
the building of some patterns and all of the costs are only tested.

The proofs are for patterns of Int, at times of any size, and for calls that return. They take the
claims of std and big as given. src/meaning.stet defines what a pattern plays, one instant at a
time, and proved.stet has the laws about several calls. `Sound`, `Rational`, `Interval`, `Instant`
and the spec functions are exported only for claims.

**Queries**
- At each instant of your span, a query shows just the events that the pattern plays, with the right
  values and full extents, and once for each layer that plays them.
- An event's visible part is never empty, and lies inside both its full extent and your span.
- Two adjoining spans have exactly the beginnings of their union: none is lost, and none is doubled.
  Beginnings are compared by value and full extent.
- Two spans that overlap show the same events, with the same values, wherever they overlap.
- Each part of a pattern is asked only about time inside your span, apart from the second pattern of
  a combination or a mask.

**Batches**
- Every event in a batch is a beginning in your span, with its own value and full extent. Its visible
  part isn't empty, and doesn't go past the start of the remainder.
- A remainder is shorter than your span, and is never empty. It starts where an event begins, and
  ends where your span ends.
- A batch has exactly the beginnings that come before its remainder, or all of the span's if there's
  no remainder. So playing a span in batches loses none and doubles none.

**Patterns**
- `repeat`, `silence` and `stack` play what the table above says. The slots of `sequence` and
  `weighted` hold their items in order, have the right shares, and fill the cycle.
- `every_nth` changes the cycle `including`, those a whole number of periods from it, and no others.
- `slow` and `fast` multiply and divide each time by the factor, and `late` and `early` add and
  subtract the shift. Speeding up and then slowing down equally, or the other way round, gives back
  the same pattern, and so the same events.
- `reversed` moves each time t of cycle n to 2n + 1 - t. Reversing twice gives back the same
  pattern. If you put the pattern in a stack of its own between the two reversals, you still get
  the same events at each instant.
- At each instant, a mask and its opposite together show exactly the original events. An event that
  either of them keeps has its own value and full extent, and is visible whenever it was before.

**Fractions**
- Adding, subtracting, multiplying, dividing, rounding down and `is_before` are exact.
- Fractions are in lowest terms, so `==` and `is_beginning` compare their values.
- Reducing a fraction or rounding it down only ever divides by a denominator above zero.

## What's only tested
These are tried by examples and on random patterns, which are also compared with a separate plain
model. The random ones include empty lists, fractional weights, distant times, and numbers at the
ends of an Int and beyond.
- Events come in order of time and then of layer, and one that's visible without a break comes in
  one piece, except that it's cut wherever an `every_nth` switches versions. The proofs would allow
  any order, and an event that's cut anywhere.
- A batch keeps to its limit, apart from a chord at the span's start, and is as full as whole chords
  allow. Both rely on that order. Its visible parts are cut no shorter than the remainder requires,
  and it looks no further ahead, and holds no more in memory, than "Costs and limits" says.
- `steps`, `alternate` and `map` build the right pattern. Whatever they build is queried as above.
- `keep`, `combine` and `combine_or` give the right events and values, and never move, shorten or cut
  an event. With a fallback, whatever its value, no event is dropped. The proofs cover querying the
  pattern that they build, but not building it.
- `mask` and `opposite_mask` each keep the right events. The proofs cover meeting their copy of the
  second pattern, but not that the copy has the second's timing.
- Without `including`, `every_nth` changes the last cycle of each period.
- Fractions are read, printed and converted correctly, and `Span.cycle` and `duration` are right.
- Calls return, and don't panic on good arguments.
- A query is quick, because it skips the time and the events outside its span, and any part that
  holds no value, and asks a second pattern only about starting instants. Rule 6 of NOTES.md says
  exactly what it works through. No bound on that is proved.
