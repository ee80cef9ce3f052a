# cycles
Endless repeating patterns of any value, for music, lighting and animation. You describe a pattern
in a few calls, and ask it about any span of time. It works out just the events that touch that
span, at times that are exact fractions of any size.

Add it to a Stet program with `stet add PATH/TO/THIS/FOLDER local/cycles`.

```stet
import local/cycles { Span }

fn main() {
  kick = cycles.repeat<Text>("kick")
  fill = cycles.steps<Text>(["tom", "snare"])
  bar = cycles.sequence([kick, fill]).every_nth(3, usual => usual.reversed())

  for event in bar.query(Span("7/4", "11/4")) {
    verb = if event.is_beginning() { "begins" } else { "continues" }
    Console.print("{event.value} {verb}: {event.part} of {event.whole}")
  }
}
```
```
snare begins: 7/4..2 of 7/4..2
snare begins: 2..9/4 of 2..9/4
tom begins: 9/4..5/2 of 9/4..5/2
kick begins: 5/2..11/4 of 5/2..3
```
A query from 11/4 would show that kick as continuing. demo/main.stet is a longer example, which
draws four bars of drums and follows a lamp from frame to frame.

## Time
Time is counted in cycles, and goes on in both directions. How long a cycle lasts is up to you.

- A `Fraction` is written `Fraction(3, 4)`, or as a literal such as `"3/4"`, `"-2"` or `"0.25"`. It
  has `add`, `sub`, `mul`, `div`, `neg`, `floor`, `is_before`, `==`, `to_float`, `to_int` and `terms`.
  `Fraction.parse(text)` reads one from outside.
- A speed or a weight is a `Positive`, which is a fraction above zero. Passing any other panics, so
  test one from outside with `Positive.of(x)`.
- `Span(start, end)` includes its start but not its end, and panics if the end comes first.
  `Span.between(a, b)` takes them in either order, and `Span.cycle(n)` is one cycle.

## Patterns
A `Pattern<T>` holds any value that can be copied and doesn't borrow, so use `Text` and not `Str`.

| Call | What it plays |
|-|-|
| `repeat(value)` | The value, once in each cycle |
| `silence()` | Nothing, so it's a rest |
| `steps(values)` | Each value, in an equal share of the cycle |
| `sequence(patterns)` | One cycle of each pattern, in an equal share of the cycle |
| `weighted(pairs)` | The same, with a share for each `(weight, pattern)` |
| `alternate(patterns)` | One pattern in each cycle, in turn |
| `stack(patterns)` | All of them at once |
| `p.fast(factor)`, `p.slow(factor)` | p at another speed |
| `p.early(shift)`, `p.late(shift)` | p moved in time |
| `p.reversed()` | Each cycle of p backward |
| `p.every_nth(3, change)` | `change(p)` in cycles 2, 5, 8 and so on. With `including: 0`, in 0, 3, 6 |
| `p.map(change)` | p with other values |

`p.query(span)` returns the events in order of time. Each has its `value`, its full extent as
`whole`, and the visible `part`. A player asks about one span after another, and starts the events
for which `is_beginning()` is true. `p.beginnings(span)` returns only those.

**A reversed event that crosses a cycle line may never begin,** because each cycle is mirrored by
itself. `repeat(x).slow("2").every_nth(2, p => p.reversed(), including: 0)` has only continuations,
so a player stays silent.

A query's work grows with the cycles and slots that its span covers in each part of the pattern, and
not with how late it is. A silent cycle costs as much as any other, unless it's in a part that holds
no value at all, so a pattern that's very fast and nearly silent can be slow to query. In a sequence,
one long event takes time and memory for each slot that it shows in.
A million events take about a second and 300 MB, so ask about a long timeline a piece at a time.
Patterns can nest some tens of thousands deep before the stack runs out.

`map` copies a part once for each place that uses it, so its time and memory can double with each
`every_nth` in a chain, or each `sequence([p, p])`. Twenty in a row take about 700 MB. Map first
where you can. That doesn't help a chain of variations that each call `map`.

## What's proved
The proofs are for patterns of Int, at times of any size, and for calls that return. They take the
claims of std and big as given. src/meaning.stet defines what a pattern plays, one instant at a
time, and proved.stet has the laws about several calls.

Your release doesn't repeat these proofs, unless one of yours relies on them, as a claim on a
function that queries does. Then they're proved again for your type of value, which isn't sure to
succeed. slow/release_with_claim.sh tries `()`, a stored function and a pattern.

**Queries**
- At each instant of your span, a query shows just the events that the pattern plays, with the right
  values and full extents, and once for each layer that plays them.
- An event's visible part is never empty, and lies inside both its full extent and your span.
- Two adjoining spans have exactly the beginnings of their union: none is lost, and none is doubled.
  This counts beginnings by value and full extent, and says nothing of their order.
- Each part of a pattern is asked only about time inside your span.

**Patterns**
- `repeat`, `silence` and `stack` play what the table above says. The slots of `sequence` and
  `weighted` hold their items in order, have the right shares, and fill the cycle.
- `every_nth` changes the cycle `including`, those a whole number of periods from it, and no others.
- `slow` and `fast` multiply and divide each time by the factor, and `late` and `early` add and
  subtract the shift. Speeding up and then slowing down equally, or the other way round, gives back
  the same pattern, and so the same events.
- `reversed` moves each time t of cycle n to 2n + 1 - t. Reversing twice gives back the same
  pattern. With a stack in between, so that both reversals are worked through, it shows the same
  events at each instant.

**Fractions**
- Adding, subtracting, multiplying, dividing, rounding down and `is_before` are exact.
- Fractions are in lowest terms, so `==` and `is_beginning` compare their values.
- Reducing a fraction or rounding it down only ever divides by a denominator above zero.

### Only tested
These are tried by examples and on random patterns, which are also compared with a separate plain
model. The random ones include empty lists, fractional weights, distant times, and numbers at the
ends of an Int and beyond.
- Events come in order of time and then of layer, and one that's visible without a break comes in
  one piece, except that it's cut wherever an `every_nth` switches versions. The proofs would allow
  any order, and an event that's cut anywhere.
- `steps`, `alternate` and `map` build the right pattern. Whatever they build is queried as above.
- Without `including`, `every_nth` changes the last cycle of each period.
- Fractions are read, printed and converted correctly, and `Span.cycle` and `duration` are right.
- Calls return, and don't panic on good arguments.
- A query is quick, because it skips the time and the events outside its span, and any part that
  holds no value. Rule 6 of NOTES.md says exactly what it works through. No bound on that is proved.

### Checked at run time
A call panics if you give it a speed or a weight that isn't above zero, a period below one, a zero
denominator or divisor, a span that ends before it starts, or nesting that's too deep for the stack.

`Sound`, `Rational`, `Interval`, `Instant` and the spec functions are exported only for claims.
