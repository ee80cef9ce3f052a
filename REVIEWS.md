# Reviews

## 2027-01-07, at 31ca6a7
I found no wrong answer, lost event or unexpected panic. There's one bug, of speed.

### Bug: a gradual tempo change takes minutes
- **Input:** 10,000 notes whose tempo rises from 60 to 160, by 0.01 a note, each weighted by its
  length. It's queried once, over `Span.cycle(0)`.
  ```stet
  cycles.weighted(List.filled_by(10_000, i => (Positive(Fraction(6000, 6000 + i)), cycles.repeat(i))))
  ```
- **Right answer:** its 10,000 events, in seconds. A plain loop over Python's `Fraction` works out the
  same exact extents in 21 s. README.md says that a million events take about a second, and doesn't
  warn of this. Rule 6 of NOTES.md says only that longer numbers slow each step.
- **What it did:** it gave the 10,000 events after 253 s, of which 55 s went on building and 199 s on
  the query. 5,000 notes took 65 s (Python: 5 s), and 1,000 took 2.5 s (0.16 s). At those two sizes a
  release was no faster.

### For the owner to decide
The ticket, README.md or NOTES.md allows each of these, but they could hurt a user.
1. **A chord can overfill the queue** (question 1 in NOTES.md). A stack of three `repeat`s, in 0..2
   with a limit of 2, gives three events. In 1/2..2 it gives none, and the remainder 1..2.
2. **Playing one long cycle in batches takes time by the square of its length.** `steps` of 100,000
   values, played over 0..1 in batches of 64, takes 126 s, where one `beginnings` takes 0.2 s. With
   50,000 it takes 27 s, or 0.3 s if it's slowed to four notes a cycle. The ticket lets a batch look a
   cycle ahead, but this is the busy passage that batches are for.
3. **A batch of a muted pattern goes through the whole span, and its memory grows with it.**
   `steps([1, 2, 3]).opposite_mask(repeat(1))`, in 0..1,000,000 with a limit of 3, takes 13 s and
   609 MB to give nothing. So a span like case 8's 0..T is out of reach. The README's reversed pattern
   that never begins takes 2.4 s and 279 MB there. You settled that silence needn't be cheap, but that
   was before batches invited such spans. The same goes for case 7 with its long event inside a
   `sequence`: with a million in place of T, it takes 11 s and 610 MB.
4. **After a long rest, a small batch can pay for as long a stretch of notes.** With 1,100,000 cycles
   of rest and then a note in each cycle, a batch of 3 takes 279 MB.
5. **Changing only some events, again and again, doubles a query's time at each change.** Twenty rounds
   of `p = stack([p.mask(gate).late("1/64"), p.opposite_mask(gate)])` on three steps take 27 s to give
   one cycle's four events, and sixteen take 1.6 s. Round i's gate is `sequence([x, rest]).fast(i)`.
   Rule 6 allows it, but README.md warns only of doubling while a pattern is built.

### What I tried
All through a separate program that adds the package.
- 30,000 random patterns of every kind, up to seven deep, against a new model in Python that goes one
  instant at a time. Queries and whole loops of batches matched in values, extents, visible parts,
  order and remainders, also at times past an Int and with the largest limit.
- 50,000 fractions of up to 2,200 bits against Python, for reading, printing, `floor`, `to_int` and
  `to_float`, and 46 odd texts for `parse`. Limits of 0 and -1 are refused.
- Masks, combinations, sequences and variations nested 20,000 deep, a chord of 200,000 notes, events
  10^1000 cycles apart, a period of 10^12, and eight tasks playing one pattern.
