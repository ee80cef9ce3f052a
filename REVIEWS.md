# Reviews

## 2027-01-07, at 31ca6a7
I found no wrong answer, lost event or unexpected panic. There's one bug, of speed.

### Bug: a gradual tempo change takes minutes
- **Input:** 10,000 notes whose tempo rises from 60 to 160, by 0.01 a note, each weighted by its
  length. It's queried once, over `Span.cycle(0)`.
  ```stet
  cycles.weighted(List.filled_by(10_000, i => (Positive(Fraction(6000, 6000 + i)), cycles.repeat(i))))
  ```
- **Right answer:** its 10,000 events, in seconds. A plain loop over Python's `Fraction` works out the
  same exact extents in 21 s. README.md says that a million events take about a second, and doesn't
  warn of this. Rule 6 of NOTES.md says only that longer numbers slow each step.
- **What it did:** it gave the 10,000 events after 253 s, of which 55 s went on building and 199 s on
  the query. 5,000 notes took 65 s (Python: 5 s), and 1,000 took 2.5 s (0.16 s). At those two sizes a
  release was no faster.

### For the owner to decide
The ticket, README.md or NOTES.md allows each of these, but they could hurt a user.
1. **A chord can overfill the queue** (question 1 in NOTES.md). A stack of three `repeat`s, in 0..2
   with a limit of 2, gives three events. In 1/2..2 it gives none, and the remainder 1..2.
2. **Playing one long cycle in batches takes time by the square of its length.** `steps` of 100,000
   values, played over 0..1 in batches of 64, takes 126 s, where one `beginnings` takes 0.2 s. With
   50,000 it takes 27 s, or 0.3 s if it's slowed to four notes a cycle. The ticket lets a batch look a
   cycle ahead, but this is the busy passage that batches are for.
3. **A batch of a muted pattern goes through the whole span, and its memory grows with it.**
   `steps([1, 2, 3]).opposite_mask(repeat(1))`, in 0..1,000,000 with a limit of 3, takes 13 s and
   609 MB to give nothing. So a span like case 8's 0..T is out of reach. The README's reversed pattern
   that never begins takes 2.4 s and 279 MB there. You settled that silence needn't be cheap, but that
   was before batches invited such spans. The same goes for case 7 with its long event inside a
   `sequence`: with a million in place of T, it takes 11 s and 610 MB.
4. **After a long rest, a small batch can pay for as long a stretch of notes.** With 1,100,000 cycles
   of rest and then a note in each cycle, a batch of 3 takes 279 MB.
5. **Changing only some events, again and again, doubles a query's time at each change.** Twenty rounds
   of `p = stack([p.mask(gate).late("1/64"), p.opposite_mask(gate)])` on three steps take 27 s to give
   one cycle's four events, and sixteen take 1.6 s. Round i's gate is `sequence([x, rest]).fast(i)`.
   Rule 6 allows it, but README.md warns only of doubling while a pattern is built.

### What I tried
All through a separate program that adds the package.
- 30,000 random patterns of every kind, up to seven deep, against a new model in Python that goes one
  instant at a time. Queries and whole loops of batches matched in values, extents, visible parts,
  order and remainders, also at times past an Int and with the largest limit.
- 50,000 fractions of up to 2,200 bits against Python, for reading, printing, `floor`, `to_int` and
  `to_float`, and 46 odd texts for `parse`. Limits of 0 and -1 are refused.
- Masks, combinations, sequences and variations nested 20,000 deep, a chord of 200,000 notes, events
  10^1000 cycles apart, a period of 10^12, and eight tasks playing one pattern.

## 2027-01-07, at 4f25c0c
A second look, where the review above didn't go. I found no wrong or lost event. There's one bug, in
what a user's release has to prove. The code hasn't changed, so all of the above is still open.

### Bug: an unrelated claim makes a user's release prove the package's claims
- **Input:** `stet release` of this program, in an empty project that has added the package. Its only
  claim has nothing to do with patterns.
  ```stet
  import local/cycles { Span }

  fn volume(n: Int) -> Int {
    claim 0 <= result <= 127

    n.clamp(0, 127)
  }

  fn show() { Console.print("{cycles.steps([1, 2]).query(Span.cycle(0))}") }

  fn main() {
    show()
    Console.print("{volume(Env.args().size)}")
  }
  ```
- **Right answer:** "Proved 1 claim", as for `volume` in a program without the package. Rule 7 of
  NOTES.md says "Unless my own proofs rely on the package's claims, my release has none of them to
  prove", and README.md says the same under "What's proved".
- **What it did:** "Proved 41 claims". With `--fresh` it took 33 s, against 13 s with no claim. The
  cost grows with the types of value that are played: a program with ten, among them nested patterns
  and a recursive variant, took 490 s beside one other release, against 61 s with no claim. Every
  release that I tried did pass, so I've seen only lost time. But README.md says that these proofs may
  fail for a user's type, and rule 7 is what should keep that from such a user.

### For the owner to decide
README.md or NOTES.md allows or warns of most of these, but they could hurt a user.
1. **Masking by a score that has a layer for each note takes minutes.** Layer i of 10,000 is
   `weighted([(1, repeat(i)), (9999, silence())])`, late by i/10000. Their stack is queried over one
   cycle in 0.1 s, but `steps` of 10,000 values masked by it take 249 s, and 5,000 of each take 65 s.
   Rule 6 lets a stack ask each layer, but README.md says a million main events take five seconds.
2. **`combine` panics over a pair that never meets.** Take `steps` of the chords [60, 64, 67] and
   [60, 64, 67, 70], combined with `steps([2, 3])` by `(chord, i) => chord[i]`. It would play 67 and
   70, but building it panics, on index 3 of the first chord.
3. **A few long lanes use up the memory.** Three `steps` of 512 values, combined in turn into tuples,
   take 3.2 GB to give 512 events. Two of 10,000 take 1.6 GB. So does a gate with a chain of
   variations: a mask by two slots with 22 `every_nth` reversals takes 3.2 GB.
4. **A long note in a slot can change its value partway, or lose its beginning.** Let p be
   `sequence([repeat(1).slow("2"), silence()])`, in 0..2. Combined with `steps([10, 20])`, it begins
   with 10 and continues with 20. Masked by `sequence([silence(), repeat(1)])`, only the continuation
   is left. That follows from NOTES.md, but README.md warns of such a thing only for reversals.
5. **`fallback: none` silently drops events when the second pattern holds optionals.** It means "no
   fallback", even where `join` takes an `Int?`. The value none has to be passed inside a `some`.
6. **Nesting runs out far sooner in JavaScript and Wasm** than README.md's "tens of thousands". In
   node, a query panics on 5,000 nested stacks, or on a chain of 2,000 variations (1,000 in Wasm).
7. **Long decimals are slow.** With `.late("0.30000000000000004").fast("1.0594630943592953")`, as
   printed floats would give, a million events take 16 s and not about one. `Fraction.parse` has no
   limit on outside text, and a million digits take 23 s.

### What I tried
All through separate programs that add the package.
- Releases of a user's program, with a claim of its own, for over twenty types of value, and one with
  `must only panic explicitly`. All passed, as did slow/release_with_claim.sh.
- Builds for JavaScript and Wasm, in node but not a browser. On 5,000 random patterns, queries and
  loops of batches matched the native build, at times around 2^32, 2^53 and 2^63. On 20,000 pairs of
  fractions, arithmetic and `to_float` matched Python's.
- Values that are NaN, optional, ranged, a megabyte long, or hold a pattern of their own type.
- Mistakes that mustn't pass silently. A literal such as `"1{n}/4"`, and `<`, `max` or `sorted` on
  fractions, don't compile, and `fast("0")` panics.
- The order of 67,000 events in 50 layers, with many ties, and dropping a pattern five million deep.
