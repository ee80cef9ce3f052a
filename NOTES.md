# Notes

## Open questions about the spec
- **Does "works out only the events that touch it" make every silent span cheap?** Taken as no: see
  rule 6. `silence().every_nth(1_000_000_000_000, _ => repeat("a")).reversed().fast("100000000")`
  has no events in 0..1, but its reversal takes 100 million steps there, which is minutes. Making
  that cheap in general would mean finding a pattern's next event without walking to it. Likewise
  `sequence([repeat("a").slow("3000000")])` takes 6 s and 440 MB to find one event in 0..3000000.
- **Does `map` have to cope with long chains of variations?** Taken as no. Its cost doubles with each
  `every_nth`, so after 22 it takes 3 GB, and a few more would exhaust memory. Mapping at each query
  would avoid that, but `map` could then take only a named function that can't fail, and no closure.
- **Which repetition is "every third"?** Taken as plain English: the third, the sixth and so on,
  which are cycles 2, 5, 8. TidalCycles changes cycles 0, 3, 6, so the caller can choose the first.
- **What does reversing an endless pattern mean?** Each cycle is played backward, and the cycles
  stay in their order. So an event that crosses a cycle line can continue without having begun:
  `repeat("a").slow("2").every_nth(2, p => p.reversed(), including: 0)` has no beginnings at all, and
  a player stays silent. Making each piece begin would stop two reversals from restoring the event.
- **What is a speed of zero or less?** Refused, since no slowing down could undo a speed of zero.

## Rules that must always hold
1. However I cut time into adjoining queries, I get the same beginnings: none lost, none doubled.
2. Times are exact. Nothing is rounded and nothing overflows, however late or fine the time.
3. I get just the events that touch my span. An event's visible part is never empty, and lies inside
   both my span and the event's full extent.
4. Reversing twice gives me the original events.
5. Speeding up and slowing down equally gives me the original events.
6. A query doesn't work through the time before my span, or the events outside it. Exactly:
   - Each part of a pattern is asked only about the time in my span at which it can be seen.
   - In that time, a `repeat` or a reversal takes a step for each of its cycles, a sequence for each
     of its slots, and an `every_nth` for each of its rounds. That's so even if they have no events.
   - A part that holds no value at all is skipped in one step, however many cycles it has.
   - Beyond that, a speed or a shift takes one step, a stack asks each of its layers, a sequence
     finds its first slot by halving, and what's found is sorted. Longer numbers slow each step.
7. Unless my own proofs rely on the package's claims, my release has none of them to prove, so no
   type of value can stop it.

## Other rules
- An empty span has no events, even in the middle of one. A pattern of no items is silent.
- Events that start together come in the order of their layers. Equal events in two layers both stay.
- An item of a sequence or an alternation moves on by one of its own cycles at each of its turns.
- An event that's longer than its slot keeps its full extent, but is visible only in the slot. The
  rest shows in the item's next turn, as a continuation whose extent is measured from that slot.
- Reversing mirrors each cycle by itself, so an event that crosses a cycle line is mirrored about
  each cycle separately. A part of it is a beginning only if the original ended in that part.
- An event that's visible without a break comes as one event, however many cycles it lasts. But the
  two versions of an `every_nth` count as different layers, so an event is cut where they switch.
- A variation replaces a cycle with the same cycle of the changed pattern, and delays nothing.
