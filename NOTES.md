# Notes

## Open questions about the spec
1. **Is it all right that any claim of mine costs my release the package's proofs (rule 7)?** Stet
   proves a package's claims about its types as soon as a program has anything to prove. The package
   could only avoid that by giving those up, such as that every fraction is in lowest terms, and
   nearly all of its other proofs rest on them. So they stay.

## Rules that must always hold
1. However I cut time into adjoining queries, I get the same beginnings: none lost, none doubled.
   That goes for a span that I play in batches too.
2. Times are exact. Nothing is rounded and nothing overflows, however late or fine the time.
3. I get just the events that touch my span. An event's visible part is never empty, and lies inside
   both my span and the event's full extent.
4. Reversing twice gives me the original events.
5. Speeding up and slowing down equally gives me the original events.
6. A query doesn't work through the time before my span, or the events outside it. Exactly:
   - Each part of a pattern is asked only about the time in my span at which it can be seen.
   - In that time, a `repeat` or a reversal takes a step for each of its cycles, a sequence for each
     of its slots, and an `every_nth` for each of its rounds. That's so even if they have no events.
   - A part that holds no value at all, or has none left after `keep`, is skipped in one step,
     however many cycles it has.
   - Beyond that, a speed or a shift takes one step, a stack asks each of its layers, a sequence
     finds its first slot by halving, and what's found is sorted. Longer numbers slow each step.
   - The one exception: for each main event of a combination or a mask that touches my span, the
     second pattern may be asked about the instant at which that event starts. Nothing works through
     the time in between, or the second's other events, however fast it runs.
7. If my program has nothing to prove, my release proves none of the package's claims, so no type of
   value can stop it. If it has any `claim`, `proved require`, `prove` or `invariant`, however
   unrelated, my release also proves the package's claims about its types and its `proved require`s,
   and all that those rest on, in the code that I reach. A `tested claim`, a `require` or a `where`
   doesn't count. It costs about 20 s for one type of value, and about 30 s for each further one.
8. An event's value, and whether it's there at all, never depend on which span touching it I ask about.
9. A mask and its opposite together give exactly the original events: none lost, none doubled.
10. Combining, masking and keeping never move, shorten or cut an event.
11. The package's own fraction arithmetic only divides by a denominator above zero.
12. Every event in a batch is a beginning in my span, with its own value and full extent.
13. A remainder lies inside my span and is shorter than it, so my loop always moves on.
14. If I give a fallback, no event is dropped for meeting nothing, whatever the fallback's value.
15. A small batch doesn't pay for the rest of its cycle, or of its span. It looks at most four times
    as far as the distance to its remainder's start, and never outside the span.
16. A batch keeps no memory for the events that it goes past, such as those that a mask drops. It may
    take time for each of them.

## Other rules
- An empty span has no events, even in the middle of one. A pattern of no items is silent.
- Events that start together come in the order of their layers. Equal events in two layers both stay.
- An item of a sequence or an alternation moves on by one of its own cycles at each of its turns.
- An event that's longer than its slot keeps its full extent, but is visible only in the slot. The
  rest shows in the item's next turn, as a continuation whose extent is measured from that slot.
- Reversing mirrors each cycle by itself, so an event that crosses a cycle line is mirrored about
  each cycle separately. A part of it is a beginning only if the original ended in that part.
- An event that's visible without a break comes as one event, however many cycles it lasts. But the
  two versions of an `every_nth` count as different layers, so an event is cut where they switch.
- A variation replaces a cycle with the same cycle of the changed pattern, and delays nothing.
- An event meets whatever a second pattern shows, begun or continued, at the instant when its own full
  extent starts. At a boundary that's the event that starts. One that's hidden by its slot isn't met.
- Combining gives an event for each meeting, equal ones included, in the order of the main pattern's
  layers and then the second's. An event that meets nothing is dropped, unless there's a fallback.
- A mask keeps an event once, however many it meets.
- My functions may be called while a pattern is built, even for values that never meet. A 64-note
  melody, combined in turn with three patterns of 16 values, builds and answers in two seconds or so.
- A batch is the span's earliest beginnings, in the usual order, up to a limit (but see chords, below).
  Continuations aren't given, and don't count. A limit below one is refused, as a period below one is.
- The remainder runs from the first beginning that was left out to the span's end, and there's none if
  none was left out. The visible parts of the batch's events stop where it starts.

### Settled by the owner
- A silent span needn't be cheap, beyond what rule 6 says. A fast, nearly silent reversal takes a step
  for each of its cycles, and a long event in a sequence takes time and memory for each of its slots.
- `map` needn't cope with long chains of variations. Its cost doubles with each `every_nth`.
- "Every third" is the third, the sixth and so on: cycles 2, 5, 8, unless I choose others.
- Reversing plays each cycle backward, and the cycles stay in their order. So an event that crosses a
  cycle line can continue without ever having begun.
- A speed of zero or less is refused.
- A batch never splits a chord, that is, beginnings that start together. One that doesn't fit is left
  for the next batch, so this one is short, and may be empty. One at the very start of the span that's
  larger than the limit comes whole and alone, and the call doesn't fail.
