# Notes

## Rules that must always hold
1. However I cut time into adjoining queries or batches, I get the same beginnings: none lost, none
   doubled.
2. Times are exact. Nothing is rounded and nothing overflows, however late or fine the time, and the
   package's own fraction arithmetic only divides by a denominator above zero.
3. I get just the events that touch my span. An event's visible part is never empty, and lies inside
   both my span and the event's full extent.
4. Reversing twice gives me the original events.
5. Speeding up and slowing down equally gives me the original events.
6. A query doesn't work through the time before my span, or the events outside it. Exactly:
   - Each part of a pattern is asked only about the time in my span at which it can be seen.
   - In that time, a `repeat` or a reversal takes a step for each of its cycles, a sequence for each
     of its slots, and an `every_nth` for each of its rounds. That's so even if they have no events.
   - A part that holds no value at all, or has none left after `keep`, is skipped in one step,
     however many cycles it has.
   - Beyond that, a speed or a shift takes one step, a stack asks each of its layers, a sequence
     finds its first slot by halving, and what's found is sorted. Longer numbers slow each step.
   - The one exception: for each main event of a combination or a mask that touches my span, the
     second pattern may be asked about the instant at which that event starts. Nothing works through
     the time in between, or the second's other events, however fast it runs.
7. If my program has nothing to prove, my release proves none of the package's claims, so no type of
   value can stop it. If it has any `claim`, `proved require`, `prove` or `invariant`, however
   unrelated, my release also proves the package's claims about its types and its `proved require`s,
   and all that those rest on, in the code that I reach. A `tested claim`, a `require` or a `where`
   doesn't count. That may cost what README.md says.
8. An event's value, and whether it's there at all, never depend on which span touching it I ask about.
9. A mask and its opposite together give exactly the original events: none lost, none doubled.
10. Combining, masking and keeping never move, shorten or cut an event.
11. An event of a combination that meets nothing is dropped only if I give no fallback. If I give one,
    the event meets that instead, whatever its value.
12. Every event in a batch is a beginning in my span, with its own value and full extent. The
    remainder lies inside my span and is shorter than it, so my loop always moves on.
13. A small batch doesn't pay for the rest of its cycle, or of its span. It looks at most four times
    as far as the distance to its remainder's start, and never outside the span. It keeps no memory
    for the events that it goes past, such as those that a mask drops, though it may take time for each.

## Other rules
- An empty span has no events, even in the middle of one. A pattern of no items is silent.
- Equal events in two layers both stay.
- An item of a sequence or an alternation moves on by one of its own cycles at each of its turns.
- An event that's longer than its slot keeps its full extent, but is visible only in the slot. The
  rest shows in the item's next turn, as a continuation whose extent is measured from that slot.
- A part of a reversed event that crosses a cycle line is a beginning only if the original ended in
  that part.
- A variation replaces a cycle with the same cycle of the changed pattern, and delays nothing.
