# Notes

## Open questions about the spec
- **Which repetition is "every third"?** Taken as plain English: the third, the sixth and so on,
  which are cycles 2, 5, 8. TidalCycles changes cycles 0, 3, 6, so the caller can choose the first.
- **What does reversing an endless pattern mean?** Each cycle is played backward, and the cycles
  stay in their order.
- **What is a speed of zero or less?** Refused, since no slowing down could undo a speed of zero.

## Rules that must always hold
1. However I cut time into adjoining queries, I get the same beginnings: none lost, none doubled.
2. Times are exact. Nothing is rounded and nothing overflows, however late or fine the time.
3. I get just the events that touch my span. An event's visible part is never empty, and lies inside
   both my span and the event's full extent.
4. Reversing twice gives me the original events.
5. Speeding up and slowing down equally gives me the original events.
6. A query doesn't work through the time before my span, or the events outside it.
