# Notes

## Open questions
None.

## Rules that always hold
1. Every count equals a fresh count of that window alone.
2. A newcomer is in this window and wasn't in the one before, and a departure is the reverse. None is missed or listed twice.
3. The previous distinct count, plus newcomers, minus departures, equals the new one.
4. Every tied leader is reported, and where a tie has to be cut or put in order, the key that comes first in the window wins. Hash order never shows.
5. A window holds exactly the items that I asked for, and no window is skipped, even an empty one.
6. Input that's out of order, by more than any allowance that I named, is refused before any window is reported, and is never miscounted. For a feed, that's the whole batch.
7. However I cut my items into batches and move the clock, a feed reports each complete window once, with the answers that one call on all the accepted items gives. For a feed of time, those are in order of time, and items that tie are in the order I gave them.
8. A refused call leaves my feed just as it was.
9. A feed doesn't grow with the number of items, or of different keys, that have gone by. An item that's still within my allowance of the latest, and that the clock hasn't passed, hasn't gone by. But a feed never grows with items that are at or after the end of its last listed period, or with any if it lists none.
10. An item that's within my allowance, and not earlier than the clock, is never refused as too early.
11. A program that was written before allowances still builds, and keeps its answers and its speed.
12. Where a few keys are busy and the rest occur once, the time for my top keys doesn't grow with the window or the burst.

## Other rules
- Asking for the keys seen at least 0 times, or fewer, gives the window's own keys, as 1 does.
- An empty window has no leaders, and all of the previous window's keys are its departures.
- "The previous window" is the last one reported. A key that's only in a gap between two is never mentioned.
- Items outside every period aren't counted, but still have to be in order, and the key function is still called on them.
- If both an item and a period are at fault, the refusal names the item. A period that's both reversed and out of order is called reversed.
- A feed's clock starts before every moment, and not at its first period. So items before that period are accepted, and count toward a window's start and end.
- A feed asks a refused batch's items for their times, but not for their keys.
- When a feed's report fails, the rest of its batch isn't asked for keys.
- A feed whose report has failed says so even to a call that would have done nothing, or had a problem of its own.
- Periods without end stop at the last Moment, about 18,000 years from now. One that would end later is never reported.
- The limit of ten million periods is for each call, whether it gives items or moves the clock. Listed periods have none.
- With an allowance, that limit of ten million is still on the periods that the call completes, and not on those that it leaves waiting for late items.
- If a feed is opened with a negative allowance and its periods are at fault too, the refusal names the periods' problem.
- A feed asks a late item for its key in the call that gives it, so `key` sees the items in the order they were given.
- An allowance reaches no further back than the first Moment, about 18,000 years ago. So any item completes an empty period that ends there.
