# Notes

## Open questions
None.

## Rules that always hold
1. Every count equals a fresh count of that window alone.
2. A newcomer is in this window and wasn't in the one before, and a departure is the reverse. None is missed or listed twice, so the previous distinct count, plus newcomers, minus departures, equals the new one.
3. Every tied leader is reported, and where a tie has to be cut or put in order, the key that comes first in the window wins. Hash order never shows.
4. A window holds exactly the items that I asked for, and no window is skipped, even an empty one.
5. Input that's out of order, by more than any allowance that I named, is refused before any window is reported, and is never miscounted. An item that's within my allowance, and not earlier than the clock, is never refused as too early. A feed refuses a whole batch or none of it, and any refused call leaves it just as it was.
6. However I cut my items into batches and move the clock, a feed reports each complete window once, with the answers that one call on all the accepted items gives. For a feed of time, those are in order of time, and items that tie are in the order I gave them.
7. A feed doesn't grow with the number of items, or of different keys, that have gone by. An item that's still within my allowance of the latest, and that the clock hasn't passed, hasn't gone by. But a feed never grows with items that are at or after the end of its last listed period, or with any if it lists none.
8. Where a few keys are busy and the rest occur once, the time for my top keys doesn't grow with the window or the burst.

## Other rules
- Asking for the keys seen at least 0 times, or fewer, gives the window's own keys, as 1 does.
- An empty window has no leaders.
- A key that's only in a gap between two windows is never mentioned.
- Items outside every period still have to be in order, and the key function is still called on them.
- Where the input has several faults, a refusal names an item's before a period's, and the periods' before a negative allowance. A period that's both reversed and out of order is called reversed.
- A feed's clock starts before every moment, and not at its first period. So items before that period are accepted, and count toward a window's start and end.
- A feed asks each item for its key in the call that gives it, in the order given, even if the item is late. A refused batch is asked for its times, but not for its keys. When a report fails, the rest of its batch isn't asked for keys.
- A feed whose report has failed says so even to a call that would have done nothing, or had a problem of its own.
- The limit of ten million periods is for each call, whether it gives items or moves the clock. It counts the periods that the call completes, and not those that it leaves waiting for late items. Listed periods have no limit.
- Periods without end stop at the last Moment, about 18,000 years from now. One that would end later is never reported.
- An allowance reaches no further back than the first Moment, about 18,000 years ago. So any item completes an empty period that ends there.
