# Notes

## Open questions
- **Should a window that's cut short be reported?** The spec doesn't say. Only whole windows are, since a count over 12 days would pass for one over 30. So a list that's shorter than one window has none.
- **Where do windows of time begin and end?** The items can't show when the records began or stopped, or when the caller's day starts. So the caller names the period to cover.
- **What are the first window's newcomers?** All of its keys, as if an empty window came before it.
- **May a key be required to be safe on other threads?** Today a key can be anything that a Map accepts, including a host's handle, so only the module `threaded` handles keys on all cores. If handles needn't be keys, `variety` could do that for everyone, and `threaded` could go.
- **Does `most_common` have to be fast whatever the ties are?** Today it may sort a whole tie for each window. With a window of a million items that moves by one, and 50,000 tied keys near its end, 200,000 calls of `most_common(1)` take 24 s. Keeping each tie in order would cure that, but every caller's slide would then take log n time for each item.
- **Will keys ever be long?** Today they're read thousands at a time, for speed. So 200,000 items with ten different 50 KB keys take 840 MB, or 3.4 GB with `threaded`, where borrowed keys take 13 MB. Smaller batches would use less, at some cost in speed for ordinary keys.
- **Should `Period.windows` refuse to make too many periods?** It has no limit, so a step of `1us` over a year ends the program for lack of memory. That matters if a caller takes the step from its own users. A limit would need a number and a new `Problem`.

## Rules that always hold
1. Every count equals a fresh count of that window alone.
2. A newcomer is in this window and wasn't in the one before, and a departure is the reverse. None is missed or listed twice.
3. The previous distinct count, plus newcomers, minus departures, equals the new one.
4. Every tied leader is reported, and where a tie has to be cut or put in order, the key that comes first in the window wins. Hash order never shows.
5. A window holds exactly the items that I asked for, and no window is skipped, even an empty one.
6. Input that's out of order is refused before any window is reported, and is never miscounted.

## Other rules
- Asking for the keys seen at least 0 times, or fewer, gives the window's own keys, as 1 does.
- An empty window has no leaders, and all of the previous window's keys are its departures.
- "The previous window" is the last one reported. A key that's only in a gap between two is never mentioned.
- Items outside every period aren't counted, but still have to be in order, and the key function is still called on them.
- If both an item and a period are at fault, the refusal names the item. A period that's both reversed and out of order is called reversed.
- `most_common` takes a Size, so a negative limit is the caller's bug, and panics.
