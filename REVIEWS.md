# Reviews

## 2027-01-09, at d133232
**No bug was found.**

### What was tried
All of it ran in separate projects that added the package as README.md says.
- About 124,000 random cases, some with hundreds of thousands of items, against a fresh count written for this review. Every answer of `by_items`, `by_time` and both feeds matched, in both modules, and so did each refusal's position and the call that completed each period. They had many ties, late and refused batches, clock moves, gaps, empty and repeated periods, allowances from 0 to the longest, times at the first and last Moment, and the largest size and step.
- Keys that are borrowed text, Frozen, boxed, optional or `()`. One feed shared by eight tasks, a long call in a canceled task, and README.md's examples.
- The limit of ten million periods with an allowance, on each side of it.
- Times as one argument changed. Three million items took 0.3 to 1.2 s for allowances from 0 to 100 million seconds, even with every time tied. The ticket's case 7 took 0.04 s. A feed stayed under 14 MB over 30 million late items.
- A user's own claims about calls whose functions fail, print, read the clock or return floats. They were proved in a minute or less.

### For the owner to decide
README.md or NOTES.md names each of these gaps, and each could hurt a user.
1. **One busy key can make `most_common` take minutes.** Take two million items with different keys, but give items 500,000 to 999,999 one key, as a bot would. `by_items` with size 1,000,000, step 1 and `most_common(10)` took 143 s, against 0.2 s without the bot. You accepted the cost that README.md gives, which is 0.1 ms a window for a tie of 50,000. That's the easy case: with 50,000 keys that each occur twice, in random order, it was 0.5 ms.
2. **A failing report loses answers that were already made.** Give `ItemFeed<Int>.new(1, 1)` the batch 1, 2, 3, with a report that fails on the third window. The first two answers are never returned, and the feed has stopped for good. Only NOTES.md says that they're lost, and a user reads README.md.
3. **A negative limit panics.** `most_common(-1)` ends the program, where `seen_at_least(-1)` answers and a size of -1 is refused. That matters if the limit comes from a request. Only NOTES.md says so.
4. **A long allowance holds items that no period can use.** With its only listed period already reported, and an allowance of a billion seconds, a feed held ten million more items in 540 MB.

These three do as README.md warns, and you've settled them already.
- One item dated 2207 completed 65,670 daily periods, and the next true item was refused.
- Ten different 50 KB keys, copied for 200,000 items, took 840 MB, or 3.4 GB with `threaded`.
- `windows` with a step of `1us` over a year ran out of memory.
