# Reviews

## 2027-01-09, at d133232
**No bug was found.**

### What was tried
All of it ran in separate projects that added the package as README.md says.
- About 124,000 random cases, some with hundreds of thousands of items, against a fresh count written for this review. Every answer of `by_items`, `by_time` and both feeds matched, in both modules, and so did each refusal's position and the call that completed each period. They had many ties, late and refused batches, clock moves, gaps, empty and repeated periods, allowances from 0 to the longest, times at the first and last Moment, and the largest size and step.
- Keys that are borrowed text, Frozen, boxed, optional or `()`. One feed shared by eight tasks, a long call in a canceled task, and README.md's examples.
- The limit of ten million periods with an allowance, on each side of it.
- Times as one argument changed. Three million items took 0.3 to 1.2 s for allowances from 0 to 100 million seconds, even with every time tied. The ticket's case 7 took 0.04 s. A feed stayed under 14 MB over 30 million late items.
- A user's own claims about calls whose functions fail, print, read the clock or return floats. They were proved in a minute or less.

### For the owner to decide
README.md or NOTES.md names each of these gaps, and each could hurt a user.
1. **One busy key can make `most_common` take minutes.** Take two million items with different keys, but give items 500,000 to 999,999 one key, as a bot would. `by_items` with size 1,000,000, step 1 and `most_common(10)` took 143 s, against 0.2 s without the bot. You accepted the cost that README.md gives, which is 0.1 ms a window for a tie of 50,000. That's the easy case: with 50,000 keys that each occur twice, in random order, it was 0.5 ms.
2. **A failing report loses answers that were already made.** Give `ItemFeed<Int>.new(1, 1)` the batch 1, 2, 3, with a report that fails on the third window. The first two answers are never returned, and the feed has stopped for good. Only NOTES.md says that they're lost, and a user reads README.md.
3. **A negative limit panics.** `most_common(-1)` ends the program, where `seen_at_least(-1)` answers and a size of -1 is refused. That matters if the limit comes from a request. Only NOTES.md says so.
4. **A long allowance holds items that no period can use.** With its only listed period already reported, and an allowance of a billion seconds, a feed held ten million more items in 540 MB.

These three do as README.md warns, and you've settled them already.
- One item dated 2207 completed 65,670 daily periods, and the next true item was refused.
- Ten different 50 KB keys, copied for 200,000 items, took 840 MB, or 3.4 GB with `threaded`.
- `windows` with a step of `1us` over a year ran out of memory.

## 2027-01-09, at 4d48a8e
**No bug was found.** This review looked where the one above didn't, and left README.md's section on proofs alone.

### What was tried
The callers were separate projects that added the package as README.md says.
- **Other targets.** 6,078 cases against a fresh count written for this review, built natively, as JavaScript and as Wasm. Every answer of `by_items`, `by_time` and both feeds matched. They had up to 450,000 Text keys, lengths at the package's own thresholds, limits for `most_common` from 0 to 2^56, and times a microsecond apart at each end of the range.
- **One call inside another.** Long calls inside a report, a key function, a parallel loop, tasks and a `const`. Calls that a limit on time or memory stopped partway, each followed by another call.
- **Awkward keys.** Keys nested 100,000 deep, and a million keys in each of 14 patterns that a weak hash would confuse. None of those patterns took half a second. A key that borrows from a reused buffer is refused by the compiler.
- **Odd shapes.** Periods that only grow or only shrink, two million items at one moment and then a trickle, 100,000 feeds at once, a feed past its 2^32nd item, and six runs at once on four cores. None stalled.
- **Callers from before allowances.** One program, built against 6496119 and against this commit, gave the same totals from seven feeds, in the same time to within the noise. Four of five claims about a feed that were proved then are still proved. The fifth is gap 1 below.
- slow/claims.sh passed, the demo is right, and the benchmark's times and memory agree with README.md.

### For the owner to decide
The four gaps above still stand, since no code has changed. These two are new, and neither gives a wrong answer.
1. **An old caller's release can fail, if it claims that a feed refuses late items.** A program with this function is released against 6496119. Today `stet build` passes and the answers are the same, but `stet release` fails with "the claim … isn't proved".
   ```stet
   fn add_two(edit feed: variety.TimeFeed<Int>, a: Moment, b: Moment) -> List<Size> {
     claim if b < a { fails }

     feed.add([a, b], _ => 1, t => t, (_, window) => window.distinct_count())
   }
   ```
   NOTES.md's rule 11 says that such a program "still builds". I don't count this as a bug, since the function can now be given a feed with an allowance, as you asked, and the claim is false for that feed. The claim is still proved if the function opens its own feed, or begins with `proved require feed.state().allowance == 0s`. README.md doesn't mention `state()`.
2. **A feed can't be copied, and README.md doesn't say so.** The compiler refuses `copy feed`, a feed in `shared_state`, and one in a page's `var`. Those last two are where Stet's guides have a server or a page keep its state, so someone who's following a live log may well try them. A feed in a local variable or a Map works.
