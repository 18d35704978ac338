# variety
This is a Stet package that slides a window along a list, and tells you about the keys in each window: how many different ones there are, which are the most common, and which have just appeared or gone.

Use it for a question such as "how many different people visited in each thirty days?" You can't add up daily counts to answer that, and counting every window afresh is slow. So this package slides across the list once, and updates its tallies as items enter and leave. It can also follow a log that's still growing.

The counts and lists that it gives are proved to equal a fresh count of each window, for a sample caller. Its speed is only tested. The last section, "What's proved, and what's tested", has the details.

## A first program
This program counts a site's visitors over three days, and moves on a day at a time. Make a project and add the package to it. `PATH/TO/THIS/FOLDER` stands for the full path of the folder that holds this README.md.

```sh
stet new visitors tool empty
cd visitors
stet add PATH/TO/THIS/FOLDER stats/variety
```

Replace src/main.stet with this:

```stet
import time
import stats/variety { Period, Window }

data Visit { visitor: Text, at: Moment }

fn day(number: Int) -> Moment { time.Date { year: 2027, month: 1, day: number }.start_of_day() }

fn describe(period: Period, window: Window<Text>) -> Text {
  "From {time.date(period.start)}: {window.distinct_count()} visitors"
    + ", top [{window.leaders().join(" ")}]"
    + ", new [{window.newcomers().join(" ")}]"
    + ", gone [{window.departures().join(" ")}]"
}

fn main() {
  // The visits have to be in order of time.
  visits = [
    Visit { visitor: "ann", at: day(1) },
    Visit { visitor: "bob", at: day(1) },
    Visit { visitor: "ann", at: day(2) },
    Visit { visitor: "cy", at: day(3) },
    Visit { visitor: "cy", at: day(4) },
    Visit { visitor: "di", at: day(5) },
  ]

  periods = Period { start: day(1), end: day(6) }.windows(size: 3 * 24h, step: 24h)
  lines = variety.by_time(visits, visit => visit.visitor, visit => visit.at, periods, describe)
  for line in lines { Console.print(line) }
}
```

Then run it:

```sh
stet run
```

It prints a line for each window:

```text
From 2027-01-01: 3 visitors, top [ann], new [ann bob cy], gone []
From 2027-01-02: 2 visitors, top [cy], new [], gone [bob]
From 2027-01-03: 2 visitors, top [cy], new [di], gone [ann]
```

You give the package your *items*, a function that returns an item's *key*, and a *report*, which is a function that says what you want from each window. Here the items are visits, the keys are visitors, and the report is `describe`. You get back a list of the report's *answers*, one for each window.

A key can be anything that a Map accepts, such as a number, text, a tuple or a record. An answer has to own its data, so use Text and not Str for keys that you return.

## Windows of items
`by_items` reports on each run of `size` items, and moves on by `step` items at a time.

```stet
import stats/variety

test "every three orders" {
  orders = ["tea", "tea", "jam", "bun", "jam"]
  reports = variety.by_items(orders, order => order, size: 3, step: 1, window => {
    (window.distinct_count(), window.leaders().join(" "))
  })

  expect reports == [(2, "tea"), (3, "tea jam bun"), (2, "jam")]
}
```

The first window begins at the first item, and only whole windows are reported. A step may be larger than the size, which leaves gaps.

## Windows of time
`by_time` reports on the items that fall in each of a list of periods, as the first program does. It also takes a function that returns an item's time, and it gives your report the period as well as the window.

A `Period { start, end }` includes its start and not its end. Every period is reported, even one with no items. The items have to be in order of time, and may tie.

`period.windows(size, step)` makes periods of length `size`, each starting `step` after the one before, for as long as they fit wholly inside `period`. You can also list your own, such as calendar months, local days, or the five minutes before each item. They may overlap or leave gaps, so long as none starts or ends earlier than the one before it.

**`windows` has no limit, so you have to bound it.** A step of `1us` over a year ends the program for lack of memory. If the step or the period comes from your own users, check `(period.end - period.start) / step` first.

demo/main.stet is another complete program.

## What a window tells you
Your report is given a `Window`, and can ask it any of these.

| Call | What it gives | Its cost |
|-|-|-|
| `distinct_count()` | How many different keys there are | Constant |
| `count_seen_at_least(times)` | How many of them occur at least that often | Constant |
| `highest_count()` | How often the most common key occurs, or 0 | Constant |
| `count_of(key)` | How often one key occurs | One hash lookup |
| `keys()` | Each key, once | Sorts the ties in its answer |
| `seen_at_least(times)` | The keys that occur at least that often | Sorts the ties in its answer |
| `leaders()` | All the keys that tie for the highest count | Sorts the ties in its answer |
| `most_common(limit)` | The top keys, each as `Counted { key, count }`. A limit of 0 or less gives none | Sorts the ties in its answer. See "The cost of cutting a tie" |
| `newcomers()` | The keys that the previous window didn't have, in the order they arrived | Copies its answer |
| `departures()` | The previous window's keys that this one doesn't have, in the order their last items left | Copies its answer |
| `start`, `end` | The window is `items[start..end]` | Constant |

**Ties.** `keys`, `seen_at_least`, `leaders` and `most_common` put the most common key first. Among keys that tie, the one that first occurs earliest in the window comes first. Only `most_common` ever *cuts* a tie, by leaving out some of the tied keys to meet your limit. It keeps those that come first by that same rule.

All of the first window's keys are newcomers. The slide takes constant time for each item, however large the window is.

**The cost of cutting a tie.** Suppose that a few busy keys come in a long burst, as a bot's would, and the other keys occur once each. Then the time for `most_common` depends on your limit, and not on the size of the window or the burst. Finding the top ten of a million windows, each of a million items, took 0.3 s with a burst of 500,000 items in them.

`most_common` can still be slow when two things are both true: your limit cuts a large tie among keys that each occur *twice or more*, and many other keys come before that tie's winners in the window. Then each window sorts the whole tie again, which adds up if the step is small. In one trial, 100,000 keys that occurred once were followed by 50,000 that each occurred twice. A window took about 0.7 ms when the tied keys came in random order, and 0.15 ms when they took turns. With ten times as many keys, it took about 15 ms and 2 ms.

**Memory.** A call of `by_items` or `by_time` uses 4 bytes for each item that's in some window, and keeps a copy of each different key among those items. Its other tables grow with the largest window and with the number of windows. It also holds the keys of up to 16,384 items at once, or 65,536 with `threaded` (see "Long lists"), even if they're all the same. So if your keys are long, have `key` return a borrow, as in `page => page.text[..]`.

## A log that's still growing
If you don't have all the items yet, open a *feed*, and give it items as they come. A batch can have any number of items, even one or none. Each call returns your answers for the windows that it completed, in order. A feed of time also has a *clock*, which only moves when you call `advance_to`. Use that to get the answers for periods that have ended while no items came.

```stet
import stats/variety

data Visit { visitor: Text, at: Moment }

fn describe(_period: variety.Period, window: variety.Window<Text>) -> Text {
  "{window.distinct_count()} here, new: {window.newcomers().join(" ")}"
}

test "the last ten minutes, every five" {
  opened = Moment.epoch()
  var feed = variety.TimeFeed<Text>.endless(opened, size: 10m, step: 5m)

  early = [Visit { visitor: "ann", at: opened + 1m }, Visit { visitor: "bob", at: opened + 6m }]
  expect feed.add(early, visit => visit.visitor, visit => visit.at, describe) == []

  late = [Visit { visitor: "cy", at: opened + 12m }]
  expect feed.add(late, visit => visit.visitor, visit => visit.at, describe)
    == ["2 here, new: ann bob"]

  // The site goes quiet, so a timer tells the feed how late it is.
  expect feed.advance_to(opened + 20m, describe) == ["2 here, new: cy", "1 here, new: "]
}
```

| To follow | Open | Then call |
|-|-|-|
| Windows of items | `ItemFeed<K>.new(size, step)` | `add(items, key, report)` |
| Periods that you list | `TimeFeed<K>.listed(periods)` | `add(items, key, time, report)` and `advance_to(moment, report)` |
| Periods of one length, without end | `TimeFeed<K>.endless(start, size, step)` | The same |
| Either kind of period, with late items | `TimeFeed<K>.listed_with_allowance(periods, allowance)` or `TimeFeed<K>.endless_with_allowance(start, size, step, allowance)` | The same |

K is the type of your keys, which have to own their data, so use Text and not Str. Pass the same `key` and `time` to each call. You may drop a batch once its call returns.

A feed gives the same windows that `by_items` or `by_time` would give for all the items that it has accepted, with any late ones put in order of time. So `start` and `end` count from the first of those items. The newcomers and departures compare each window with the last one that was reported, even if an earlier call reported that one.

**When a window is complete.** A window of items is complete when its last item arrives. A period is complete when one of two things happens, and nothing else completes it:
- An item arrives whose time is at or after the period's end. If you gave the feed an allowance for late items, the item has to be at least that long after the end.
- You call `advance_to` with a moment that's at or after the period's end.

**The clock never goes back.** `advance_to(moment)` does nothing if the clock is already at or past that moment. It also does nothing if the feed has accepted an item at or after that moment plus any allowance. The feed refuses items that are earlier than the clock, so if yours can be delayed, keep the clock behind by as long as they can be delayed.

**One item that's far ahead shuts out the true ones after it.** A feed can't know that 2207 was typed for 2027. It completes the periods up to then, and refuses each true item as too early. So if you don't trust your items' times, check them against your own clock first.

**A report that fails loses answers, and stops the feed.** The call passes your failure on, and never returns the answers that it had already made. You can't ask for those windows again, since the feed refuses every later call. To avoid both, see "A report that can fail".

**Cost.** Sliding takes constant time for each item on average, even in batches of one. That was about 0.1 µs with Int keys and a window of 100,000. Apart from any periods that you list, a feed's memory is in proportion to its largest window and its largest batch. To keep its memory that small, a feed counts its window afresh whenever more items have left the window than are still in it. So an occasional call takes time in proportion to the window.

### Items that are a little late
A live log seldom arrives in perfect order. Open the feed with an *allowance*, and it accepts an item that's up to that much earlier than the latest of all the items before it. This example uses the same `Visit` and `describe` as the last one.

```stet
test "a visit may be up to two minutes late" {
  opened = Moment.epoch()
  var feed =
    variety.TimeFeed<Text>.endless_with_allowance(opened, size: 10m, step: 5m, allowance: 2m)

  // The first ten minutes are over, but a visit in them could still arrive.
  first = [Visit { visitor: "ann", at: opened + 10m }, Visit { visitor: "bob", at: opened + 9m }]
  expect feed.add(first, visit => visit.visitor, visit => visit.at, describe) == []

  second = [Visit { visitor: "cy", at: opened + 8m }, Visit { visitor: "di", at: opened + 12m }]
  expect feed.add(second, visit => visit.visitor, visit => visit.at, describe)
    == ["2 here, new: cy bob"]

  too_late = [Visit { visitor: "ed", at: opened + 9m }]
  expect feed.add(
    too_late,
    visit => visit.visitor,
    visit => visit.at,
    describe,
  ) fails :item_too_early(0)
}
```

- A late item takes its place by its own time, and items with the same time stay in the order you gave them. That order decides ties, the order of newcomers and departures, and `start` and `end`.
- Each period is reported later by the length of the allowance, since it waits until no item could still fall in it.
- The clock gets no allowance. `advance_to` completes every period that ends by then, and an item that's earlier than the clock is refused.
- An allowance of zero is the same as none.

The feed holds back each item that's within the allowance of the latest, even one that's before or between the periods. It keeps that item's key and time until later items or the clock pass it.

A feed of listed periods doesn't hold back an item that's at or after the end of its last period. If its list is empty, it holds back none at all. Such an item still counts in the other ways: it can be refused as too early, it can make later items too early, and it can complete periods.

A feed's memory therefore grows with the allowance, and each item takes time in proportion to the logarithm of the number that are held back. With Int keys, sliding took about 0.14 µs an item with a thousand held, and 0.18 µs with a million.

### A report that can fail
To keep every answer and go on, have your report catch its failure and return it as that window's answer. This works for every kind of feed.

```stet
data Unpriced { order: Text }
type Bill = cents(Int) | failed(Unpriced)

fn price_of(order: Str) -> Int fails Unpriced {
  if order == "c" { fail Unpriced { order } }
  250
}

// This report can't fail, since it returns its failure.
fn bill(window: variety.Window<Text>) -> Bill {
  cents = price_of(window.leaders()[0]) catch failure { return :failed(failure) }
  :cents(cents)
}

test "a failure that's returned as an answer loses no others" {
  var feed = variety.ItemFeed<Text>.new(size: 1, step: 1)
  expect feed.add(["a", "b", "c", "d"], order => order, bill)
    == [:cents(250), :cents(250), :failed(Unpriced { order: "c" }), :cents(250)]

  // The feed goes on.
  expect feed.add(["e"], order => order, bill) == [:cents(250)]
}
```

### Keeping a feed in a server
**A feed can't be copied,** and nor can a record that holds one. So the compiler refuses a feed in a page's `var`, in a `Frozen` that you edit, and in `shared_state`, which copies its state for each change. A feed can't be saved either, so it can't go in the store or in a file, and it ends with the process. You can keep one in a local variable, a record or a Map.

To share one among a server's requests, put it behind a `locked port`, which changes it in place, one call at a time. `threaded`'s feeds are kept the same way.

```stet
import stats/variety { FeedProblem, Period }

type Visitors { feed: variety.TimeFeed<Text> }

locked port Live = Visitors { record }

// Returns each period that the visit completes, and how many different visitors it had.
fn Visitors.record(edit self, visitor: Str, at: Moment) -> List<(Period, Size)> fails FeedProblem {
  @feed.add([visitor], name => name, _ => at, (period, window) => (period, window.distinct_count()))
}

test "two requests share a feed" {
  opened = Moment.epoch()
  with Live = Visitors { feed: variety.TimeFeed<Text>.endless(opened, size: 1s, step: 1s) } {
    // A server calls `http.serve` here, and each request's handler calls `Live.record`.
    expect Live.record("a", opened) == []
    expect Live.record("b", opened + 2s) == [
      (Period { start: opened, end: opened + 1s }, 1),
      (Period { start: opened + 1s, end: opened + 2s }, 0),
    ]
  }
}
```

- Put the `with` around `http.serve`. If you use `cores.each`, put it around that too, since otherwise each core gets a feed of its own.
- Each period's answer goes to just one request, the one that completed it.
- Requests can overtake each other, so open the feed with an allowance unless you want the slower one refused as too early.
- Other requests wait while your report runs, and a panic in it ends the whole server. So keep it short, and have it return any failure as an answer.

## Long lists
`variety` uses several cores when a window moves a long way or an answer is long, but it only handles your keys on your own thread. To have it look keys up and copy them on all cores too, change the import:

```stet
import stats/variety/threaded as variety
```

`threaded` has the same names and gives the same answers, and your own functions still run on your thread, in order. But its `Window` and its feeds are types of their own, and its keys can't hold a handle from another language (a *host's handle*) that has to stay on one thread. Its feeds copy long answers on all cores, but look keys up on your thread.

bench/main.stet makes three reports on ten million visits. On a shared machine with four cores, they took about:

| Report | `variety` | `threaded` |
|-|-|-|
| Repeat visitors, leaders, top ten and changes in each 30 days of a year | 1.8 s | 1.1 s |
| Leaders, top ten and changes among the pages of each 10,000 visits, moving by one | 0.9 s | 0.7 s |
| Distinct visitors in each 24 hours of the last week | 0.05 s | 0.05 s |

The log itself takes 710 MB, and the reports add 215 MB at their peak.

## Failures
`by_items`, `by_time` and `windows` fail with a `variety.Problem`, before any window is reported. The number n is the position of the first item or period that's at fault, counting from 0.

| Problem | When |
|-|-|
| `:size_not_positive`, `:step_not_positive` | A size or a step is 0 or less |
| `:item_out_of_order(n)` | An item's time is earlier than that of the item before it |
| `:period_out_of_order(n)` | A period starts or ends earlier than the one before it |
| `:period_reversed(n)` | A period ends before it starts. From `windows`, n is 0 |

If your own report function fails, the slide stops and passes that failure on.

Opening a feed fails in the same ways, or with `variety.NegativeAllowance` if you name an allowance that's less than 0.

A feed refuses a call by failing with a `variety.FeedProblem`. A refused call reports nothing and changes nothing. So after `:item_too_early` or `:too_many_periods`, you can mend the call and go on.

| FeedProblem | When |
|-|-|
| `:item_too_early(n)` | An item is earlier than the clock, or it's earlier than a previous item by more than any allowance. That previous item may be in this batch, or in one that was already accepted. n is the position in this batch of the first item that's too early |
| `:too_many_periods` | No item is too early, but the call would complete more than ten million of an `endless` feed's periods |
| `:report_failed` | Your report failed in an earlier call, which passed that failure on and lost its other answers. The feed refuses every call after that |

## What's proved, and what's tested
The rules in this section are proved for both `variety` and `threaded`, within the limits given under "Where the proofs stop". Most of them are stated in proved.stet.

**The answers.** These hold for `by_items` and `by_time` on a list of any length. They also hold for a feed, whatever its allowance, its batches and its clock moves.
- You get one answer for each whole window of items, or for each period, in order. A feed gives one for each complete window, and none for any other.
- Each window holds just the items that you asked for. A feed of time puts the items that it accepted in order of time, and those with the same time stay in the order you gave them.
- Every count equals a fresh count of that window alone, and each list has just the keys that it should, once each.
- `keys`, `seen_at_least`, `leaders` and `most_common` follow the rule for ties, and `most_common` leaves out no key that should beat one that it gives.
- The newcomers and the departures are exact, and in the orders given under "What a window tells you". The previous distinct count, plus newcomers, minus departures, equals the new one.

**Calls on a whole list.** These rules are proved too.
- `by_items` and `by_time` refuse the input exactly when it has a problem listed under "Failures", and name the first item or period that's at fault. Nothing is reported before a refusal.
- `by_time` calls `time` as many times as there are items.
- `Period.windows` makes just the whole periods. It refuses its input exactly when that has a problem, and names one that it has.

**Feeds.** These rules hold for as long as your report hasn't failed.
- Opening a feed is refused exactly when its size, step, periods or allowance have a problem.
- A call is refused exactly when an item is too early or the call would complete too many periods, and the first item that's too early is named. So an item that's within the allowance, and not earlier than the clock, is never refused as too early.
- A refused call leaves the feed just as it was.
- Between calls, a feed keeps at most twice as many items as its last window held, plus 64, plus those that its next window has so far. It keeps no more keys than items.
- With an allowance, a feed also holds back the items that are within that allowance of the latest, until the clock passes them. It holds back none that's at or after the end of its last listed period, and none at all if its list is empty.

**Where the proofs stop.**
- They cover calls that return. It isn't proved that a call ends or never panics. Indexes, sums and the room in the package's tables are checked at run time.
- The rules are proved for one sample caller. Its keys are Ints, its `key` and `time` each read a field, and its report asks the window everything and never fails. Your own types and functions run the same code, but the rules aren't proved for them. For Text keys, sliding along a list and the window's calls are each proved, but not the whole call.
- The proofs about answers don't cover functions with side effects.
- They assume what Stet's own library claims, and that a loop on several cores gives a plain loop's result.

**These are only tested:**
- That `key` is called once for each item, that `key` and `time` are called in order, and that a report's failure stops the slide.
- The answers when your functions have side effects.
- That a feed asks each accepted item once for its key and its time, that a refused call never runs your report, and that a report's failure is passed on and stops the feed.
- Where `by_time` puts an empty window's `start` and `end`, and that a feed puts them in the same place.
- A feed's speed, and the memory that its tables really take. test/large_feeds.stet gives feeds ten million different keys, with a limit of 1 MB, and 300,000 items in reverse order, with a limit on time.
- That a few busy keys don't slow `most_common`. test/busy_keys.stet draws logs with bursts, and has a limit on time.
- That requests on several cores can share a feed as shown above.
- The wording of the messages.
- That `variety` accepts a host's handle as a key.
- That the first program runs as shown (test/readme.sh).
- That another project can be released with the package (test/release.sh), even with the claim below (test/release_claim.sh).
- That another project can prove a claim about a call, for keys of many types (slow/claims.sh, which has to be run by hand).

The tests also compare every answer with a fresh count on generated lists, and a feed's with those of one call. test/large.stet makes that comparison for windows of items and of time that are long enough to use several cores, and slides over a million items. The costs under "What a window tells you" aren't proved.

### Claims of your own
Your own `stet prove` or release only proves the package again if a claim of yours depends on it. That takes a minute or two the first time, and is then cached.

If your function is handed a feed of time, the prover has to allow for a feed with any allowance. So a claim that an item out of order is refused may need a `proved require` to say that the feed has no allowance:

```stet
fn add_two(edit feed: variety.TimeFeed<Int>, a: Moment, b: Moment) -> List<Size> {
  proved require feed.state().allowance == 0s
  claim if b < a { fails }

  feed.add([a, b], _ => 1, t => t, (_, window) => window.distinct_count())
}
```

`state()` is only for claims, so your program can't call it as it runs. A function that opens its own feed, with no allowance, doesn't need that line.
