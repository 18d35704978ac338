# variety
Gives the distinct count, most common keys, newcomers and departures for every sliding window of a list.

Daily counts of visitors can't be added up to give the number of different visitors in thirty days, and counting every window afresh is slow. This package slides across the list once, and updates its tallies as items enter and leave. A feed does the same for a log that's still growing.

Add it to a Stet project with `stet add PATH/TO/THIS/FOLDER stats/variety`.

## Windows of items
You pass the items, a function that gives an item's key, and a function that says what you want from each window. You get back a list of its answers. A key can be anything that a Map accepts, such as a number, text, a tuple or a record. An answer has to own its data, so use Text and not Str for keys that you return.

```stet
import stats/variety

test "every three orders" {
  orders = ["tea", "tea", "jam", "bun", "jam"]
  reports = variety.by_items(orders, order => order, size: 3, step: 1, window => {
    (window.distinct_count(), window.leaders().join(" "))
  })

  expect reports == [(2, "tea"), (3, "tea jam bun"), (2, "jam")]
}
```

The first window begins at the first item, and only whole windows are reported. A step may be larger than the size, which leaves gaps.

## Windows of time
```stet
import stats/variety { Period }

data Visit { visitor: Text, at: Moment }

// Returns the number of different visitors in each 30 days of `year`, moving a day at a time.
fn monthly_visitors(visits: [Visit], year: Period) -> List<Size> {
  periods = year.windows(size: 30 * 24h, step: 24h)
  variety.by_time(visits, visit => visit.visitor, visit => visit.at, periods, (_, window) => {
    window.distinct_count()
  })
}
```

A `Period { start, end }` includes its start and not its end. Every period is reported, even one with no items. The items have to be in order of time, and may tie.

`windows` makes the whole periods of one length that fit in a longer one. You can also list your own, such as calendar months, local days, or the five minutes before each item. They may overlap or leave gaps, so long as none starts or ends earlier than the one before it.

**`windows` has no limit, so you have to bound it.** A step of `1us` over a year ends the program for lack of memory. If the step or the period comes from your own users, check `(period.end - period.start) / step` first.

demo/main.stet is a complete program.

## A log that's still growing
Open a feed, and give it items in batches of any size, even one or none. Each call returns your answers for the windows that it completed, in order.

```stet
import stats/variety

data Visit { visitor: Text, at: Moment }

fn describe(_period: variety.Period, window: variety.Window<Text>) -> Text {
  "{window.distinct_count()} here, new: {window.newcomers().join(" ")}"
}

test "the last ten minutes, every five" {
  opened = Moment.epoch()
  var feed = variety.TimeFeed<Text>.endless(opened, size: 10m, step: 5m)

  early = [Visit { visitor: "ann", at: opened + 1m }, Visit { visitor: "bob", at: opened + 6m }]
  expect feed.add(early, visit => visit.visitor, visit => visit.at, describe) == []

  late = [Visit { visitor: "cy", at: opened + 12m }]
  expect feed.add(late, visit => visit.visitor, visit => visit.at, describe)
    == ["2 here, new: ann bob"]

  // The site goes quiet, so a timer tells the feed how late it is.
  expect feed.advance_to(opened + 20m, describe) == ["2 here, new: cy", "1 here, new: "]
}
```

| To follow | Open | Then call |
|-|-|-|
| Windows of items | `ItemFeed<K>.new(size, step)` | `add(items, key, report)` |
| Periods that you list | `TimeFeed<K>.listed(periods)` | `add(items, key, time, report)` and `advance_to(moment, report)` |
| Periods of one length, without end | `TimeFeed<K>.endless(start, size, step)` | The same |
| Either kind of period, with late items | `TimeFeed<K>.listed_with_allowance(periods, allowance)` or `TimeFeed<K>.endless_with_allowance(start, size, step, allowance)` | The same |

K is the type of your keys, which have to own their data, so use Text and not Str. Pass the same `key` and `time` to each call. You may drop a batch once its call returns.

The windows are the ones that `by_items` or `by_time` would give for all the items that the feed has accepted, with any late ones in their places. So `start` and `end` count from the first of those, and the newcomers and departures are against the last window reported, even by an earlier call.

**When a window is complete.** A window of items is complete when its last item arrives. A period is complete once an item arrives at or after its end plus any allowance, or `advance_to` says that the clock has reached its end. Nothing else completes one. A moment that the clock has already reached does nothing, and nor does one that an item has passed by the whole allowance, or reached if there's none. Items that are earlier than the clock are refused, so if yours can be delayed, keep the clock that far behind.

**One item that's far ahead shuts out the true ones after it.** A feed can't know that 2207 was typed for 2027. It completes the periods up to then, and refuses each true item as too early. So if you don't trust your items' times, check them against your own clock first.

**A report that fails loses answers, and stops the feed.** The call passes your failure on, and never returns the answers that it had already made. You can't ask for those windows again, since the feed refuses every later call. To avoid both, see "A report that can fail".

**Cost.** Sliding takes constant time for each item on average, even in batches of one. That was about 0.1 µs with Int keys and a window of 100,000. Beyond any listed periods, a feed's memory is in proportion to its largest window and its largest batch. To keep it so, a feed counts its window afresh whenever more items have left than it holds, so an occasional call takes time in proportion to the window.

### Items that are a little late
A live log seldom arrives in perfect order. Open the feed with an *allowance*, and it accepts an item that's up to that much earlier than the latest of all the items before it. With the same `Visit` and `describe`:

```stet
test "a visit may be up to two minutes late" {
  opened = Moment.epoch()
  var feed =
    variety.TimeFeed<Text>.endless_with_allowance(opened, size: 10m, step: 5m, allowance: 2m)

  // The first ten minutes are over, but a visit in them could still arrive.
  first = [Visit { visitor: "ann", at: opened + 10m }, Visit { visitor: "bob", at: opened + 9m }]
  expect feed.add(first, visit => visit.visitor, visit => visit.at, describe) == []

  second = [Visit { visitor: "cy", at: opened + 8m }, Visit { visitor: "di", at: opened + 12m }]
  expect feed.add(second, visit => visit.visitor, visit => visit.at, describe)
    == ["2 here, new: cy bob"]

  too_late = [Visit { visitor: "ed", at: opened + 9m }]
  expect feed.add(
    too_late,
    visit => visit.visitor,
    visit => visit.at,
    describe,
  ) fails :item_too_early(0)
}
```

- A late item takes its place by its own time, and items with the same time stay in the order you gave them. That order decides ties, the order of newcomers and departures, and `start` and `end`.
- Each period is reported that much later, since it waits until no item could still fall in it.
- The clock gets no allowance. `advance_to` completes every period that ends by then, and an item that's earlier than the clock is refused.
- An allowance of zero is the same as none.

The feed also holds the key and time of each item that's within the allowance of the latest, even one that's before or between the periods, until later items or the clock pass it. It doesn't hold one that's at or after the end of its last listed period, or any if it lists none, though such an item can still be too early, make others too early and complete periods.

So memory grows with the allowance, and each item takes time in proportion to the logarithm of the number held. With Int keys, sliding took about 0.14 µs an item with a thousand held, and 0.18 µs with a million.

### A report that can fail
To keep every answer and go on, have your report catch its failure and return it as that window's answer. This works for every kind of feed.

```stet
data Unpriced { order: Text }
type Bill = cents(Int) | failed(Unpriced)

fn price_of(order: Str) -> Int fails Unpriced {
  if order == "c" { fail Unpriced { order } }
  250
}

// This report can't fail, since it returns its failure.
fn bill(window: variety.Window<Text>) -> Bill {
  cents = price_of(window.leaders()[0]) catch failure { return :failed(failure) }
  :cents(cents)
}

test "a failure that's returned as an answer loses no others" {
  var feed = variety.ItemFeed<Text>.new(size: 1, step: 1)
  expect feed.add(["a", "b", "c", "d"], order => order, bill)
    == [:cents(250), :cents(250), :failed(Unpriced { order: "c" }), :cents(250)]

  // The feed goes on.
  expect feed.add(["e"], order => order, bill) == [:cents(250)]
}
```

### Keeping a feed in a server
**A feed can't be copied,** and nor can a record that holds one. So the compiler refuses one in `shared_state`, whose state is copied for each change, in a page's `var`, and in a `Frozen` that you edit. A feed can't be saved either, so it can't go in the store or in a file, and it ends with the process. You can keep one in a local variable, a record or a Map.

To share one among a server's requests, put it behind a `locked port`, which changes it in place, one call at a time. `threaded`'s feeds are kept the same way.

```stet
import stats/variety { FeedProblem, Period }

type Visitors { feed: variety.TimeFeed<Text> }

locked port Live = Visitors { record }

// Returns each period that the visit completes, and how many different visitors it had.
fn Visitors.record(edit self, visitor: Str, at: Moment) -> List<(Period, Size)> fails FeedProblem {
  @feed.add([visitor], name => name, _ => at, (period, window) => (period, window.distinct_count()))
}

test "two requests share a feed" {
  opened = Moment.epoch()
  with Live = Visitors { feed: variety.TimeFeed<Text>.endless(opened, size: 1s, step: 1s) } {
    // A server calls `http.serve` here, and each request's handler calls `Live.record`.
    expect Live.record("a", opened) == []
    expect Live.record("b", opened + 2s) == [
      (Period { start: opened, end: opened + 1s }, 1),
      (Period { start: opened + 1s, end: opened + 2s }, 0),
    ]
  }
}
```

- Put the `with` around `http.serve`, and around `cores.each` if you use that, or each core gets a feed of its own.
- Each period's answer goes to just one request, the one that completed it.
- Requests can overtake each other, so open the feed with an allowance unless you want the slower one refused as too early.
- Other requests wait while your report runs, and a panic in it ends the whole server. So keep it short, and have it return any failure as an answer.

## What a window tells you
| Call | What it gives | Its cost |
|-|-|-|
| `distinct_count()` | How many different keys there are | Constant |
| `count_seen_at_least(times)` | How many of them occur at least that often | Constant |
| `highest_count()` | How often the most common key occurs, or 0 | Constant |
| `count_of(key)` | How often one key occurs | One hash lookup |
| `keys()` | Each key, once | Sorts the ties in its answer |
| `seen_at_least(times)` | The keys that occur at least that often | Sorts the ties in its answer |
| `leaders()` | All the keys that tie for the highest count | Sorts the ties in its answer |
| `most_common(limit)` | The top keys, each as `Counted { key, count }`. A limit of 0 or less gives none | Sorts the ties in its answer. See below for a tie that it cuts |
| `newcomers()` | The keys that the previous window didn't have, in the order they arrived | Copies its answer |
| `departures()` | The previous window's keys that this one doesn't have, in the order their last items left | Copies its answer |
| `start`, `end` | The window is `items[start..end]` | Constant |

**Ties.** `keys`, `seen_at_least`, `leaders` and `most_common` put the most common key first. Among keys that tie, the one that first occurs earliest in the window comes first. Only `most_common` ever cuts a tie, and by that same rule.

All of the first window's keys are newcomers. The slide takes constant time for each item, however large the window is.

**The cost of cutting a tie.** Where a few keys are busy and the rest occur once, the time for `most_common` depends on your limit, and not on the window or the burst. The top ten of a million windows, each of a million items, took 0.3 s with a burst of 500,000 in them.

It can still be slow where your limit cuts a large tie among keys that each occur *twice or more*, and many other keys come before that tie's winners in the window. Then each window sorts the whole tie again, which adds up if the step is small. With 50,000 keys that each occurred twice, after 100,000 that occurred once, that took about 0.7 ms a window when the tie's items were in random order, and 0.15 ms when they took turns. With ten times as many, it took about 15 ms and 2 ms.

**Memory.** A call of `by_items` or `by_time` uses 4 bytes for each item that's in some window, a table with a copy of each different key among those, and tables in proportion to the largest window and to the number of windows. It also holds the keys of up to 16,384 items at once, or 65,536 with `threaded`, even if they're all the same. So if your keys are long, have `key` return a borrow, as in `page => page.text[..]`.

## Long lists
`variety` counts long moves and sorts long answers on several cores, but keeps your keys on your own thread. To have it look them up and copy them on all cores too, change the import:

```stet
import stats/variety/threaded as variety
```

It has the same names and gives the same answers, and your own functions still run on your thread, in order. But its `Window` and its feeds are types of their own, and its keys can't hold a host's handle that has to stay on one thread. Its feeds copy long answers on all cores, but look keys up on your thread.

bench/main.stet makes three reports on ten million visits. On a shared machine with four cores, they took about:

| Report | `variety` | `threaded` |
|-|-|-|
| Repeat visitors, leaders, top ten and changes in each 30 days of a year | 1.8 s | 1.1 s |
| Leaders, top ten and changes among the pages of each 10,000 visits, moving by one | 0.9 s | 0.7 s |
| Distinct visitors in each 24 hours of the last week | 0.05 s | 0.05 s |

The log itself takes 710 MB, and the reports add 215 MB at their peak.

## Failures
`by_items`, `by_time` and `windows` fail with a `variety.Problem`, before any window is reported. A number is the position of the first item or period that's at fault.

| Problem | When |
|-|-|
| `:size_not_positive`, `:step_not_positive` | A size or a step is 0 or less |
| `:item_out_of_order(n)` | An item's time is earlier than that of the item before it |
| `:period_out_of_order(n)` | A period starts or ends earlier than the one before it |
| `:period_reversed(n)` | A period ends before it starts. From `windows`, n is 0 |

If your own report function fails, the slide stops and passes that failure on.

Opening a feed fails in the same ways, or with `variety.NegativeAllowance` if you name an allowance that's less than 0. A call on a feed fails with a `variety.FeedProblem`. It has then reported nothing and changed nothing, so after either of the first two you can mend the call and go on.

| FeedProblem | When |
|-|-|
| `:item_too_early(n)` | An item is earlier than the clock, or than an item before it by more than any allowance. That item may be in this batch or an accepted one. n is the position in this batch of the first that's too early |
| `:too_many_periods` | The call is in order, but would complete more than ten million periods without end |
| `:report_failed` | Your report failed in an earlier call, which passed that failure on and lost its other answers. The feed refuses every call after that |

## What's proved, and what's tested
The rules in this section are proved for both `variety` and `threaded`, within the limits that follow them. proved.stet states most of them.

**The answers.** These hold for `by_items` and `by_time` on a list of any length. They also hold for a feed, whatever its allowance, its batches and its clock moves.
- You get one answer for each whole window of items, or for each period, in order. A feed gives one for each complete window, and none for any other.
- Each window holds just the items that you asked for. A feed of time puts the items that it accepted in order of time, and those with the same time stay in the order you gave them.
- Every count equals a fresh count of that window alone, and each list has just the keys that it should, once each.
- `keys`, `seen_at_least`, `leaders` and `most_common` follow the rule for ties, and `most_common` leaves out no key that should beat one that it gives.
- The newcomers and the departures are exact, and in the orders given under "What a window tells you". The previous distinct count, plus newcomers, minus departures, equals the new one.

**Calls on a whole list.**
- `by_items` and `by_time` refuse the input exactly when it has a problem listed under "Failures", and name the first item or period that's at fault. Nothing is reported before a refusal.
- `by_time` calls `time` as many times as there are items.
- `Period.windows` makes just the whole periods. It refuses its input exactly when that has a problem, and names one that it has.

**Feeds,** for as long as your report hasn't failed.
- Opening a feed is refused exactly when its size, step, periods or allowance have a problem.
- A call is refused exactly when an item is too early or the call would complete too many periods, and the first item that's too early is named. So an item that's within the allowance, and not earlier than the clock, is never refused as too early.
- A refused call leaves the feed just as it was.
- Between calls, a feed keeps at most twice as many items as its last window held, plus 64, plus those that its next window has so far. With an allowance, it also keeps the items that are within that allowance of the latest, until the clock passes them. None of those is at or after the end of its last listed period, and there are none if it lists no periods. It keeps no more keys than items.

**Where the proofs stop.**
- They cover calls that return. It isn't proved that a call ends or never panics. Indexes, sums and the room in the package's tables are checked at run time.
- The rules are proved for one sample caller. Its keys are Ints, its `key` and `time` each read a field, and its report asks the window everything and never fails. Your own types and functions run the same code, but the rules aren't proved for them. For Text keys, sliding along a list and the window's calls are each proved, but not the whole call.
- The proofs about answers don't cover functions with side effects.
- They assume what Stet's own library claims, and that a loop on several cores gives a plain loop's result.

Your own `stet prove` or release only proves the package again if a claim of yours depends on it. That takes a minute or two the first time, and is then cached.

**These are only tested:**
- That `key` is called once for each item, that `key` and `time` are called in order, and that a report's failure stops the slide.
- The answers when your functions have side effects.
- That a feed asks each accepted item once for its key and its time, that a refused call never runs your report, and that a report's failure is passed on and stops the feed.
- Where `by_time` puts an empty window's `start` and `end`, and that a feed puts them in the same place.
- A feed's speed, and the memory that its tables really take. test/large_feeds.stet gives feeds ten million different keys, with a limit of 1 MB, and 300,000 items in reverse order, with a limit on time.
- That a few busy keys don't slow `most_common`. test/busy_keys.stet draws logs with bursts, and has a limit on time.
- That requests on several cores can share a feed as shown above.
- The wording of the messages.
- That `variety` accepts a host's handle as a key.
- That another project can be released with the package (test/release.sh), and can prove a claim about a call for keys of many types (slow/claims.sh, which the gate doesn't run).

The tests also compare every answer with a fresh count on generated lists, and a feed's with those of one call. test/large.stet does so for windows of items and of time that are long enough to use several cores, and slides over a million items. The costs in the table aren't proved.
