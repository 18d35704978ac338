# variety
Gives the distinct count, most common keys, newcomers and departures for every sliding window of a list.

Daily counts of visitors can't be added up to give the number of different visitors in thirty days, and counting every window afresh is slow. This package slides across the list once, and updates its tallies as items enter and leave.

Add it to a Stet project with `stet add PATH/TO/THIS/FOLDER stats/variety`.

## Windows of items
You pass the items, a function that gives an item's key, and a function that says what you want from each window. You get back a list of its answers. A key can be anything that a Map accepts, such as a number, text, a tuple or a record. An answer has to own its data, so use Text and not Str for keys that you return.

```stet
import stats/variety

test "every three orders" {
  orders = ["tea", "tea", "jam", "bun", "jam"]
  reports = variety.by_items(orders, order => order, size: 3, step: 1, window => {
    (window.distinct_count(), window.leaders().join(" "))
  })

  expect reports == [(2, "tea"), (3, "tea jam bun"), (2, "jam")]
}
```

The first window begins at the first item, and only whole windows are reported. A step may be larger than the size, which leaves gaps.

## Windows of time
```stet
import stats/variety { Period }

data Visit { visitor: Text, at: Moment }

// Returns the number of different visitors in each 30 days of `year`, moving a day at a time.
fn monthly_visitors(visits: [Visit], year: Period) -> List<Size> {
  periods = year.windows(size: 30 * 24h, step: 24h)
  variety.by_time(visits, visit => visit.visitor, visit => visit.at, periods, (_, window) => {
    window.distinct_count()
  })
}
```

A `Period { start, end }` includes its start and not its end. Every period is reported, even one with no items. The items have to be in order of time, and may tie.

`windows` makes the whole periods of one length that fit in a longer one. You can also list your own, such as calendar months, local days, or the five minutes before each item. They may overlap or leave gaps, so long as none starts or ends earlier than the one before it.

demo/main.stet is a complete program.

## What a window tells you
| Call | What it gives | Its cost |
|-|-|-|
| `distinct_count()` | How many different keys there are | Constant |
| `count_seen_at_least(times)` | How many of them occur at least that often | Constant |
| `highest_count()` | How often the most common key occurs, or 0 | Constant |
| `count_of(key)` | How often one key occurs | One hash lookup |
| `keys()` | Each key, once | Sorts the ties in its answer |
| `seen_at_least(times)` | The keys that occur at least that often | Sorts the ties in its answer |
| `leaders()` | All the keys that tie for the highest count | Sorts the ties in its answer |
| `most_common(limit)` | The top keys, each as `Counted { key, count }` | Sorts the ties in its answer, and at worst all that tie with the last |
| `newcomers()` | The keys that the previous window didn't have, in the order they arrived | Copies its answer |
| `departures()` | The previous window's keys that this one doesn't have, in the order their last items left | Copies its answer |
| `start`, `end` | The window is `items[start..end]` | Constant |

**Ties.** `keys`, `seen_at_least`, `leaders` and `most_common` put the most common key first. Among keys that tie, the one that first occurs earliest in the window comes first. Only `most_common` ever cuts a tie, and by that same rule.

All of the first window's keys are newcomers. The slide takes constant time for each item, however large the window is. But `most_common` can be slow where the step is small and a large tie is late in the window, since each window sorts that tie again. With 50,000 keys in it, that takes about 0.1 ms a window.

**Memory.** A call uses 4 bytes for each item that's in some window, a table with a copy of each different key among those, and tables in proportion to the largest window and to the number of windows. It also holds the keys of up to 16,384 items at once, or 65,536 with `threaded`, even if they're all the same. So if your keys are long, have `key` return a borrow, as in `page => page.text[..]`.

## Long lists
`variety` counts long moves and sorts long answers on several cores, but keeps your keys on your own thread. To have it look them up and copy them on all cores too, change the import:

```stet
import stats/variety/threaded as variety
```

It has the same names and gives the same answers, and your own functions still run on your thread, in order. But its `Window` is a type of its own, and its keys can't hold a host's handle that has to stay on one thread.

bench/main.stet makes three reports on ten million visits. On a shared machine with four cores, they took about:

| Report | `variety` | `threaded` |
|-|-|-|
| Repeat visitors, leaders, top ten and changes in each 30 days of a year | 1.8 s | 1.1 s |
| Leaders, top ten and changes among the pages of each 10,000 visits, moving by one | 0.9 s | 0.7 s |
| Distinct visitors in each 24 hours of the last week | 0.05 s | 0.05 s |

The log itself takes 710 MB, and the reports add 215 MB at their peak.

## Failures
A call fails with a `variety.Problem`, before it has reported any window. A number is the position of the first item or period that's at fault.

| Problem | When |
|-|-|
| `:size_not_positive`, `:step_not_positive` | A size or a step is 0 or less |
| `:item_out_of_order(n)` | An item's time is earlier than that of the item before it |
| `:period_out_of_order(n)` | A period starts or ends earlier than the one before it |
| `:period_reversed(n)` | A period ends before it starts. From `windows`, n is 0 |

If your own report function fails, the slide stops and passes that failure on.

## What's proved, and what's tested
These are proved for `variety` and `threaded`, for lists of any length, from the list that you pass to the list that comes back. proved.stet states them.
- You get one answer for each whole window of items, or for each period, in order. Each is about just the items that you asked for.
- Every count equals a fresh count of that window alone, and each list has just the keys that it should, once each.
- `keys`, `seen_at_least`, `leaders` and `most_common` follow the rule for ties, and `most_common` leaves out no key that should beat one that it gives.
- The newcomers and the departures are exact, and in the orders that the table gives. The previous distinct count, plus newcomers, minus departures, equals the new one.
- `by_items` and `by_time` refuse the input exactly when it has one of the problems above, and name the first item or period that's at fault. Nothing is reported before a refusal.
- `time` is called as many times as there are items.

It's also proved that `Period.windows` makes just the whole periods, and refuses exactly when its input has one of the problems above, naming one that it has.

**Where the proofs stop.**
- They cover calls that return. It isn't proved that a call ends or never panics. Indexes, sums and the room in a tally's queue are checked at run time.
- The laws use Int keys, and a report that asks the window everything. The slide and the window's calls are also proved for Text keys. Other types of key run the same code, but the laws aren't proved for them.
- The proofs about answers take your key, time and report functions to have no side effects.
- They assume what Stet's own library claims, and that a loop on several cores gives a plain loop's result.

Your own `stet prove` or release only proves the package again if a claim of yours depends on it. That takes a minute or two the first time, and is then cached.

**These are only tested:**
- That `key` is called once for each item, that `key` and `time` are called in order, and that a report's failure stops the slide.
- The answers when your functions have side effects.
- The wording of the messages.
- That `variety` accepts a host's handle as a key.
- That another project can be released with the package (test/release.sh), and can prove a claim about a call for keys of many types (slow/claims.sh, which the gate doesn't run).

The tests also compare every answer with a fresh count on generated lists. test/large.stet does so for windows of items and of time that are long enough to use several cores, and slides over a million items. The costs in the table aren't proved.
