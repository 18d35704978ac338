import variety { FeedProblem, NegativeAllowance, Period, Problem, TimeFeed, Window }
import ./answers
import ./common { second }
import ./plain { Visit }

fn seconds(start: Int, end: Int) -> Period { Period { start: second(start), end: second(end) } }

// Reads a batch such as "a@1 b@6", where b comes at second 6.
fn visits(batch: Str) -> List<Visit> {
  batch.words().map(word => {
    (name, at) = word.cut('@')
    Visit { name, at: second(at?.to_int() else panic("{word} has no time")) }
  })
}

fn summary(period: Period, window: Window<Text>) -> Text {
  "{period.start.seconds()} to {period.end.seconds()}: {answers.summary(window)}"
}

fn add(edit feed: TimeFeed<Text>, batch: Str) -> List<Text> {
  feed.add(visits(batch), visit => visit.name, visit => visit.at, summary)
}

test "one batch can complete every listed period, and later items still have to be in order" {
  var feed = TimeFeed<Text>.listed([seconds(0, 10), seconds(10, 10), seconds(20, 30)])
  expect add(edit feed, "a@-1 a@3 b@15 c@20 a@40")
    == ["0 to 10: 1..2 [a] +[a] -[]", "10 to 10: 2..2 [] +[] -[a]", "20 to 30: 3..4 [c] +[c] -[]"]

  expect add(edit feed, "b@39") fails :item_too_early(0)
  expect add(edit feed, "b@40") == []
}

test "listed periods that go backward are refused" {
  expect TimeFeed<Text>.listed([seconds(5, 9), seconds(4, 9)]) fails :period_out_of_order(1)
  expect TimeFeed<Text>.listed([seconds(5, 9), seconds(4, 3)]) fails :period_reversed(1)
}

test "the clock completes a period at its end, and an empty batch never does" {
  var feed = TimeFeed<Text>.listed([seconds(0, 0), seconds(0, 10)])
  expect add(edit feed, "") == []
  expect add(edit feed, "a@0") == ["0 to 0: 0..0 [] +[] -[]"]
  expect feed.advance_to(second(10) - 1us, summary) == []
  expect feed.advance_to(second(10), summary) == ["0 to 10: 0..1 [a] +[a] -[]"]
  expect feed.advance_to(second(10), summary) == []
}

test "the clock doesn't go back" {
  var feed = TimeFeed<Text>.listed([])
  expect feed.advance_to(second(5), summary) == [] and feed.advance_to(second(3), summary) == []
  expect add(edit feed, "a@4") fails :item_too_early(0)
  expect add(edit feed, "a@5 b@7") == [] and feed.advance_to(second(6), summary) == []
  expect add(edit feed, "a@6") fails :item_too_early(0)
}

test "a refusal names the first item that's too early" {
  var feed = TimeFeed<Text>.listed([])
  expect add(edit feed, "a@3 b@3 c@2 d@4 e@1") fails :item_too_early(2)
  expect "{FeedProblem.item_too_early(2)}"
    == "item 2 is earlier than the item before it, or than the clock"
}

test "each accepted item's time and key are worked out once, in order, even outside the periods" {
  numbers: List<Int> = [0, 1, 2, 3, 4, 5, 6]
  var feed = TimeFeed<Int>.listed(each([], [seconds(1, 3), seconds(2, 3), seconds(4, 6)]))
  var keyed = List<Int>(), timed = List<Int>()
  for batch in numbers.chunks(3) {
    _ = feed.add(
      batch,
      n => {
        keyed.push(n)
        n
      },
      n => {
        timed.push(n)
        second(n)
      },
      (_, window) => window.distinct_count(),
    )
  }

  expect keyed == numbers and timed == numbers
}

test "a refused batch isn't asked for keys, and nothing is reported" {
  var feed = TimeFeed<Int>.listed([seconds(0, 1)]), keyed = 0, reported = 0
  expect feed.add(
    [0, 2, 1],
    n => {
      keyed += 1
      n
    },
    second,
    (_, _) => { reported += 1 },
  ) fails :item_too_early(2)

  expect keyed == 0 and reported == 0
}

fn feed_at_second_25() -> TimeFeed<Text> {
  var feed = TimeFeed<Text>.endless(second(0), size: 10s, step: 5s)
  expect add(edit feed, "a@1 b@6 a@9") == [] and add(edit feed, "c@9") == []

  first = feed.add(
    visits("b@10"),
    visit => visit.name,
    visit => visit.at,
    (period, window) => {
      (summary(period, window), window.most_common(9).map(top => top.count))
    },
  )

  expect first.size == 1 and first[0].0 == "0 to 10: 0..4 [a b c] +[a b c] -[]"
  expect first[0].1 == [2, 1, 1]
  expect feed.advance_to(second(25), summary) == [
    "5 to 15: 1..5 [b a c] +[] -[]",
    "10 to 20: 4..5 [b] +[] -[a c]",
    "15 to 25: 5..5 [] +[] -[b]",
  ]

  feed
}

test "periods without end are completed by items and by the clock" {
  var feed = feed_at_second_25()
  expect feed.advance_to(second(20), summary) == []
}

test "a refused batch can be mended" {
  var feed = feed_at_second_25(), reported = 0
  expect add(edit feed, "d@24") fails :item_too_early(0)
  expect feed.add(
    visits("d@25 e@31 f@30"),
    visit => visit.name,
    visit => visit.at,
    (_, _) => { reported += 1 },
  ) fails :item_too_early(2)

  expect reported == 0
  expect add(edit feed, "d@25 f@30 e@31") == ["20 to 30: 5..6 [d] +[d] -[]"]
}

test "periods without end need a size and a step that make sense" {
  bad = each(0s, -1s)
  expect TimeFeed<Text>.endless(second(0), size: bad, step: each(1s, 0s)) fails :size_not_positive
  expect TimeFeed<Text>.endless(second(0), size: 1s, step: bad) fails :step_not_positive
}

// test/large_feeds.stet goes on to complete exactly ten million.
test "a call that would complete one period too many is refused" {
  var feed = TimeFeed<Text>.endless(second(0), size: 1s, step: 1s)
  expect add(edit feed, "a@0") == []
  expect add(edit feed, each("b@10000001", "b@5000000 b@10000001")) fails :too_many_periods
  expect feed.advance_to(second(10_000_001), summary) fails :too_many_periods
  expect add(edit feed, "b@10000001 c@1 d@10000001") fails :item_too_early(1)
  expect add(edit feed, "b@1") == ["0 to 1: 0..1 [a] +[a] -[]"]
  expect feed.advance_to(second(10_000_002), summary) fails :too_many_periods
  expect "{FeedProblem.too_many_periods}" == "the call would complete more than 10,000,000 periods"
}

test "periods without end stop at the end of time" {
  half = (1 << 59) * 1us
  all_time = Period { start: Moment.epoch() - half, end: Moment.epoch() + half }
  start =
    each(all_time.start, all_time.start + 1us, Moment.epoch(), all_time.end - 1us, all_time.end)
  (size, step) = (each(1us, half, half * 2), each(half / 3, half, half * 2))
  var feed = TimeFeed<Text>.endless(start, size, step)
  expect feed.advance_to(all_time.end, (period, _) => period)
    == Period { start, end: all_time.end }.windows(size, step)
}

data Quiet {}

fn refuse_quiet(period: Period, window: Window<Text>, edit reported: List<Period>) {
  reported.push(period)
  if window.distinct_count() == 0 { fail Quiet {} }
}

test "a report's failure is passed on, and then every call is refused" {
  var feed = TimeFeed<Text>.listed(seconds(0, 4).windows(1s, 1s)), reported = List<Period>()
  expect add(edit feed, "a@0") == []
  if each(true, false) {
    expect feed.advance_to(second(3), (period, window) => {
      refuse_quiet(period, window, edit reported)
    }) fails Quiet {}
  } else {
    expect feed.add(
      visits("b@3"),
      visit => visit.name,
      visit => visit.at,
      (period, window) => { refuse_quiet(period, window, edit reported) },
    ) fails Quiet {}
  }

  expect reported == [seconds(0, 1), seconds(1, 2)]
  expect add(edit feed, each("", "c@3", "c@-1")) fails :report_failed
  expect feed.advance_to(second(each(0, 9)), summary) fails :report_failed
}

data Unwelcome {}

test "a report that fails stops a batch before the key of the item that completed its period" {
  var feed = TimeFeed<Text>.endless(second(0), size: 1s, step: 1s), keyed = List<Text>()
  expect feed.add(
    visits("a@0 b@1 c@2 d@3"),
    visit => {
      keyed.push(visit.name)
      visit.name
    },
    visit => visit.at,
    (_, window) => {
      if window.count_of("b") > 0 { fail Unwelcome {} }
    },
  ) fails Unwelcome {}

  expect keyed == ["a", "b"]
}

// The rest are about feeds with an allowance.

fn every_ten_seconds(allowance: Duration) -> TimeFeed<Text> {
  TimeFeed<Text>.endless_with_allowance(second(0), size: 10s, step: 10s, allowance)
}

test "a late item takes its place by its own time" {
  var feed = every_ten_seconds(allowance: 3s)
  expect add(edit feed, "a@5 b@3 a@4") == []

  found = feed.advance_to(second(10), (period, window) => {
    (summary(period, window), window.count_of("a"), window.count_of("b"))
  })

  expect found == [("0 to 10: 0..3 [a b] +[b a] -[]", 2, 1)]
}

test "late items that tie stay in the order they were given" {
  var feed = every_ten_seconds(allowance: 3s)
  expect add(edit feed, "a@6") == [] and add(edit feed, "b@3 c@6") == []
  expect add(edit feed, "d@3") == []

  found = feed.add(
    visits("e@15"),
    visit => visit.name,
    visit => visit.at,
    (period, window) => (summary(period, window), window.leaders().join(" ")),
  )

  expect found == [("0 to 10: 0..4 [b d a c] +[b d a c] -[]", "b d a c")]
}

test "the allowance counts from the latest item, and a refused batch doesn't move it" {
  var feed = every_ten_seconds(allowance: 3s)
  expect add(edit feed, "a@8 b@6 c@4") fails :item_too_early(2)
  expect add(edit feed, "d@1") == []
  expect feed.advance_to(second(10), summary) == ["0 to 10: 0..1 [d] +[d] -[]"]
}

test "a batch with an item that's too late is asked for all of its times, and for no keys" {
  var feed = every_ten_seconds(allowance: 3s), keyed = List<Text>(), timed = List<Text>()
  expect feed.add(
    visits("a@8 b@6 c@4 d@9"),
    visit => {
      keyed.push(visit.name)
      visit.name
    },
    visit => {
      timed.push(visit.name)
      visit.at
    },
    summary,
  ) fails problem and "{problem}" == "item 2 is earlier than the item before it, or than the clock"

  expect timed == ["a", "b", "c", "d"] and keyed == []
}

test "the clock gets no allowance" {
  var feed = every_ten_seconds(allowance: 3s)
  expect add(edit feed, "a@6") == [] and feed.advance_to(second(5), summary) == []
  expect add(edit feed, "b@4") fails :item_too_early(0)
  expect add(edit feed, "b@5") == []
  expect feed.advance_to(second(10), summary) == ["0 to 10: 0..2 [b a] +[b a] -[]"]
}

test "listed periods take late items too" {
  var feed = TimeFeed<Text>.listed_with_allowance([seconds(0, 10), seconds(5, 15)], allowance: 2s)
  expect add(edit feed, "a@6 b@4 c@5") == []
  expect add(edit feed, "d@20")
    == ["0 to 10: 0..3 [b c a] +[b c a] -[]", "5 to 15: 1..3 [c a] +[] -[b]"]
}

test "late items before and between the listed periods count toward a window's start and end" {
  periods: List<Period> = [seconds(10, 20), seconds(30, 40)]
  var feed = TimeFeed<Text>.listed_with_allowance(periods, allowance: 50s)
  expect add(edit feed, "d@35 x@25 a@5 z@40 b@12") == []
  expect feed.advance_to(second(40), summary)
    == ["10 to 20: 1..2 [b] +[b] -[]", "30 to 40: 3..4 [d] +[d] -[b]"]
}

test "an item after the last period still completes periods, and makes others too early" {
  var feed = TimeFeed<Text>.listed_with_allowance([seconds(0, 10)], allowance: 5s)
  expect add(edit feed, "a@12 b@8") == []
  expect add(edit feed, "c@14") == [] and add(edit feed, "d@9") == []
  expect add(edit feed, "e@8") fails :item_too_early(0)
  expect add(edit feed, "f@15") == ["0 to 10: 0..2 [b d] +[b d] -[]"]
  expect add(edit feed, "g@20") == []
  expect add(edit feed, "h@14") fails :item_too_early(0)
  expect add(edit feed, "h@15") == []
}

test "a negative allowance is refused, after any problem with the periods" {
  bad = each(-1s, -1us)
  expect every_ten_seconds(bad) fails NegativeAllowance {}
  expect TimeFeed<Text>.listed_with_allowance([seconds(0, 10)], bad) fails NegativeAllowance {}
  expect "{NegativeAllowance {}}" == "a feed's allowance can't be negative"

  expect TimeFeed<Text>.listed_with_allowance([seconds(4, 3)], bad) fails Problem.period_reversed(0)
  expect TimeFeed<Text>.endless_with_allowance(
    second(0),
    1s,
    0s,
    bad,
  ) fails Problem.step_not_positive
}

test "an allowance of zero is the same as none" {
  var feed = if each(true, false) {
    every_ten_seconds(allowance: 0s)
  } else {
    TimeFeed<Text>.listed_with_allowance([seconds(0, 10)], allowance: 0s)
  }

  expect add(edit feed, "a@5 b@4") fails :item_too_early(1)
  expect add(edit feed, "a@5 b@10") == ["0 to 10: 0..1 [a] +[a] -[]"]
}

test "a period waits for just as long as an item could still fall in it" {
  var feed = every_ten_seconds(allowance: 3s)
  expect add(edit feed, "a@12 b@9") == []
  expect add(edit feed, "c@13 d@10") == ["0 to 10: 0..1 [b] +[b] -[]"]
  expect add(edit feed, "e@9") fails :item_too_early(0)
}

test "the clock completes a period that an item has passed, and leaves that item for the next" {
  var feed = every_ten_seconds(allowance: 3s)
  expect add(edit feed, "a@12 b@9") == []
  expect feed.advance_to(second(10), summary) == ["0 to 10: 0..1 [b] +[b] -[]"]
  expect add(edit feed, "c@9") fails :item_too_early(0)
  expect add(edit feed, "c@11 d@23") == ["10 to 20: 1..3 [c a] +[c a] -[b]"]
}

test "late items are asked once for their time and key, in the order they were given" {
  numbers: List<Int> = [3, 1, 2, 6, 4, 9, 7]
  periods: List<Period> = each([], [seconds(1, 3), seconds(2, 3), seconds(4, 6)])
  var feed = TimeFeed<Int>.listed_with_allowance(periods, allowance: 2s)
  var keyed = List<Int>(), timed = List<Int>()
  for batch in numbers.chunks(3) {
    _ = feed.add(
      batch,
      n => {
        keyed.push(n)
        n
      },
      n => {
        timed.push(n)
        second(n)
      },
      (_, window) => window.distinct_count(),
    )
  }

  expect keyed == numbers and timed == numbers
}

test "the limit on periods goes by the latest item of a batch, less the allowance" {
  var feed = TimeFeed<Text>.endless_with_allowance(second(0), 1s, 1s, allowance: 20_000_000s)
  expect add(edit feed, each("a@30000001", "a@30000001 b@20000000")) fails :too_many_periods
  expect add(edit feed, "a@30000001 b@0") fails :item_too_early(1)
  expect add(edit feed, "a@20000000 b@0") == []
  expect feed.advance_to(second(10_000_001), summary) fails :too_many_periods
  expect add(edit feed, "c@20000001") == ["0 to 1: 0..1 [b] +[b] -[]"]
}

test "the longest allowance reaches from the last moment to the first" {
  half = (1 << 59) * 1us
  (first, last) = (Moment.epoch() - half, Moment.epoch() + half)
  periods: List<Period> = [
    Period { start: first, end: first + 1us },
    Period { start: first, end: last },
  ]
  var feed = TimeFeed<Text>.listed_with_allowance(periods, allowance: half * 2)
  for name, at in Map.of_pairs([("a", Moment.epoch()), ("b", last), ("c", first)]) {
    expect feed.add([name], key => key, _ => at, summary) == []
  }

  expect feed.advance_to(last, (_, window) => answers.summary(window))
    == ["0..1 [c] +[c] -[]", "0..2 [c a] +[a] -[]"]
}

test "an allowance reaches no further back than the first moment" {
  first = Moment.epoch() - (1 << 59) * 1us
  var feed = TimeFeed<Text>.listed_with_allowance([Period { start: first, end: first }], 10s)
  expect feed.add(["a"], key => key, _ => first, (_, window) => answers.summary(window))
    == ["0..0 [] +[] -[]"]
}

test "a report that fails while late items are counted stops the feed" {
  var feed = TimeFeed<Text>.listed_with_allowance(seconds(0, 4).windows(1s, 1s), allowance: 5s)
  var reported = List<Period>()
  expect add(edit feed, "a@3 b@0") == []
  if each(true, false) {
    expect feed.advance_to(second(4), (period, window) => {
      refuse_quiet(period, window, edit reported)
    }) fails Quiet {}
  } else {
    expect feed.add(
      visits("c@9"),
      visit => visit.name,
      visit => visit.at,
      (period, window) => { refuse_quiet(period, window, edit reported) },
    ) fails Quiet {}
  }

  expect reported == [seconds(0, 1), seconds(1, 2)]
  expect add(edit feed, each("", "d@9")) fails :report_failed
  expect feed.advance_to(second(9), summary) fails :report_failed
}

// These stop compiling, as a caller's code would, if opening a feed with no allowance can fail in
// another way, or FeedProblem gets another case.
fn open_both() -> List<TimeFeed<Text>> fails Problem {
  [TimeFeed<Text>.listed([]), TimeFeed<Text>.endless(second(0), size: 1s, step: 1s)]
}

fn position_of(problem: FeedProblem) -> Size? {
  match problem {
    :item_too_early(at) => at
    :too_many_periods | :report_failed => none
  }
}

expect open_both().size == 2 and position_of(:item_too_early(3)) == 3
