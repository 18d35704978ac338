import variety { Period, Problem }
import ./answers
import ./common { second }

fn day(number: Int) -> Moment { Moment.epoch() + number * 24h }
fn days(start: Int, end: Int) -> Period { Period { start: day(start), end: day(end) } }

// Each visit is a name and a day.
fn visitors(visits: [(Str, Int)], periods: [Period]) -> List<Text> {
  variety.by_time(visits, visit => visit.0, visit => day(visit.1), periods, (_, window) => {
    window.keys().join(" ")
  })
}

test "a visitor who comes on two days is one visitor" {
  visits = [("ann", 0), ("bob", 0), ("ann", 1), ("cy", 2)]
  expect visitors(visits, days(0, 3).windows(48h, step: 24h)) == ["ann bob", "ann cy"]
}

test "a period has its start and not its end" {
  expect visitors([("ann", 0), ("bob", 1), ("cy", 1), ("di", 2)], [days(1, 2)]) == ["bob cy"]
}

test "a quiet period is reported" {
  expect visitors([("ann", 0), ("bob", 2)], days(0, 3).windows(24h, 24h)) == ["ann", "", "bob"]
  expect visitors([], [days(0, 1), days(1, 1)]) == ["", ""]
}

test "an empty window starts and ends where its items would be" {
  visits = [("a", 1), ("b", 5)]
  periods = [(-5, 0), (2, 4), (5, 5), (9, 12)].map(((start, end)) => Period {
    start: second(start),
    end: second(end),
  })

  found = variety.by_time(
    visits,
    visit => "{visit.0}",
    visit => second(visit.1),
    periods,
    (_, window) => { answers.summary(window) },
  )

  expect found == ["0..0 [] +[] -[]", "1..1 [] +[] -[]", "1..1 [] +[] -[]", "2..2 [] +[] -[]"]
}

test "an item that's far in the future adds no windows" {
  expect visitors([("ann", 0), ("bob", 6_000_000)], days(0, 1).windows(24h, 24h)) == ["ann"]
}

test "items out of order are refused, even outside the periods" {
  visits = [("ann", 0), ("bob", 5), ("cy", 4)]
  expect visitors(visits, [days(0, 1)]) fails :item_out_of_order(2)
  expect visitors(visits, []) fails :item_out_of_order(2)
  expect "{Problem.item_out_of_order(2)}" == "item 2 is earlier than the item before it"
}

test "problems with a size, a step or a period have messages" {
  expect "{Problem.size_not_positive}" == "a window's size has to be more than 0"
  expect "{Problem.step_not_positive}" == "the step between windows has to be more than 0"
  expect "{Problem.period_reversed(3)}" == "period 3 ends before it starts"
  expect "{Problem.period_out_of_order(1)}"
    == "period 1 starts or ends earlier than the period before it"
}

// This stops compiling if Problem gets another case, as a caller's code would.
fn position_of(problem: Problem) -> Size? {
  match problem {
    :size_not_positive | :step_not_positive => none
    :item_out_of_order(at) | :period_out_of_order(at) | :period_reversed(at) => at
  }
}

expect position_of(:period_reversed(3)) == 3

test "periods that go backward are refused" {
  expect visitors([], [days(1, 3), days(0, 3)]) fails :period_out_of_order(1)
  expect visitors([], [days(1, 3), days(1, 2)]) fails :period_out_of_order(1)
  expect visitors([], [days(0, 1), days(3, 2)]) fails :period_reversed(1)
}

test "a refusal names the first item or period that's at fault" {
  expect visitors([("ann", 3), ("bob", 2), ("cy", 4), ("di", 1)], []) fails :item_out_of_order(1)
  expect visitors([], [days(2, 5), days(1, 5), days(0, 5)]) fails :period_out_of_order(1)
  expect visitors([], [days(0, 1), days(3, 2), days(5, 4)]) fails :period_reversed(1)
  expect visitors([], [days(2, 5), days(1, 5), days(7, 6)]) fails :period_out_of_order(1)
}

test "an item's fault is named before a period's, and a reversed period before its order" {
  expect visitors([("ann", 1), ("bob", 0)], [days(1, 0)]) fails :item_out_of_order(1)
  expect visitors([], [days(2, 5), days(1, 0)]) fails :period_reversed(1)
}

test "each item's time and key are worked out once, in order, even outside the periods" {
  numbers: List<Int> = [0, 1, 2, 3, 4, 5, 6]
  periods: List<Period> = each([], [days(1, 3), days(2, 3), days(4, 6)], [days(0, 9)])
  var keyed = List<Int>(), timed = List<Int>()
  _ = variety.by_time(
    numbers,
    n => {
      keyed.push(n)
      n
    },
    n => {
      timed.push(n)
      day(n)
    },
    periods,
    (_, window) => window.distinct_count(),
  )

  expect keyed == numbers and timed == numbers
}

data Quiet { period: Period }

test "a report's failure stops the slide" {
  var reported = List<Period>()
  expect variety.by_time([0, 2], n => n, day, days(0, 4).windows(24h, 24h), (period, window) => {
    reported.push(period)
    if window.distinct_count() == 0 { fail Quiet { period } }
  }) fails Quiet { .. }

  expect reported == [days(0, 1), days(1, 2)]
}

test "nothing is reported before a refusal" {
  var reports = 0
  periods = [days(0, 1), days(1, 2), days(0, 2)]
  expect variety.by_time([0, 1], n => n, day, periods, (_, _) => {
    reports += 1
  }) fails :period_out_of_order(2)

  expect reports == 0
}

test "only whole windows of time are made" {
  expect days(0, 5).windows(48h, 48h) == [days(0, 2), days(2, 4)]
  expect days(0, 1).windows(48h, 24h) == []
}

test "windows of time need a size, a step and a period that make sense" {
  expect days(0, 1).windows(each(0s, -1s), 1h) fails :size_not_positive
  expect days(0, 1).windows(1h, each(0s, -1s)) fails :step_not_positive
  expect days(1, 0).windows(1h, 1h) fails :period_reversed(0)
}

test "windows can reach both ends of time" {
  half = (1 << 59) * 1us
  all_time = Period { start: Moment.epoch() - half, end: Moment.epoch() + half }
  expect all_time.windows(half * 2, 1us) == [all_time]
  expect all_time.windows(half, half) == [
    Period { start: all_time.start, end: Moment.epoch() },
    Period { start: Moment.epoch(), end: all_time.end },
  ]
}
