// Makes generated calls on a feed, and compares it with one call on all the items that it should
// have accepted. model.tests compares that call with a fresh count.

import threaded
import variety { FeedProblem, Period }
import /src/time_feed { TimeFeed }
import ./answers { Answers }
import ./moves { ShortMove, short_periods_of }
import ./plain { Visit }

// Times are a few microseconds apart, so that many tie or fall on a period's edge. Each is counted
// from the one before, and a few go back. A scattered batch's items each lag behind one moment.
type Gap = Int where -1 <= it <= 6
type Name = Int where 0 <= it < 6
type Batch = List<(Name, Gap)> where it.size <= 6
type Jump = Int where -5 <= it <= 20
type Lag = Int where 0 <= it <= 12
type Scatter = List<(Name, Lag)> where it.size <= 6
type Call = add(Batch) | burst(Name) | advance(Jump) | scatter(Gap, Scatter)
type Calls = List<Call> where it.size <= 20

const asked: List<Text> = ["0", "1", "2", "3", "4", "5"]

fn micro(number: Int) -> Moment { Moment.epoch() + number * 1us }

// What README.md's rules say that a feed has accepted and reported.
type Model {
  periods: List<Period>,
  allowance: Duration,
  accepted: List<Visit> = [],
  clock: Moment? = none,
}

// A period is complete when no item that falls in it could be accepted.
fn Model.is_complete(self, period: Period) -> Bool {
  (@clock is some(clock) and period.end <= clock)
    or @accepted.any(visit => visit.at - period.end >= @allowance)
}

// The latest moment that an item or the clock has reached.
fn Model.now(self) -> Moment? {
  latest = @accepted.map(visit => visit.at).max() else return @clock
  max(latest, @clock else latest)
}

fn Model.all_answers(self) -> List<(Period, Answers)> {
  complete = @periods[..@periods.partition_point(period => @is_complete(period))]
  in_order = @accepted.sorted_by(visit => visit.at)
  variety.by_time(in_order, visit => visit.name, visit => visit.at, complete, (period, window) => {
    (period, answers.of(window, asked))
  })
}

fn Model.first_too_early(self, batch: [Visit]) -> Size? {
  for at, visit in batch {
    if @clock is some(clock) and visit.at < clock { return at }
    if (@accepted + batch[..at]).any(earlier => earlier.at - visit.at > @allowance) { return at }
  }

  none
}

fn add<threading>(edit feed: TimeFeed<Text, threading>, batch: [Visit]) -> List<(Period, Answers)> {
  feed.add(
    batch,
    visit => visit.name,
    visit => visit.at,
    (period, window) => { (period, answers.of(window, asked)) },
  )
}

// A burst is long enough for a feed to drop its past once it has gone by.
fn batch_of(call: Call, now: Moment) -> List<Visit> {
  var at = now
  match call {
    :add(gaps) => gaps.map(((name, gap)) => {
      at += gap * 1us
      Visit { name: "{name}", at }
    })
    :burst(name) =>
      List.filled_by(80, n => Visit { name: "{n * name % 50}", at: now + n / 20 * 1us })
    :advance(_) => []
    :scatter(gap, lags) =>
      lags.map(((name, lag)) => Visit { name: "{name}", at: now + (gap - lag) * 1us })
  }
}

fn expect_model<threading>(
  take feed: TimeFeed<Text, threading>,
  periods: [Period],
  calls: [Call],
  allowance: Duration = 0s,
) {
  var model = Model { periods, allowance }, found = List<(Period, Answers)>()
  for call in calls {
    now = model.now() else micro(0)
    batch = batch_of(call, now)
    if call is :advance(jump) {
      moment = now + jump * 1us
      found.append(feed.advance_to(moment, (period, window) => (period, answers.of(window, asked))))
      model.clock = max(model.clock else moment, moment)
    } else if model.first_too_early(batch) is some(at) {
      expect add(edit feed, batch) fails problem and problem == FeedProblem.item_too_early(at)
    } else {
      found.append(add(edit feed, batch))
      model.accepted.extend(batch)
    }

    expect found == model.all_answers()
  }
}

type Stride = Int where 1 <= it <= 25

// No calls can reach the end of these.
fn endless_periods(first: Jump, size: Stride, step: Stride) -> List<Period> {
  List.filled_by(800, n => Period {
    start: micro(first + n * step),
    end: micro(first + n * step + size),
  })
}

test "listed periods that grow, shrink, repeat and jump get the answers of one call" (
  first: Jump,
  moves: List<ShortMove>,
  calls: Calls,
) {
  periods = short_periods_of(moves, micro(first))
  expect_model(variety.TimeFeed<Text>.listed(periods), periods, calls)
  expect_model(threaded.TimeFeed<Text>.listed(periods), periods, calls)
}

test "periods without end get the answers of one call" (
  first: Jump,
  size: Stride,
  step: Stride,
  calls: Calls,
) {
  periods = endless_periods(first, size, step)
  (start, length, stride) = (micro(first), size * 1us, step * 1us)
  expect_model(variety.TimeFeed<Text>.endless(start, length, stride), periods, calls)
  expect_model(threaded.TimeFeed<Text>.endless(start, length, stride), periods, calls)
}

type Allowance = Int where 0 <= it <= 30

test "listed periods with an allowance get the answers of one call" (
  first: Jump,
  moves: List<ShortMove>,
  micros: Allowance,
  calls: Calls,
) {
  (periods, allowance) = (short_periods_of(moves, micro(first)), micros * 1us)
  expect_model(
    variety.TimeFeed<Text>.listed_with_allowance(periods, allowance),
    periods,
    calls,
    allowance,
  )
  expect_model(
    threaded.TimeFeed<Text>.listed_with_allowance(periods, allowance),
    periods,
    calls,
    allowance,
  )
}

test "periods without end with an allowance get the answers of one call" (
  first: Jump,
  size: Stride,
  step: Stride,
  micros: Allowance,
  calls: Calls,
) {
  (periods, allowance) = (endless_periods(first, size, step), micros * 1us)
  (start, length, stride) = (micro(first), size * 1us, step * 1us)
  plain_feed = variety.TimeFeed<Text>.endless_with_allowance(start, length, stride, allowance)
  threaded_feed = threaded.TimeFeed<Text>.endless_with_allowance(start, length, stride, allowance)
  expect_model(plain_feed, periods, calls, allowance)
  expect_model(threaded_feed, periods, calls, allowance)
}
