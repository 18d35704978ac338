// Makes generated calls on a feed, and compares it with one call on all the items that it should
// have accepted. model.tests compares that call with a fresh count.

import threaded
import variety { FeedProblem, Period }
import /src/feeds { TimeFeed }
import ./answers { Answers }
import ./plain { Visit }

// Times are a few microseconds apart, so that many tie or fall on a period's edge. Each is counted
// from the one before, and a few go back.
type Gap = Int where -1 <= it <= 6
type Name = Int where 0 <= it < 6
type Batch = List<(Name, Gap)> where it.size <= 6
type Jump = Int where -5 <= it <= 20
type Call = add(Batch) | burst(Name) | advance(Jump)
type Calls = List<Call> where it.size <= 20

const asked: List<Text> = ["0", "1", "2", "3", "4", "5"]

fn micro(number: Int) -> Moment { Moment.epoch() + number * 1us }

// What the ticket's rules say that a feed has accepted and reported.
type Model { periods: List<Period>, accepted: List<Visit> = [], reached: Moment? = none }

fn Model.all_answers(self) -> List<(Period, Answers)> {
  reached = @reached else return []
  complete = @periods.filter(period => period.end <= reached)
  variety.by_time(@accepted, visit => visit.name, visit => visit.at, complete, (period, window) => {
    (period, answers.of(window, asked))
  })
}

fn Model.first_too_early(self, batch: [Visit]) -> Size? {
  for at, visit in batch {
    if @reached is some(reached) and visit.at < reached { return at }
    if batch[..at].any(earlier => visit.at < earlier.at) { return at }
  }

  none
}

fn add<threads>(edit feed: TimeFeed<Text, threads>, batch: [Visit]) -> List<(Period, Answers)> {
  feed.add(
    batch,
    visit => visit.name,
    visit => visit.at,
    (period, window) => { (period, answers.of(window, asked)) },
  )
}

// A burst is long enough for a feed to drop its past once it has gone by.
fn batch_of(call: Call, now: Moment) -> List<Visit> {
  var at = now
  match call {
    :add(gaps) => gaps.map(((name, gap)) => {
      at += gap * 1us
      Visit { name: "{name}", at }
    })
    :burst(name) =>
      List.filled_by(80, n => Visit { name: "{n * name % 50}", at: now + n / 20 * 1us })
    :advance(_) => []
  }
}

fn expect_model<threads>(take feed: TimeFeed<Text, threads>, periods: [Period], calls: [Call]) {
  var model = Model { periods }, found = List<(Period, Answers)>()
  for call in calls {
    now = model.reached else micro(0)
    batch = batch_of(call, now)
    if call is :advance(jump) {
      moment = now + jump * 1us
      found.append(feed.advance_to(moment, (period, window) => (period, answers.of(window, asked))))
      model.reached = max(model.reached else moment, moment)
    } else if model.first_too_early(batch) is some(at) {
      expect add(edit feed, batch) fails problem and problem == FeedProblem.item_too_early(at)
    } else {
      found.append(add(edit feed, batch))
      model.accepted.extend(batch)
      if batch.last() is some(last) { model.reached = last.at }
    }

    expect found == model.all_answers()
  }
}

type Advance = Int where 0 <= it <= 9
type Stride = Int where 1 <= it <= 25

test "listed periods that grow, shrink, repeat and jump get the answers of one call" (
  first: Jump,
  advances: List<(Advance, Advance)>,
  calls: Calls,
) {
  var start = micro(first), end = start
  periods = advances.map(((start_by, end_by)) => {
    start += start_by * 1us
    end = max(start, end + end_by * 1us)
    Period { start, end }
  })

  expect_model(variety.TimeFeed<Text>.listed(periods), periods, calls)
  expect_model(threaded.TimeFeed<Text>.listed(periods), periods, calls)
}

test "so do periods without end" (first: Jump, size: Stride, step: Stride, calls: Calls) {
  // No calls can reach the end of these.
  periods = List.filled_by(800, n => Period {
    start: micro(first + n * step),
    end: micro(first + n * step + size),
  })

  (start, length, stride) = (micro(first), size * 1us, step * 1us)
  expect_model(variety.TimeFeed<Text>.endless(start, length, stride), periods, calls)
  expect_model(threaded.TimeFeed<Text>.endless(start, length, stride), periods, calls)
}
