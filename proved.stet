// This file is only here for its proofs, and the package's users can't import it.
//
// A Window's claims are about the keys that it holds. These laws go from the caller's list to the
// list that comes back, to show that those are the right keys and the right answers.

import ./src/completion {
  are_complete, batch_keeps_past, earlier_times_are_first, is_complete, period_span,
}
import ./src/item_feed { ItemFeed }
import ./src/lateness { is_first_too_early, is_reached, none_is_too_early, reached_after }
import ./src/placing { place_divides, place_of, with_batch, with_item }
import ./src/schedule { Schedule }
import ./src/spans { Span, is_first_fault, is_span_of, periods_are_in_order, times_are_in_order }
import ./src/time_feed { TimeFeed }
import ./src/window {
  Window, are_seen, changes_balance, fresh_count, is_difference, is_in_arrival_order,
  is_in_exit_order, is_in_rank_order, ranks_before,
}
import ./threaded
import ./variety { Counted, FeedProblem, NegativeAllowance, Period, Problem }

// No list in Stet holds more items than this. So a claim about the periods up to this number covers
// every period that a caller can list.
const longest_list = 1 << 48

pub data Visit { visitor: Int, at: Moment }

// The arguments for the calls that take one.
pub data Question { visitor: Int, times: Int, limit: Int }

// All that one window says.
pub data Answers {
  start: Size,
  end: Size,
  count_of: Size,
  distinct_count: Size,
  count_seen_at_least: Size,
  highest_count: Size,
  keys: List<Int>,
  seen_at_least: List<Int>,
  leaders: List<Int>,
  most_common: List<Counted<Int>>,
  newcomers: List<Int>,
  departures: List<Int>,
}

// Each law holds for both of the public modules.
pub type Module = variety | threaded

pub fn ask_by_items(
  module: Module,
  visits: [Visit],
  question: Question,
  size: Int,
  step: Int,
) -> List<Answers> fails Problem {
  claim fails == (size <= 0 or step <= 0)
  claim if fails problem {
    problem == if size <= 0 { :size_not_positive } else { :step_not_positive }
  }

  claim if succeeds { are_item_answers(result, question, visits, size, step) }

  match module {
    :variety => variety.by_items(visits, visitor_of, size, step, window => ask(window, question))
    :threaded => threaded.by_items(visits, visitor_of, size, step, window => ask(window, question))
  }
}

pub fn ask_by_time(
  module: Module,
  visits: [Visit],
  question: Question,
  periods: [Period],
) -> List<(Period, Answers)> fails Problem {
  spec times = visits.map(visit => visit.at)
  claim succeeds == (times_are_in_order(times) and periods_are_in_order(periods))
  claim if fails problem { is_first_fault(problem, times, periods) }
  claim if succeeds { are_period_answers(result, question, visits, periods) }

  all = match module {
    :variety => variety.by_time(visits, visitor_of, time_of, periods, (period, window) => {
      (period, ask(window, question))
    })
    :threaded => threaded.by_time(visits, visitor_of, time_of, periods, (period, window) => {
      (period, ask(window, question))
    })
  }

  proof spans_are_periods(all, question, visits, periods)
  all
}

// Nothing is reported before a refusal.
pub fn count_reports_by_items(
  module: Module,
  visits: [Visit],
  size: Int,
  step: Int,
  edit reports: Int,
) fails Problem {
  claim fails == (size <= 0 or step <= 0)
  claim if fails { reports == old reports }

  _ = match module {
    :variety => variety.by_items(visits, visitor_of, size, step, _ => { reports += 1 })
    :threaded => threaded.by_items(visits, visitor_of, size, step, _ => { reports += 1 })
  }
}

// The same goes for periods, and `time` is called once for each item even then.
pub fn count_calls_by_time(
  module: Module,
  visits: [Visit],
  periods: [Period],
  edit timed: Int,
  edit reports: Int,
) fails Problem {
  claim reports == old reports + if succeeds { periods.size } else { 0 }
  claim timed == old timed + visits.size

  _ = match module {
    :variety => variety.by_time(
      visits,
      visitor_of,
      visit => counted_time_of(visit, edit timed),
      periods,
      (_, _) => { reports += 1 },
    )
    :threaded => threaded.by_time(
      visits,
      visitor_of,
      visit => counted_time_of(visit, edit timed),
      periods,
      (_, _) => { reports += 1 },
    )
  }
}

// However the visits are cut into batches, a feed's answers meet the same law as one call's.
pub fn feed_by_items(
  module: Module,
  visits: [Visit],
  batch_sizes: [Size],
  question: Question,
  size: Int,
  step: Int,
) -> List<Answers> fails Problem | FeedProblem {
  claim fails == (size <= 0 or step <= 0)
  claim if succeeds and batch_sizes.sum() == visits.size {
    are_item_answers(result, question, visits, size, step)
  }

  match module {
    :variety => add_batches(variety.ItemFeed<Int>.new(size, step), visits, batch_sizes, question)
    :threaded => add_batches(threaded.ItemFeed<Int>.new(size, step), visits, batch_sizes, question)
  }
}

fn add_batches<threading>(
  take feed: ItemFeed<Int, threading>,
  visits: [Visit],
  batch_sizes: [Size],
  question: Question,
) -> List<Answers> fails FeedProblem {
  spec size = (old feed).state().size
  spec step = (old feed).state().step
  proved require feed.state().reported == 0
    and feed.accepted().keys.size == 0
    and not feed.has_stopped()
  claim succeeds
  claim if succeeds and batch_sizes.sum() == visits.size {
    are_item_answers(result, question, visits, size, step)
  }

  var all = List<Answers>(), done = 0
  for at, batch_size in batch_sizes {
    invariant done == min(batch_sizes[..at].sum(), visits.size) and 0 <= done
    invariant feed.state().size == size and feed.state().step == step and not feed.has_stopped()
    invariant feed.state().reported == all.size
      and feed.accepted().keys == visits.map(visit => visit.visitor)[..done]
    invariant every n, answers in all { is_item_answer(answers, n, question, visits, size, step) }

    batch = visits[done..].first_items(batch_size)
    more = feed.add(batch, visitor_of, window => ask(window, question))
    done += batch.size
    prove feed.accepted().keys == visits.map(visit => visit.visitor)[..done]
    prove every n, answers in more {
      is_item_answer(answers, all.size + n, question, visits, size, step)
    }

    all.append(more)
  }

  all
}

pub type Call = add(List<Visit>) | advance_to(Moment)

// What a feed of time has been given, leaving out the calls that it refused, and all its answers.
pub data Run {
  allowance: Duration,
  accepted: List<Visit> = [],
  clock: Moment? = none,
  all: List<(Period, Answers)> = [],
}

// Whatever the calls are, a feed reports just the periods that they complete, and its answers meet
// the same law as those of one call on all the visits that it accepted, in order of time.
pub fn feed_by_list(
  module: Module,
  periods: [Period],
  allowance: Duration?,
  calls: [Call],
  question: Question,
) -> Run fails Problem | NegativeAllowance {
  claim succeeds == (periods_are_in_order(periods) and (allowance else 0s) >= 0s)
  claim if fails Problem(problem) { is_first_fault(problem, [], periods) }
  claim if fails NegativeAllowance(_) { periods_are_in_order(periods) }
  claim if succeeds { result.allowance == (allowance else 0s) }
  claim if succeeds {
    result.all.size <= periods.size
      and (every n, period in periods {
        (n < result.all.size) == is_reached(period.end, result.reached())
      })
      and are_period_answers(
        result.all,
        question,
        in_time_order(result.accepted),
        periods[..result.all.size],
      )
  }

  match (module, allowance) {
    (:variety, none) => make_calls(variety.TimeFeed<Int>.listed(periods), 0s, calls, question)
    (:threaded, none) => make_calls(threaded.TimeFeed<Int>.listed(periods), 0s, calls, question)
    (:variety, some(named)) => make_calls(
      variety.TimeFeed<Int>.listed_with_allowance(periods, named),
      named,
      calls,
      question,
    )
    (:threaded, some(named)) => make_calls(
      threaded.TimeFeed<Int>.listed_with_allowance(periods, named),
      named,
      calls,
      question,
    )
  }
}

// The same goes for periods without end.
pub fn feed_without_end(
  module: Module,
  start: Moment,
  size: Duration,
  step: Duration,
  allowance: Duration?,
  calls: [Call],
  question: Question,
) -> Run fails Problem | NegativeAllowance {
  claim fails == (size <= 0s or step <= 0s or (allowance else 0s) < 0s)
  claim if fails Problem(problem) {
    (size <= 0s or step <= 0s)
      and problem == if size <= 0s { :size_not_positive } else { :step_not_positive }
  }

  claim if fails NegativeAllowance(_) { size > 0s and step > 0s }
  claim if succeeds { result.allowance == (allowance else 0s) }
  claim if succeeds {
    every n, reported in result.all {
      reported.0.start.micros() == start.micros() + n * step.micros()
        and reported.0.end.micros() == reported.0.start.micros() + size.micros()
        and is_reached(reported.0.end, result.reached())
    }
  }

  claim if succeeds and result.reached() is some(reached) {
    start.micros() + result.all.size * step.micros() + size.micros() > reached.micros()
  }

  claim if succeeds {
    are_period_answers(
      result.all,
      question,
      in_time_order(result.accepted),
      result.all.map(reported => reported.0),
    )
  }

  match (module, allowance) {
    (:variety, none) =>
      make_calls(variety.TimeFeed<Int>.endless(start, size, step), 0s, calls, question)
    (:threaded, none) =>
      make_calls(threaded.TimeFeed<Int>.endless(start, size, step), 0s, calls, question)
    (:variety, some(named)) => {
      feed = variety.TimeFeed<Int>.endless_with_allowance(start, size, step, named)
      make_calls(feed, named, calls, question)
    }
    (:threaded, some(named)) => {
      feed = threaded.TimeFeed<Int>.endless_with_allowance(start, size, step, named)
      make_calls(feed, named, calls, question)
    }
  }
}

fn make_calls<threading>(
  take feed: TimeFeed<Int, threading>,
  allowance: Duration,
  calls: [Call],
  question: Question,
) -> Run {
  spec schedule = (old feed).state().schedule
  proved require feed.is_new() and feed.state().allowance == allowance
  claim result.allowance == allowance
  claim every n, reported in result.all { schedule.nth(n) == reported.0 }
  claim every n in 0..=max(result.all.size, longest_list) {
    (n < result.all.size) == is_complete(schedule.nth(n), result.reached())
  }

  claim are_period_answers(
    result.all,
    question,
    in_time_order(result.accepted),
    result.all.map(reported => reported.0),
  )

  var run = Run { allowance }
  for call in calls {
    invariant identical(feed.state().schedule, schedule) and is_run_of(run, feed, question)

    make_call(edit feed, call, question, edit run) catch _ {}
  }

  proof periods_are_complete(schedule, run.all.size, run.reached())
  proof answers_are_for_periods(run.all, question, in_time_order(run.accepted), schedule)
  run
}

// A call is refused just when it has a problem, and then the feed is just as it was.
fn make_call<threading>(
  edit feed: TimeFeed<Int, threading>,
  call: Call,
  question: Question,
  edit run: Run,
) fails FeedProblem {
  proved require is_run_of(run, feed, question)
  claim identical(feed.state().schedule, (old feed).state().schedule)
    and is_run_of(run, feed, question)
    and run.allowance == old run.allowance
  claim succeeds
    == (is_in_time(call, old run) and not is_too_far(call, old run, feed.state().schedule))
  claim if fails { identical(feed, old feed) }
  claim if fails problem {
    match problem {
      :item_too_early(at) => call is :add(visits)
        and at < visits.size
        and are_in_time(visits[..at], old run)
        and not are_in_time(visits[..=at], old run)
      :too_many_periods => is_in_time(call, old run)
      :report_failed => false
    }
  }

  match call {
    :add(visits) => {
      prove every count in 0..=visits.size {
        are_in_time(visits[..count], run)
          == none_is_too_early(visits.map(time_of)[..count], run.reached(), run.allowance)
      } by {
        in_time_is_not_too_early(visits[..count], run)
      }

      proof in_time_is_not_too_early(visits, run)
      prove every at in 0..visits.size {
        if is_first_too_early(
          at,
          visits.map(time_of),
          feed.state().reached,
          feed.state().allowance,
        ) {
          are_in_time(visits[..at], run) and not are_in_time(visits[..=at], run)
        }
      }

      more =
        feed.add(visits, visitor_of, time_of, (period, window) => (period, ask(window, question)))
      proof batch_is_placed(run.accepted, visits)
      proof answers_are_final(run.all, question, run.accepted, visits, feed.state().schedule)
      proof reached_in_two_steps(times_of(run.accepted), times_of(visits), run.clock, run.allowance)
      prove visits.map(time_of) == times_of(visits)
        and visits.map(visitor_of) == visitors_of(visits)
      prove times_of(run.accepted + visits) == times_of(run.accepted) + times_of(visits)
      run.accepted.extend(visits)
      prove feed.state().reached == run.reached()
      prove feed.state().times == in_time_order(run.accepted).map(visit => visit.at)
      prove feed.accepted().keys == in_time_order(run.accepted).map(visit => visit.visitor)
      prove every n, reported in more {
        is_right_for_period(
          reported,
          run.all.size + n,
          question,
          in_time_order(run.accepted),
          feed.state().schedule,
        )
      }

      run.all.append(more)
    }
    :advance_to(moment) => {
      more = feed.advance_to(moment, (period, window) => (period, ask(window, question)))
      run.clock = max(run.clock else moment, moment)
      prove feed.state().reached == run.reached()
      prove every n, reported in more {
        is_right_for_period(
          reported,
          run.all.size + n,
          question,
          in_time_order(run.accepted),
          feed.state().schedule,
        )
      }

      run.all.append(more)
    }
  }
}

fn visitor_of(visit: Visit) -> Int { visit.visitor }
fn time_of(visit: Visit) -> Moment { visit.at }

fn counted_time_of(visit: Visit, edit calls: Int) -> Moment {
  calls += 1
  visit.at
}

fn ask<threading>(window: Window<Int, threading>, question: Question) -> Answers {
  claim result.start == window.start and result.end == window.end
  claim are_right(result, question, window.held(), window.held_before())

  answers = Answers {
    start: window.start,
    end: window.end,
    count_of: window.count_of(question.visitor),
    distinct_count: window.distinct_count(),
    count_seen_at_least: window.count_seen_at_least(question.times),
    highest_count: window.highest_count(),
    keys: window.keys(),
    seen_at_least: window.seen_at_least(question.times),
    leaders: window.leaders(),
    most_common: window.most_common(question.limit),
    newcomers: window.newcomers(),
    departures: window.departures(),
  }

  proof changes_balance(window.held_before(), window.held(), answers.newcomers, answers.departures)
  answers
}

// Whether the answers are those of a fresh count of `held`, in a window that came after `before`.
spec fn are_right(answers: Answers, question: Question, held: [Int], before: [Int]) -> Bool {
  opaque

  answers.count_of == held.count_of(question.visitor)
    and answers.distinct_count == fresh_count(held, 1) == answers.keys.size
    and answers.count_seen_at_least
      == fresh_count(held, question.times)
      == answers.seen_at_least.size
    and is_highest(answers.highest_count, held)
    and are_seen(answers.keys, held, 1)
    and are_seen(answers.seen_at_least, held, question.times)
    and are_seen(answers.leaders, held, answers.highest_count)
    and are_most_common(answers.most_common, held, question.limit)
    and is_difference(answers.newcomers, held, before)
    and is_in_arrival_order(answers.newcomers, held)
    and is_difference(answers.departures, before, held)
    and is_in_exit_order(answers.departures, before)
    and fresh_count(before, 1) + answers.newcomers.size - answers.departures.size
      == answers.distinct_count
}

spec fn is_highest(count: Int, held: [Int]) -> Bool {
  if held.size == 0 { return count == 0 }
  (every key in held { held.count_of(key) <= count })
    and any key in held { held.count_of(key) == count }
}

spec fn are_most_common(top: [Counted<Int>], held: [Int], limit: Int) -> Bool {
  top.size == min(max(limit, 0), fresh_count(held, 1))
    and (every each in top { each.count == held.count_of(each.key) > 0 })
    and is_in_rank_order(top.map(each => each.key), held)
    and every key in held {
      top.any(each => each.key == key) or every each in top { ranks_before(each.key, key, held) }
    }
}

// Whether there's an answer for each whole window, in order.
spec fn are_item_answers(
  all: [Answers],
  question: Question,
  visits: [Visit],
  size: Int,
  step: Int,
) -> Bool {
  all.size * step + size > visits.size
    and every n, answers in all { is_item_answer(answers, n, question, visits, size, step) }
}

spec fn is_item_answer(
  answers: Answers,
  n: Int,
  question: Question,
  visits: [Visit],
  size: Int,
  step: Int,
) -> Bool {
  answers.start == n * step
    and answers.end == n * step + size <= visits.size
    and are_right(
      answers,
      question,
      visitors_in_run(visits, size, step, n),
      visitors_in_run(visits, size, step, n - 1),
    )
}

// The visitors in the nth window of items. There are none in the window before the first.
spec fn visitors_in_run(visits: [Visit], size: Int, step: Int, n: Int) -> [Int] {
  if n < 0 or not (0 <= n * step <= n * step + size <= visits.size) { return [] }
  visits.map(visit => visit.visitor)[n * step..n * step + size]
}

// Whether there's an answer for each period, in order.
spec fn are_period_answers(
  all: [(Period, Answers)],
  question: Question,
  visits: [Visit],
  periods: [Period],
) -> Bool {
  all.size == periods.size and every n, reported in all {
    (period, answers) = reported
    period == periods[n]
      and answers.start <= answers.end <= visits.size
      and visits[answers.start..answers.end] == visits_in(period, visits)
      and are_right(
        answers,
        question,
        visitors_in_period(visits, periods, n),
        visitors_in_period(visits, periods, n - 1),
      )
  }
}

// The visitors in the nth period. There are none in the period before the first.
spec fn visitors_in_period(visits: [Visit], periods: [Period], n: Int) -> [Int] {
  period = periods.get(n) else return []
  visits_in(period, visits).map(visit => visit.visitor)
}

spec fn visits_in(period: Period, visits: [Visit]) -> [Visit] {
  visits.filter(visit => period.start <= visit.at < period.end)
}

// Answers that are right for each period's span are right for the visits in that period.
proof fn spans_are_periods(
  all: [(Period, Answers)],
  question: Question,
  visits: [Visit],
  periods: [Period],
) {
  require all.size == periods.size
  require every n, reported in all {
    reported.0 == periods[n]
      and is_span_of(reported_span(all, n), periods[n], visits.map(visit => visit.at))
      and reported.1.start <= reported.1.end <= visits.size
  }

  require every n, reported in all {
    are_right(
      reported.1,
      question,
      visitors_in(reported_span(all, n), visits),
      visitors_in(reported_span(all, n - 1), visits),
    )
  }

  claim are_period_answers(all, question, visits, periods)

  prove every n, reported in all {
    visits[reported.1.start..reported.1.end] == visits_in(periods[n], visits)
  } by {
    span_has_period(visits, periods[n], reported.1.start, reported.1.end)
  }
}

// The span that the nth answers give. The one before the first is empty.
spec fn reported_span(all: [(Period, Answers)], n: Int) -> Span {
  (_, answers) = all.get(n) else return Span { start: 0, end: 0 }
  Span { start: answers.start, end: answers.end }
}

spec fn visitors_in(span: Span, visits: [Visit]) -> [Int] {
  if span.start <= span.end <= visits.size {
    visits.map(visit => visit.visitor)[span.start..span.end]
  } else {
    []
  }
}

proof fn span_has_period(visits: [Visit], period: Period, start: Int, end: Int) {
  require 0 <= start <= end <= visits.size
  require every at, visit in visits {
    (start <= at < end) == (period.start <= visit.at < period.end)
  }

  claim visits[start..end] == visits_in(period, visits)

  if visits.size > 0 {
    last = visits.size - 1
    span_has_period(visits[..last], period, min(start, last), min(end, last))
  }
}

// The visits in order of time. Those with the same time stay in the order they were given.
spec fn in_time_order(visits: [Visit]) -> [Visit] {
  opaque

  claim result.size == visits.size and times_are_in_order(result.map(visit => visit.at))

  last = visits.last() else return []
  before = in_time_order(visits[..visits.size - 1])
  proof place_divides(last.at, before.map(visit => visit.at))
  with_item(before, times_of(before), last, last.at)
}

pub proof fn ties_keep_their_order(visits: [Visit], moment: Moment) {
  decreases visits.size
  claim in_time_order(visits).filter(visit => visit.at == moment)
    == visits.filter(visit => visit.at == moment)

  if visits.last() is some(last) {
    before = in_time_order(visits[..visits.size - 1])
    at = place_of(last.at, before.map(visit => visit.at))
    ties_keep_their_order(visits[..visits.size - 1], moment)
    place_divides(last.at, before.map(visit => visit.at))
    prove before == before[..at] + before[at..]
    prove last.at != moment or before[at..].filter(visit => visit.at == moment).size == 0
  }
}

// So with no allowance, the laws are about the visits just as they were given.
pub proof fn visits_in_order_stay(visits: [Visit]) {
  require times_are_in_order(visits.map(visit => visit.at))
  decreases visits.size
  claim in_time_order(visits) == visits

  if visits.size > 0 { visits_in_order_stay(visits[..visits.size - 1]) }
}

// The clock, or the allowance before the latest visit if that's later.
spec fn Run.reached(self) -> Moment? {
  reached_after(@accepted.map(visit => visit.at), @clock, @allowance)
}

spec fn is_in_time(call: Call, run: Run) -> Bool {
  if call is :add(visits) { are_in_time(visits, run) } else { true }
}

// Whether no visit is earlier than the clock, or more than the allowance earlier than one before
// it.
spec fn are_in_time(visits: [Visit], run: Run) -> Bool {
  opaque

  every at, visit in visits {
    (run.clock else visit.at) <= visit.at
      and (every earlier in run.accepted { earlier.at - visit.at <= run.allowance })
      and every earlier in 0..at { visits[earlier].at - visit.at <= run.allowance }
  }
}

// Whether the call would complete more than ten million periods without end.
spec fn is_too_far(call: Call, run: Run, schedule: Schedule) -> Bool {
  one_too_many = schedule.nth(run.all.size + 10_000_000)
  not schedule.has_list() and match call {
    :add(visits) => any visit in visits { is_complete(one_too_many, visit.at - run.allowance) }
    :advance_to(moment) => is_complete(one_too_many, moment)
  }
}

spec fn is_run_of<threading>(run: Run, feed: TimeFeed<Int, threading>, question: Question) -> Bool {
  not feed.has_stopped()
    and feed.state().reported == run.all.size
    and feed.state().allowance == run.allowance
    and feed.state().reached == run.reached()
    and feed.state().times == in_time_order(run.accepted).map(visit => visit.at)
    and feed.accepted().keys == in_time_order(run.accepted).map(visit => visit.visitor)
    and every n, reported in run.all {
      is_right_for_period(reported, n, question, in_time_order(run.accepted), feed.state().schedule)
    }
}

// Whether the answers are right for the span of the schedule's nth period.
spec fn is_right_for_period(
  reported: (Period, Answers),
  n: Int,
  question: Question,
  visits: [Visit],
  schedule: Schedule,
) -> Bool {
  (period, answers) = reported
  span = period_span(schedule, n, visits.map(visit => visit.at))
  before = period_span(schedule, n - 1, visits.map(visit => visit.at))
  schedule.nth(n) == period
    and answers.start == span.start
    and answers.end == span.end
    and span.start <= span.end <= visits.size
    and before.start <= before.end <= visits.size
    and are_right(answers, question, visitors_in(span, visits), visitors_in(before, visits))
}

// Visits that come after a period make no difference to its answers.
proof fn answers_are_final(
  all: [(Period, Answers)],
  question: Question,
  visits: [Visit],
  later: [Visit],
  schedule: Schedule,
) {
  require every n, reported in all {
    is_right_for_period(reported, n, question, in_time_order(visits), schedule)
  }

  require all.size == 0
    or every visit in later { is_complete(schedule.nth(all.size - 1), visit.at) }
  claim every n, reported in all {
    is_right_for_period(reported, n, question, in_time_order(visits + later), schedule)
  }

  batch_is_placed(visits, later)
  batch_keeps_past(
    schedule,
    all.size,
    visitors_of(in_time_order(visits)),
    times_of(in_time_order(visits)),
    visitors_of(later),
    times_of(later),
  )
  prove every n in -1..all.size {
    span = period_span(schedule, n, times_of(in_time_order(visits)))
    span == period_span(schedule, n, times_of(in_time_order(visits + later)))
      and visitors_in(span, in_time_order(visits + later))
        == visitors_in(span, in_time_order(visits))
  }
}

spec fn visitors_of(visits: [Visit]) -> [Int] { visits.map(visit => visit.visitor) }
spec fn times_of(visits: [Visit]) -> [Moment] { visits.map(visit => visit.at) }

// A feed puts a batch's visits where the laws say that they belong.
proof fn batch_is_placed(visits: [Visit], batch: [Visit]) {
  spec keys = visitors_of(in_time_order(visits))
  spec times = times_of(in_time_order(visits))

  decreases batch.size

  claim with_batch(keys, times, visitors_of(batch), times_of(batch))
    == visitors_of(in_time_order(visits + batch))
  claim with_batch(times, times, times_of(batch), times_of(batch))
    == times_of(in_time_order(visits + batch))

  if batch.first() is some(first) {
    prove with_item(keys, times, first.visitor, first.at)
      == visitors_of(in_time_order(visits + [first]))
    prove with_item(times, times, first.at, first.at) == times_of(in_time_order(visits + [first]))
    batch_is_placed(visits + [first], batch[1..])
    prove visits + [first] + batch[1..] == visits + batch
  }
}

proof fn reached_in_two_steps(
  first: [Moment],
  later: [Moment],
  clock: Moment?,
  allowance: Duration,
) {
  claim reached_after(first + later, clock, allowance)
    == reached_after(later, reached_after(first, clock, allowance), allowance)
}

proof fn in_time_is_not_too_early(visits: [Visit], run: Run) {
  require run.allowance >= 0s
  claim are_in_time(visits, run)
    == none_is_too_early(times_of(visits), run.reached(), run.allowance)
}

proof fn periods_are_complete(schedule: Schedule, count: Int, reached: Moment?) {
  require are_complete(schedule, count, reached)
  claim every n in 0..=max(count, longest_list) {
    (n < count) == is_complete(schedule.nth(n), reached)
  }
}

proof fn answers_are_for_periods(
  all: [(Period, Answers)],
  question: Question,
  visits: [Visit],
  schedule: Schedule,
) {
  spec times = visits.map(visit => visit.at)
  spec periods = all.map(reported => reported.0)

  require times_are_in_order(times) and visits.size <= Size.largest()
  require every n, reported in all { is_right_for_period(reported, n, question, visits, schedule) }

  claim are_period_answers(all, question, visits, periods)

  prove every n, period in periods { is_span_of(reported_span(all, n), period, times) } by {
    earlier_times_are_first(period.start, times)
    earlier_times_are_first(period.end, times)
  }

  spans_are_periods(all, question, visits, periods)
}
