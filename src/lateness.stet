// Which items are too early for a feed of time.
//
// A feed has *reached* the time on its clock, or the allowance before its latest item if that's
// later. No item may be earlier than that. A new feed has reached nothing, and takes any item.

import ./refusals { FeedProblem }

// Returns the moment that a feed would reach by accepting these times.
internal fn check_order(times: [Moment], reached: Moment?, allowance: Duration) -> Moment?
    fails FeedProblem {
  proved require allowance >= 0s
  claim succeeds == none_is_too_early(times, reached, allowance)
  claim if succeeds { result == reached_after(times, reached, allowance) }
  claim if fails problem {
    problem is :item_too_early(at) and is_first_too_early(at, times, reached, allowance)
  }

  var latest = reached else try times.first()
  for at, moment in times {
    invariant none_is_too_early(times[..at], reached, allowance)
    invariant if at == 0 and reached is none {
      latest == times[0]
    } else {
      reached_after(times[..at], reached, allowance) == later_of(reached, latest - allowance)
    }

    if moment >= latest {
      latest = moment
    } else if moment < later_of(reached, latest - allowance) {
      fail :item_too_early(at)
    }
  }

  later_of(reached, latest - allowance)
}

internal inline fn later_of(reached: Moment?, moment: Moment) -> Moment {
  max(reached else moment, moment)
}

// The claims above are written in terms of these definitions, which are never compiled.

// Whether a feed that has reached this moment finds none of these times too early.
pub spec fn none_is_too_early(times: [Moment], reached: Moment?, allowance: Duration) -> Bool {
  every at, time in times {
    (reached else time) <= time and every earlier in 0..at { times[earlier] - time <= allowance }
  }
}

pub spec fn is_first_too_early(
  at: Int,
  times: [Moment],
  reached: Moment?,
  allowance: Duration,
) -> Bool {
  0 <= at < times.size
    and none_is_too_early(times[..at], reached, allowance)
    and not none_is_too_early(times[..at + 1], reached, allowance)
}

// The moment that a feed has reached, once it has accepted items with these times.
pub spec fn reached_after(times: [Moment], reached: Moment?, allowance: Duration) -> Moment? {
  claim reached is none or reached is some(before) and is_reached(before, result)
  claim every time in times { is_reached(time - allowance, result) }
  claim result == reached or any time in times { result == time - allowance }

  last = times.last() else return reached
  moment = last - allowance
  max(reached_after(times[..times.size - 1], reached, allowance) else moment, moment)
}

pub spec fn is_reached(moment: Moment, reached: Moment?) -> Bool {
  reached is some(latest) and moment <= latest
}
