// The periods that a feed reports, numbered from 0.

import ./spans { Period, Problem, check_periods, periods_are_in_order }

// Arithmetic on a Moment stops here, so a period that would end later doesn't exist.
const end_of_time: Moment = Moment.epoch() + (1 << 59) * 1us

pub type Schedule { periods: Periods }
  claim if @periods is :listed(periods) { periods_are_in_order(periods) }

type Periods = listed(List<Period>) | endless(Endless)

// Periods of one length. The first begins at `start`, and each later one `step` further on.
type Endless { start: Moment, size: Duration, step: Duration } where size > 0s and step > 0s

internal fn Schedule.listed(take periods: List<Period>) -> Schedule fails Problem {
  claim if succeeds { result.is_listed(old periods) }

  check_periods(periods)
  Schedule { periods: :listed(periods) }
}

internal fn Schedule.endless(start: Moment, size: Duration, step: Duration) -> Schedule
    fails Problem {
  claim if succeeds { result.is_endless(start, size, step) }

  if size <= 0s { fail :size_not_positive }
  if step <= 0s { fail :step_not_positive }
  Schedule { periods: :endless(Endless { start, size, step }) }
}

// Returns none if there's no period with this number.
internal inline fn Schedule.get(self, n: Int) -> Period? {
  claim result == @nth(n)

  match @periods {
    :listed(periods) => periods.get(n)
    :endless(Endless { start, size, step }) => {
      if n < 0 or step * n > end_of_time - start - size { return none }
      Period { start: start + step * n, end: start + step * n + size }
    }
  }
}

// Returns how many periods end by `moment`, or none if they're listed.
internal fn Schedule.endless_count_by(self, moment: Moment) -> Int? {
  claim (result is none) == @has_list()
  claim if result is some(count) {
    0 <= count <= 1 << 60 and every n in 0..1 << 62 {
      (n < count) == (@nth(n) is some(period) and period.end <= moment)
    }
  }

  :endless(Endless { start, size, step }) = @periods else return none
  if moment - start < size { 0 } else { (moment - start - size) / step + 1 }
}

// Returns whether the periods are listed, and the last of them, if any, has ended by `moment`.
internal inline fn Schedule.has_ended(self, moment: Moment) -> Bool {
  claim result == @is_over_by(moment)

  @periods is :listed(periods) and (periods.last()?.end else moment) <= moment
}

// The claims above are written in terms of these definitions, which are never compiled.

pub spec fn Schedule.nth(self, n: Int) -> Period? {
  opaque

  if n < 0 { return none }
  match @periods {
    :listed(periods) => if n < periods.size { periods[n] } else { none }
    :endless(Endless { start, size, step }) =>
      period_at(start.micros() + n * step.micros(), size.micros())
  }
}

// The period that starts at this microsecond, unless it's beyond the range of a Moment.
pub spec fn period_at(start: Int, size: Int) -> Period? {
  if not (-(1 << 59) <= start <= start + size <= 1 << 59) { return none }
  Period {
    start: try Moment.checked_from_micros(start),
    end: try Moment.checked_from_micros(start + size),
  }
}

// Whether the periods are listed, and none of them ends after this moment.
pub spec fn Schedule.is_over_by(self, moment: Moment) -> Bool {
  @periods is :listed(periods) and every period in periods { period.end <= moment }
}

pub spec fn Schedule.has_list(self) -> Bool { @periods is :listed(_) }

pub spec fn Schedule.is_listed(self, periods: [Period]) -> Bool {
  @periods is :listed(own) and own == periods
}

pub spec fn Schedule.is_endless(self, start: Moment, size: Duration, step: Duration) -> Bool {
  @periods is :endless(own) and own.start == start and own.size == size and own.step == step
}

// Each period ends after it starts, and neither end is earlier than that of any period before it.
pub proof fn periods_move_forward(schedule: Schedule, n: Int) {
  claim if schedule.nth(n) is some(period) {
    0 <= n <= 1 << 60 and period.start <= period.end and every earlier in 0..n {
      schedule.nth(earlier) is some(before)
        and before.start <= period.start
        and before.end <= period.end
    }
  }
}
