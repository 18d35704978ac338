// The periods that a feed reports, numbered from 0.

import ./spans { Period, Problem, check_periods }

// Arithmetic on a Moment stops here, so a period that would end later doesn't exist.
const end_of_time: Moment = Moment.epoch() + (1 << 59) * 1us

pub type Schedule { periods: Periods }

type Periods = listed(List<Period>) | endless(Endless)

// Periods of one length. The first begins at `start`, and each later one `step` further on.
type Endless { start: Moment, size: Duration, step: Duration } where size > 0s and step > 0s

pub fn Schedule.listed(take periods: List<Period>) -> Schedule fails Problem {
  check_periods(periods)
  Schedule { periods: :listed(periods) }
}

pub fn Schedule.endless(start: Moment, size: Duration, step: Duration) -> Schedule fails Problem {
  if size <= 0s { fail :size_not_positive }
  if step <= 0s { fail :step_not_positive }
  Schedule { periods: :endless(Endless { start, size, step }) }
}

// Returns none if there's no period with this number.
pub inline fn Schedule.get(self, n: Int) -> Period? {
  match @periods {
    :listed(periods) => periods.get(n)
    :endless(Endless { start, size, step }) => {
      if n < 0 or step * n > end_of_time - start - size { return none }
      Period { start: start + step * n, end: start + step * n + size }
    }
  }
}

// Returns how many periods end by `moment`, or none if they're listed.
pub fn Schedule.endless_count_by(self, moment: Moment) -> Int? {
  :endless(Endless { start, size, step }) = @periods else return none
  if moment - start < size { 0 } else { (moment - start - size) / step + 1 }
}
