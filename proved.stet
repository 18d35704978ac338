// This file is only here for its claims, and the package's users can't import it.
//
// A Window's claims are about the keys that it holds. These laws follow one visitor from the
// caller's list to the reports, to show that those are the right keys.

import ./variety { Counted, Period, Window }
import ./src/spans { periods_are_in_order, times_are_in_order }

pub data Visit { visitor: Int, at: Moment }

// What one window says about one visitor.
pub data Sighting { count: Size, is_newcomer: Bool, is_departure: Bool }

pub fn follow_by_items(visits: [Visit], visitor: Int, size: Int, step: Int) -> List<Sighting> {
  spec visitors = visits.map(visit => visit.visitor)
  tested claim fails == (size <= 0 or step <= 0)
  tested claim if succeeds { result.size * step + size > visits.size }
  tested claim if succeeds { are_item_counts(result, visitors, visitor, size, step) }
  tested claim if succeeds { changes_follow_counts(result) }

  var sightings = List<Sighting>()
  _ = variety.by_items(visits, visit => visit.visitor, size, step, window => {
    sightings.push(sighting_of(visitor, window))
  })

  sightings
}

pub fn follow_by_time(visits: [Visit], visitor: Int, periods: [Period]) -> List<Sighting> {
  spec times = visits.map(visit => visit.at)
  tested claim succeeds == (times_are_in_order(times) and periods_are_in_order(periods))
  tested claim if succeeds { result.size == periods.size }
  tested claim if succeeds { are_period_counts(result, visits, visitor, periods) }
  tested claim if succeeds { changes_follow_counts(result) }

  var sightings = List<Sighting>()
  _ = variety.by_time(visits, visit => visit.visitor, visit => visit.at, periods, (_, window) => {
    sightings.push(sighting_of(visitor, window))
  })

  sightings
}

// A generic method is only proved for the types that it's called with.
pub fn most_common(window: Window<Int>, limit: Size) -> List<Counted<Int>> {
  window.most_common(limit)
}

fn sighting_of(visitor: Int, window: Window<Int>) -> Sighting {
  tested claim result.count == window.held().count_of(visitor)
  tested claim is_change(window.held_before().count_of(visitor), result)

  Sighting {
    count: window.count_of(visitor),
    is_newcomer: window.newcomers().has(visitor),
    is_departure: window.departures().has(visitor),
  }
}

spec fn are_item_counts(
  sightings: [Sighting],
  visitors: [Int],
  visitor: Int,
  size: Int,
  step: Int,
) -> Bool {
  every n, sighting in sightings {
    0 <= n * step <= n * step + size <= visitors.size
      and sighting.count == visitors[n * step..n * step + size].count_of(visitor)
  }
}

spec fn are_period_counts(
  sightings: [Sighting],
  visits: [Visit],
  visitor: Int,
  periods: [Period],
) -> Bool {
  sightings.size <= periods.size
    and every n, sighting in sightings { sighting.count == visits_in(periods[n], visits, visitor) }
}

spec fn visits_in(period: Period, visits: [Visit], visitor: Int) -> Int {
  visits.count(visit => visit.visitor == visitor and period.start <= visit.at < period.end)
}

spec fn changes_follow_counts(sightings: [Sighting]) -> Bool {
  every n, sighting in sightings { is_change(count_before(sightings, n), sighting) }
}

spec fn count_before(sightings: [Sighting], n: Int) -> Int {
  if 0 < n <= sightings.size { sightings[n - 1].count } else { 0 }
}

spec fn is_change(earlier_count: Int, sighting: Sighting) -> Bool {
  sighting.is_newcomer == (earlier_count == 0 and sighting.count > 0)
    and sighting.is_departure == (earlier_count > 0 and sighting.count == 0)
}
