// A plain count of each window, for lists that are too long for model.tests. It shares no code with
// the package.

import random
import variety { Counted, Period }
import /src/window { Window }

// Returns `size` names, of which a few come very often and most only a few times.
pub fn skewed_names(seed: Int, size: Size, name_count: Size) -> List<Text> {
  var rng = random.new(seed)
  List.filled_by(
    size,
    _ => "name {F64(name_count + 1).pow(rng.float()).to_int_clamped(1, name_count)}",
  )
}

pub data Visit { name: Text, at: Moment }

// Returns the names of the visits in the period, by looking at all of them.
pub fn names_in(period: Period, visits: [Visit]) -> List<Text> {
  visits.filter(visit => period.start <= visit.at < period.end).map(visit => visit.name)
}

// Counts each of a slide's windows afresh, and remembers the last one for the next.
pub type Recount<K: Key + Copy + Owned> { previous: List<K> }

pub fn Recount.new() -> Recount<K> { Recount { previous: [] } }

// Returns a call on which the slide's next window is wrong, if there is one.
pub fn Recount.disagreement<K, threading>(
  edit self,
  window: Window<K, threading>,
  held: [K],
) -> Str? {
  from constants

  found = disagreement(window, held, @previous)
  @previous = held
  found
}

// Returns a call on which the window and a fresh count disagree, if there is one. `held` is the
// keys that the window should have, and `previous` is the same for the window before.
pub fn disagreement<K: Key + Copy, threading>(
  window: Window<K, threading>,
  held: [K],
  previous: [K],
) -> Str? {
  from constants

  // A Map keeps its keys in the order they came, and the sort is stable.
  var counts = Map<K, Int>()
  for key in held { counts.increment(key) }
  ranked = counts.map((key, count) => Counted { key, count }).sorted_by(top => -top.count)
  highest = ranked.first()?.count else 0

  if window.distinct_count() != counts.size { return "distinct_count" }
  if window.highest_count() != highest { return "highest_count" }
  if window.keys() != keys_from(ranked, 1) { return "keys" }
  if window.leaders() != keys_from(ranked, highest) { return "leaders" }
  for times in [1, 2, 3, highest / 2, highest + 1] {
    expected = keys_from(ranked, times)
    if window.seen_at_least(times) != expected { return "seen_at_least" }
    if window.count_seen_at_least(times) != expected.size { return "count_seen_at_least" }
  }

  for limit in [1, 3, 10, 40, counts.size / 2, counts.size + 1] {
    if window.most_common(limit) != ranked.first_items(limit) { return "most_common" }
  }

  for key in previous + held {
    if window.count_of(key) != (counts.get(key) else 0) { return "count_of" }
  }

  before = Set.of(previous.reversed())
  newcomers = counts.keys().filter(key => not before.has(key))
  departures = before.keys().reversed().filter(key => not counts.has(key))
  if window.newcomers() != newcomers { return "newcomers" }
  if window.departures() != departures { return "departures" }
  none
}

fn keys_from<K: Copy>(ranked: [Counted<K>], times: Int) -> List<K> {
  ranked.filter(top => top.count >= times).map(top => top.key)
}
