// One window that slides along a list, and what a caller can ask about it.

import ./spans { Span }
import ./tally { Id, Tally }
import ./upcoming { Upcoming }

// A key, and how many of a window's items have it.
pub data Counted<K> { key: K, count: Size }

// The keys in one window. Their *rank order* puts the most common first, and among keys that tie,
// the one that first occurs earliest in the window.
//
// It's unique because it holds tables for the whole list, which a caller who kept each window would
// copy every time.
pub unique type Window<K: Key + Copy> {
  // The window holds items[start..end].
  pub readonly start: Size,
  pub readonly end: Size,

  // A key's id is its position here. So each item's key is hashed once, however the window moves.
  known_keys: Set<K>,

  // The id of each item's key, for the whole list.
  ids: List<Id>,
  tally: Tally,
  upcoming: Upcoming,

  // What the last move changed.
  newcomer_ids: List<Id> = [],
  departure_ids: List<Id> = [],
}

// Moves a window to each span in turn, and returns what `report` makes of it there. `report` is
// also given the span's position. Neither end of a span may be before that of the previous one.
pub fn slide<T, K: Key + Copy, R: Owned, E>(
  items: [T],
  key: fn(T) -> K,
  spans: [Span],
  report: fn(Size, Window<K>) -> R fails E,
) -> List<R> fails E {
  var window = empty_window(items, key), reports = List<R>()
  for position, span in spans {
    window.move_to(span)
    reports.push(report(position, window))
  }

  reports
}

fn empty_window<T, K: Key + Copy>(items: [T], key: fn(T) -> K) -> Window<K> {
  var known_keys = Set<K>(), ids = List<Id>()
  for item in items { ids.push(id_of(edit known_keys, key(item))) }
  tally = Tally.new(known_keys.size)
  upcoming = Upcoming.new(ids, known_keys.size)
  Window { start: 0, end: 0, known_keys, ids, tally, upcoming }
}

// Gives the key the next id if it has none.
fn id_of<K: Key + Copy>(edit known_keys: Set<K>, take key: K) -> Id {
  if known_keys.position(key) is some(id) { return id }
  known_keys.put(key)
  known_keys.size - 1
}

// Items enter before any leave. So a key that's in both windows never drops to 0 on the way, and
// can't be taken for a departure or a newcomer. Items in a gap between the two are never counted.
fn Window.move_to(edit self, span: Span) {
  enter(edit @tally, @ids[max(@end, span.start)..span.end], edit @newcomer_ids)
  leave(edit @tally, @ids[@start..min(@end, span.start)], edit @departure_ids)
  @upcoming.pass(@ids, @start, span.start)
  @start = span.start
  @end = span.end
}

// Counts the ids, and sets `newcomers` to those that had no count before.
fn enter(edit tally: Tally, ids: [Id], edit newcomers: List<Id>) {
  newcomers.clear()
  for id in ids {
    if tally.counts[id] == 0 { newcomers.push(id) }
    tally.add(id)
  }
}

// Stops counting the ids, and sets `departures` to those that have no count left.
fn leave(edit tally: Tally, ids: [Id], edit departures: List<Id>) {
  departures.clear()
  for id in ids {
    tally.remove(id)
    if tally.counts[id] == 0 { departures.push(id) }
  }
}

// Returns how many of the window's items have this key.
pub fn Window.count_of(self, key: read K) -> Size {
  id = @known_keys.position(key) else return 0
  @tally.counts[id]
}

// Returns how many different keys the window has.
pub fn Window.distinct_count(self) -> Size { @count_seen_at_least(1) }

// Returns how many of the window's keys occur in it at least `times` times.
pub fn Window.count_seen_at_least(self, times: Int) -> Size { @tally.at_least(times).size }

// Returns how often the most common key occurs, or 0 if the window is empty.
pub fn Window.highest_count(self) -> Size { @tally.highest_count() }

// Returns each of the window's keys once, in rank order.
pub fn Window.keys(self) -> List<K> { @seen_at_least(1) }

// Returns the window's keys that occur in it at least `times` times, in rank order.
pub fn Window.seen_at_least(self, times: Int) -> List<K> {
  @keys_of(@in_rank_order(@tally.at_least(times)))
}

// Returns all the keys that tie for the highest count, in rank order.
pub fn Window.leaders(self) -> List<K> { @seen_at_least(@highest_count()) }

// Returns the first `limit` keys in rank order, or all of them if there are fewer. Unlike
// `leaders`, it may cut a tie.
pub fn Window.most_common(self, limit: Size) -> List<Counted<K>> {
  ids = @in_rank_order(@contenders(limit))
  ids.first_items(limit)
    .map(id => Counted { key: @known_keys.key_at(id), count: @tally.counts[id] })
}

// Returns some ids that include the first `limit` in rank order.
fn Window.contenders(self, limit: Size) -> List<Id> {
  last = @tally.at_least(1).first_items(limit).last() else return []
  cutoff = @tally.counts[last]
  with_ties = @tally.at_least(cutoff)

  // If most keys occur once, nearly all of them tie, and sorting those for each window would be as
  // slow as counting it afresh. But then the winners are usually among the window's first items.
  // This search gives up before it has cost more than the sort.
  var ids = copy @tally.at_least(cutoff + 1)
  for at in @start..min(@end, @start + with_ties.size) {
    id = @ids[at]
    if @tally.counts[id] == cutoff and @upcoming.first[id] == at { ids.push(id) }
    if ids.size == limit { return ids }
  }

  with_ties
}

// Returns the keys that are in this window and weren't in the previous one, in the order that they
// arrived. In the first window, that's all of them.
pub fn Window.newcomers(self) -> List<K> { @keys_of(@newcomer_ids) }

// Returns the keys that were in the previous window and aren't in this one, in the order that their
// last items left.
pub fn Window.departures(self) -> List<K> { @keys_of(@departure_ids) }

fn Window.keys_of(self, ids: [Id]) -> List<K> { ids.map(id => @known_keys.key_at(id)) }

fn Window.in_rank_order(self, ids: [Id]) -> List<Id> {
  ids.sorted_by(id => (-@tally.counts[id], @upcoming.first[id]))
}
