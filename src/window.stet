// One window that slides along a list, and what a caller can ask about it.

part proofs/window

import ./spans { Span, move_forward }
import ./tally { Id, Tally }
import ./upcoming { Upcoming }

// A key, and how many of a window's items have it.
pub data Counted<K> { key: K, count: Size }

// The keys in one window. Their *rank order* puts the most common first, and among keys that tie,
// the one that first occurs earliest in the window.
//
// It's unique because it holds tables for the whole list, which a caller who kept each window would
// copy every time.
pub unique type Window<K: Key + Copy> {
  // The window holds items[start..end].
  pub readonly start: Size,
  pub readonly end: Size,

  // A key's id is its position here. So each item's key is hashed once, however the window moves.
  known_keys: Set<K>,

  // The id of each item's key, for the whole list.
  ids: List<Id>,
  tally: Tally,
  upcoming: Upcoming,

  // What the last move changed.
  newcomer_ids: List<Id> = [],
  departure_ids: List<Id> = [],

  // Where the window was before that move.
  previous: ProofOnly<Span> = proof_only(Span { start: 0, end: 0 }),
}
  claim @start <= @end <= @ids.size and @previous.start <= @previous.end <= @ids.size
  claim every id in @ids { id < @known_keys.size }
  claim @tally.counts.size == @known_keys.size and @upcoming.first.size == @known_keys.size
  claim every id, count in @tally.counts { count == @ids[@start..@end].count_of(id) }
  claim @upcoming.is_at(@ids, @start)
  claim is_difference(@newcomer_ids, @ids[@start..@end], @ids[@previous.start..@previous.end])
  claim is_difference(@departure_ids, @ids[@previous.start..@previous.end], @ids[@start..@end])

// Moves a window to each span in turn, and returns what `report` makes of it there. `report` is
// also given the span's position. Neither end of a span may be before that of the previous one.
pub fn slide<T, K: Key + Copy, R: Owned, E>(
  items: [T],
  key: fn(T) -> K,
  spans: [Span],
  report: fn(Size, Window<K>) -> R fails E,
) -> List<R> fails E {
  proved require move_forward(spans, items.size)
  claim if succeeds { result.size == spans.size }

  var window = empty_window(items, key), reports = List<R>()
  for position, span in spans {
    invariant Span { start: window.start, end: window.end } == span_before(spans, position)

    window.move_to(span)
    reports.push(report(position, window))
  }

  reports
}

fn empty_window<T, K: Key + Copy>(items: [T], key: fn(T) -> K) -> Window<K> {
  claim result.start == 0 and result.end == 0 and result.is_over(items.map(key))

  var known_keys = Set<K>(), ids = List<Id>()
  for item in items { ids.push(id_of(edit known_keys, key(item))) }

  tally = Tally.new(known_keys.size)
  upcoming = Upcoming.new(ids, known_keys.size)
  Window { start: 0, end: 0, known_keys, ids, tally, upcoming }
}

// Gives the key the next id if it has none.
fn id_of<K: Key + Copy>(edit known_keys: Set<K>, take key: K) -> Id {
  claim result < known_keys.size and known_keys.keys()[result] == old key
  claim (old known_keys).keys().is_prefix_of(known_keys.keys())

  if known_keys.position(key) is some(id) { return id }
  known_keys.put(key)
  known_keys.size - 1
}

// Items enter before any leave. So a key that's in both windows never drops to 0 on the way, and
// can't be taken for a departure or a newcomer. Items in a gap between the two are never counted.
fn Window.move_to(edit self, span: Span) {
  proved require @start <= span.start <= span.end and @end <= span.end <= @ids.size
  claim @start == span.start and @end == span.end
  claim @ids == old @ids and identical(@known_keys, old @known_keys)
  claim @previous.start == old @start and @previous.end == old @end
  claim (old self).distinct_count() + @newcomers().size - @departures().size == @distinct_count()

  spec before = @ids[@start..@end]
  spec after = @ids[span.start..span.end]
  entering = @ids[max(@end, span.start)..span.end]
  leaving = @ids[@start..min(@end, span.start)]
  prove every id in 0..@known_keys.size {
    before.count_of(id) + entering.count_of(id) - leaving.count_of(id) == after.count_of(id)
  }

  enter(edit @tally, entering, edit @newcomer_ids)
  prove every id in after { before.has(id) or @newcomer_ids.has(id) }

  leave(edit @tally, leaving, edit @departure_ids)
  @upcoming.pass(@ids, @start, span.start)
  @previous = proof_only(Span { start: @start, end: @end })
  @start = span.start
  @end = span.end
}

// Counts the ids, and sets `newcomers` to those that had no count before.
fn enter(edit tally: Tally, ids: [Id], edit newcomers: List<Id>) {
  proved require every id in ids { id < tally.counts.size }
  claim has_entered(old tally, ids, tally, newcomers)

  newcomers.clear()
  for at, id in ids {
    invariant has_entered(old tally, ids[..at], tally, newcomers)

    if tally.counts[id] == 0 { newcomers.push(id) }
    tally.add(id)
  }
}

// Stops counting the ids, and sets `departures` to those that have no count left.
fn leave(edit tally: Tally, ids: [Id], edit departures: List<Id>) {
  proved require every id in ids {
    id < tally.counts.size and ids.count_of(id) <= tally.counts[id]
  }

  claim has_entered(tally, ids, old tally, departures)

  departures.clear()
  for at, id in ids {
    invariant has_entered(tally, ids[..at], old tally, departures)

    tally.remove(id)
    if tally.counts[id] == 0 { departures.push(id) }
  }
}

// Returns how many of the window's items have this key.
pub fn Window.count_of(self, key: read K) -> Size {
  claim result == @held().count_of(key)

  proof counts_carry_over(self)
  id = @known_keys.position(key) else return 0
  @tally.counts[id]
}

// Returns how many different keys the window has.
pub fn Window.distinct_count(self) -> Size {
  claim result == @keys().size

  @count_seen_at_least(1)
}

// Returns how many of the window's keys occur in it at least `times` times.
pub fn Window.count_seen_at_least(self, times: Int) -> Size {
  claim result == @seen_at_least(times).size

  @tally.at_least(times).size
}

// Returns how often the most common key occurs, or 0 if the window is empty.
pub fn Window.highest_count(self) -> Size {
  claim every key in @held() { @held().count_of(key) <= result }
  claim if @start == @end {
    result == 0
  } else {
    any key in @held() { @held().count_of(key) == result }
  }

  proof counts_carry_over(self)
  @tally.highest_count()
}

// Returns each of the window's keys once, in rank order.
pub fn Window.keys(self) -> List<K> {
  claim is_difference(result, @held(), [])
  claim is_in_rank_order(result, @held())

  @seen_at_least(1)
}

// Returns the window's keys that occur in it at least `times` times, in rank order.
pub fn Window.seen_at_least(self, times: Int) -> List<K> {
  claim result.all_distinct(key => key)
    and every key in result { @held().has(key) and @held().count_of(key) >= times }
  claim every key in @held() {
    if @held().count_of(key) >= times { result.has(key) }
  }

  claim is_in_rank_order(result, @held())
  claim result.size == @tally.at_least(times).size

  proof counts_carry_over(self)
  proof ranks_carry_over(self)
  ids = @in_rank_order(@tally.at_least(times))
  prove ids.all_distinct(id => id)
  prove every id in ids { id < @known_keys.size and @tally.counts[id] >= max(times, 1) }
  prove every id, count in @tally.counts {
    if count >= max(times, 1) { ids.has(id) }
  }

  @keys_of(ids)
}

// Returns all the keys that tie for the highest count, in rank order.
pub fn Window.leaders(self) -> List<K> {
  claim every key in result {
    @held().has(key) and @held().count_of(key) == @highest_count()
  }

  claim every key in @held() {
    if @held().count_of(key) == @highest_count() { result.has(key) }
  }

  claim is_in_rank_order(result, @held())

  @seen_at_least(@highest_count())
}

// Returns the first `limit` keys in rank order, or all of them if there are fewer. Unlike
// `leaders`, it may cut a tie.
pub fn Window.most_common(self, limit: Size) -> List<Counted<K>> {
  claim result.size == min(limit, @distinct_count())
  claim every top in result { top.count > 0 and top.count == @held().count_of(top.key) }
  claim is_in_rank_order(result.map(top => top.key), @held())
  claim every key in @held() {
    result.any(top => top.key == key) or every top in result { ranks_before(top.key, key, @held()) }
  }

  proof counts_carry_over(self)
  proof ranks_carry_over(self)
  ids = @in_rank_order(@contenders(limit))
  winners = ids.first_items(limit)

  // A key that's left out lost either to the contenders or among them.
  prove every other in 0..@known_keys.size {
    winners.has(other) or every id in winners { @outranks(id, other) }
  }

  winners.map(id => Counted { key: @known_keys.key_at(id), count: @tally.counts[id] })
}

// Returns some ids that include the first `limit` in rank order.
fn Window.contenders(self, limit: Size) -> List<Id> {
  claim result.all_distinct(id => id)
    and min(limit, @distinct_count()) <= result.size <= @distinct_count()
  claim every id in result { id < @known_keys.size and @tally.counts[id] > 0 }
  claim every other in 0..@known_keys.size {
    result.has(other) or every id in result { @outranks(id, other) }
  }

  last = @tally.at_least(1).first_items(limit).last() else return []
  cutoff = @tally.counts[last]
  with_ties = @tally.at_least(cutoff)

  // If most keys occur once, nearly all of them tie, and sorting those for each window would be as
  // slow as counting it afresh. But then the winners are usually among the window's first items.
  // This search gives up before it has cost more than the sort.
  var ids = copy @tally.at_least(cutoff + 1)
  for at in @start..min(@end, @start + with_ties.size) {
    invariant ids.all_distinct(id => id) and every id in ids { id < @known_keys.size }
    invariant every id, count in @tally.counts {
      ids.has(id) == (count > cutoff or count == cutoff and @upcoming.first[id] < at)
    }

    id = @ids[at]
    if @tally.counts[id] == cutoff and @upcoming.first[id] == at { ids.push(id) }
    proof pigeonhole(ids, each => each, @tally.at_least(1))
    if ids.size == limit { return ids }
  }

  with_ties
}

// Returns the keys that are in this window and weren't in the previous one, in the order that they
// arrived. In the first window, that's all of them.
pub fn Window.newcomers(self) -> List<K> {
  claim is_difference(result, @held(), @held_before())

  @keys_of(@newcomer_ids)
}

// Returns the keys that were in the previous window and aren't in this one, in the order that their
// last items left.
pub fn Window.departures(self) -> List<K> {
  claim is_difference(result, @held_before(), @held())

  @keys_of(@departure_ids)
}

fn Window.keys_of(self, ids: [Id]) -> List<K> {
  proved require every id in ids { id < @known_keys.size }
  claim are_ids_of(ids, result, @known_keys.keys())

  ids.map(id => @known_keys.key_at(id))
}

fn Window.in_rank_order(self, ids: [Id]) -> List<Id> {
  proved require ids.all_distinct(id => id)
  proved require every id in ids { id < @known_keys.size and @tally.counts[id] > 0 }
  claim is_permutation(result, ids)
  claim every i in 0..result.size {
    every j in 0..i { @outranks(result[j], result[i]) }
  }

  ids.sorted_by(id => (-@tally.counts[id], @upcoming.first[id]))
}

// The claims above are written in terms of these definitions, which are never compiled.

// The key of each item in the window.
pub spec fn Window.held(self) -> [K] { @keys_in(@ids[@start..@end]) }

// The same for the previous window, which is empty if this is the first.
pub spec fn Window.held_before(self) -> [K] { @keys_in(@ids[@previous.start..@previous.end]) }

spec fn Window.keys_in(self, ids: [Id]) -> [K] {
  require every id in ids { id < @known_keys.size }

  ids.map(id => @known_keys.keys()[id])
}

// Whether the window slides along items that have these keys.
pub spec fn Window.is_over(self, keys: [K]) -> Bool { are_ids_of(@ids, keys, @known_keys.keys()) }

// Whether `found` lists, once each, just the values that `these` has and `those` doesn't.
pub spec fn is_difference<V: Exact + Equal>(found: [V], these: [V], those: [V]) -> Bool {
  found.all_distinct(value => value)
    and (every value in found { these.has(value) and not those.has(value) })
    and (every value in these { those.has(value) or found.has(value) })
}

// Whether `a` is more common than `b`, or as common and first occurs earlier.
pub spec fn ranks_before<K: Exact + Equal>(a: K, b: K, held: [K]) -> Bool {
  held.count_of(a) > held.count_of(b)
    or held.count_of(a) == held.count_of(b)
      and any at, key in held { key == a and not held[..=at].has(b) }
}

pub spec fn is_in_rank_order<K: Exact + Equal>(keys: [K], held: [K]) -> Bool {
  every i in 0..keys.size {
    every j in 0..i { ranks_before(keys[j], keys[i], held) }
  }
}

spec fn are_ids_of<K: Exact + Equal>(ids: [Id], keys: [K], known_keys: [K]) -> Bool {
  ids.size == keys.size
    and every at, id in ids { id < known_keys.size and known_keys[id] == keys[at] }
}
