// One window that slides along a list, and what a caller can ask about it.

import parallel

import ./numbering { Numbering }
import ./ranks
import ./spans { Span }
import ./tally { Entry, Id, Tally }

// Shorter lists of keys are copied faster than another thread can be woken.
const many_keys = 2048

// A key, and how many of a window's items have it.
pub data Counted<K> { key: K, count: Size }

// The keys in one window. Their *rank order* puts the most common first, and among keys that tie,
// the one that first occurs earliest in the window.
//
// It's unique because it holds tables for the whole list, which a caller who kept each window would
// copy every time.
pub unique type Window<K: Key + Copy> {
  // The window holds items[start..end].
  pub readonly start: Size,
  pub readonly end: Size,

  // The items that some window holds. The tally's positions are in its list of ids.
  numbering: Numbering<K>,
  tally: Tally,

  // What the last move changed.
  newcomer_ids: List<Id> = [],
  departure_ids: List<Id> = [],

  // Where the tally was before that move.
  previous: Span = Span { start: 0, end: 0 },
}
  tested claim @tally.is_over(@numbering.ids, @numbering.keys.size)
    and @end - @start == @tally.end - @tally.start
  tested claim @previous.start <= @previous.end <= @numbering.ids.size
  tested claim is_difference(
    @newcomer_ids,
    @held_ids(),
    @numbering.ids[@previous.start..@previous.end],
  )
  tested claim is_difference(
    @departure_ids,
    @numbering.ids[@previous.start..@previous.end],
    @held_ids(),
  )

// Moves a window to each of `count` spans in turn, and returns what `report` makes of it there.
// `report` is also given the span's number. Neither end of a span may be before that of the
// previous one, and `covered` has to be the runs of items that are in any of them.
pub fn slide<T, K: Key + Copy, R: Owned, E>(
  items: [T],
  key: fn(T) -> K,
  covered: [Span],
  count: Size,
  span_at: fn(Size) -> Span,
  report: fn(Size, Window<K>) -> R fails E,
) -> List<R> fails E {
  tested claim if succeeds { result.size == count }

  numbered = numbering.of(items, key, covered)
  tally = Tally.new(numbered.keys.size)
  var window = Window { start: 0, end: 0, numbering: numbered, tally }
  List.filled_by(count, n => {
    window.move_to(span_at(n))
    report(n, window)
  })
}

// Items enter before any leave. So a key that's in both windows never drops to 0 on the way, and
// can't be taken for a departure or a newcomer. Items in a gap between the two are never counted.
inline fn Window.move_to(edit self, span: Span) {
  proved require @start <= span.start <= span.end and @end <= span.end
  proved require span.end - max(@end, span.start) <= @numbering.ids.size - @tally.end
  tested claim @start == span.start and @end == span.end
  tested claim (old self).distinct_count() + @newcomers().size - @departures().size
    == @distinct_count()

  entering = @numbering.ids[@tally.end..@tally.end + span.end - max(@end, span.start)]
  leaving = @numbering.ids[@tally.start..@tally.start + min(@end, span.start) - @start]
  @previous = Span { start: @tally.start, end: @tally.end }
  @tally.enter(entering, edit @newcomer_ids)
  @tally.leave(leaving, edit @departure_ids)
  @start = span.start
  @end = span.end
}

// Returns how many of the window's items have this key.
pub fn Window.count_of(self, key: read K) -> Size {
  tested claim result == @held().count_of(key)

  id = @numbering.keys.position(key) else return 0
  @tally.entry_of(Id(id))?.count else 0
}

// Returns how many different keys the window has.
pub fn Window.distinct_count(self) -> Size {
  tested claim result == @keys().size

  @count_seen_at_least(1)
}

// Returns how many of the window's keys occur in it at least `times` times.
pub fn Window.count_seen_at_least(self, times: Int) -> Size {
  tested claim result == @seen_at_least(times).size

  @tally.at_least(times).size
}

// Returns how often the most common key occurs, or 0 if the window is empty.
pub fn Window.highest_count(self) -> Size {
  tested claim every key in @held() { @held().count_of(key) <= result }
  tested claim if @start == @end {
    result == 0
  } else {
    any key in @held() { @held().count_of(key) == result }
  }

  @tally.highest_count()
}

// Returns each of the window's keys once, in rank order.
pub fn Window.keys(self) -> List<K> {
  tested claim is_difference(result, @held(), [])
  tested claim is_in_rank_order(result, @held())

  @seen_at_least(1)
}

// Returns the window's keys that occur in it at least `times` times, in rank order.
pub fn Window.seen_at_least(self, times: Int) -> List<K> {
  tested claim result.all_distinct(key => key)
    and every key in result { @held().has(key) and @held().count_of(key) >= times }
  tested claim every key in @held() {
    if @held().count_of(key) >= times { result.has(key) }
  }

  tested claim is_in_rank_order(result, @held())
  tested claim result.size == @tally.at_least(times).size

  entries = @tally.at_least(times)
  if entries.size <= ranks.few {
    if ranks.are_ranked(entries) { return entries.map(entry => @key_of(entry.id)) }
    order = ranks.order_of_few(entries)
    return order[..entries.size].map(at => @key_of(entries[at].id))
  }

  ranked = ranks.in_rank_order(entries)
  @keys_of(ranked.size, n => ranked[n].id)
}

// Returns all the keys that tie for the highest count, in rank order.
pub fn Window.leaders(self) -> List<K> {
  tested claim every key in result {
    @held().has(key) and @held().count_of(key) == @highest_count()
  }

  tested claim every key in @held() {
    if @held().count_of(key) == @highest_count() { result.has(key) }
  }

  tested claim is_in_rank_order(result, @held())

  @seen_at_least(@highest_count())
}

// Returns the first `limit` keys in rank order, or all of them if there are fewer. Unlike
// `leaders`, it may cut a tie.
pub fn Window.most_common(self, limit: Size) -> List<Counted<K>> {
  tested claim result.size == min(limit, @distinct_count())
  tested claim every top in result { top.count > 0 and top.count == @held().count_of(top.key) }
  tested claim is_in_rank_order(result.map(top => top.key), @held())
  tested claim every key in @held() {
    result.any(top => top.key == key) or every top in result { ranks_before(top.key, key, @held()) }
  }

  top = @tally.at_least(1).first_items(limit)
  with_ties = @tally.at_least(top.last()?.count else return [])
  if with_ties.size == top.size and ranks.are_ranked(top) {
    return top.map(entry => @counted(entry))
  }

  if with_ties.size <= ranks.few {
    order = ranks.order_of_few(with_ties)
    return order[..top.size].map(at => @counted(with_ties[at]))
  }

  ranked = ranks.in_rank_order(@contenders(limit))
  List.filled_by(top.size, n => Counted { key: @key_of(ranked[n].id), count: top[n].count })
}

inline fn Window.counted(self, entry: Entry) -> Counted<K> {
  Counted { key: @key_of(entry.id), count: entry.count }
}

// Returns some entries that include the first `limit` in rank order.
fn Window.contenders(self, limit: Size) -> List<Entry> {
  cutoff = @tally.at_least(1).first_items(limit).last()?.count else return []
  with_ties = @tally.at_least(cutoff)

  // If most keys occur once, nearly all of them tie, and sorting those for each window would be as
  // slow as counting it afresh. But then the winners are usually among the window's first items.
  // This search gives up before it has cost more than the sort.
  var entries = copy @tally.at_least(cutoff + 1)
  for at in @tally.start..min(@tally.end, @tally.start + with_ties.size) {
    entry = @tally.entry_of(@numbering.ids[at]) else panic("an id in the window is counted")
    if entry.count == cutoff and entry.first == at { entries.push(entry) }
    if entries.size == limit { return entries }
  }

  with_ties
}

// Returns the keys that are in this window and weren't in the previous one, in the order that they
// arrived. In the first window, that's all of them.
pub fn Window.newcomers(self) -> List<K> {
  tested claim is_difference(result, @held(), @held_before())

  @keys_of(@newcomer_ids.size, n => @newcomer_ids[n])
}

// Returns the keys that were in the previous window and aren't in this one, in the order that their
// last items left.
pub fn Window.departures(self) -> List<K> {
  tested claim is_difference(result, @held_before(), @held())

  @keys_of(@departure_ids.size, n => @departure_ids[n])
}

inline fn Window.key_of(self, id: Id) -> read K { @numbering.keys.key_at(id) }

inline fn Window.keys_of(self, count: Int, id_at: pure fn(Int) -> Id) -> List<K> {
  if count < many_keys { return List.filled_by(count, n => @key_of(id_at(n))) }
  parallel.filled_by(count, n => @key_of(id_at(n)))
}

// The claims above are written in terms of these definitions, which are never compiled.

// The key of each item in the window.
pub spec fn Window.held(self) -> [K] { @keys_in(@held_ids()) }

spec fn Window.held_ids(self) -> [Id] { @numbering.ids[@tally.start..@tally.end] }

// The same for the previous window, which is empty if this is the first.
pub spec fn Window.held_before(self) -> [K] {
  @keys_in(@numbering.ids[@previous.start..@previous.end])
}

spec fn Window.keys_in(self, ids: [Id]) -> [K] {
  require every id in ids { id < @numbering.keys.size }

  ids.map(id => @numbering.keys.keys()[id])
}

// Whether `found` lists, once each, just the values that `these` has and `those` doesn't.
pub spec fn is_difference<V: Exact + Equal>(found: [V], these: [V], those: [V]) -> Bool {
  found.all_distinct(value => value)
    and (every value in found { these.has(value) and not those.has(value) })
    and (every value in these { those.has(value) or found.has(value) })
}

// Whether `a` is more common than `b`, or as common and first occurs earlier.
pub spec fn ranks_before<K: Exact + Equal>(a: K, b: K, held: [K]) -> Bool {
  held.count_of(a) > held.count_of(b)
    or held.count_of(a) == held.count_of(b)
      and any at, key in held { key == a and not held[..=at].has(b) }
}

pub spec fn is_in_rank_order<K: Exact + Equal>(keys: [K], held: [K]) -> Bool {
  every i in 0..keys.size {
    every j in 0..i { ranks_before(keys[j], keys[i], held) }
  }
}
