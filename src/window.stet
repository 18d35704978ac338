// One window that slides along a list, and what a caller can ask about it.

part proofs/window

import ./coverage { coverage_grows, covered_before, covered_values, stretch_is_kept }
import ./numbering { Numbering, are_ids_of, is_id_of }
import ./ranks {
  ends_tie, few_are_ranked, has_rank, number_at_least, rank_of, ranks_follow_counts,
  ranks_follow_order, untied_is_ranked,
}
import ./shards {
  Bits, Changes, Shards, arrivals, bits_for, exits, ids_are_right, is_arrival, lookahead, same_size,
  undivided_is_right,
}
import ./spans { Period, Problem, Route, Span, leads_to }
import ./tally { Entry, Id, next_at }

// A feed may keep this many more of the items that have left, so that a small window isn't forever
// making new tables. It's the "plus 64" in README.md's bound on what a feed keeps.
const spare_items = 64

// A key, and how many of a window's items have it.
pub data Counted<K> { key: K, count: Size }

// The keys in one window. Their *rank order* puts the most common first, and among keys that tie,
// the one that first occurs earliest in the window.
//
// It's unique because it holds tables for the whole list, which a caller who kept each window would
// copy every time. numbering.stet explains `threading`.
pub unique type Window<K: Key + Copy, threading> {
  // The window holds items[start..end].
  pub readonly start: Size,
  pub readonly end: Size,

  // The items that some window holds. The shards' positions are in its list of ids.
  numbering: Numbering<K, threading>,
  shards: Shards,

  // What the last move changed.
  changes: Changes = Changes {},

  // Where the shards were before that move.
  previous: ProofOnly<Span> = proof_only(Span { start: 0, end: 0 }),
}
  claim @shards.ids == @numbering.ids and @end - @start == @shards.end - @shards.start
  claim @previous.start <= @shards.start <= @previous.end <= @shards.end
  claim @changes.newcomers == arrivals(@shards.ids, @previous.start, @previous.end, @shards.end)
  claim @changes.departures == exits(@shards.ids, @previous.start, @shards.start, @shards.end)

pub fn by_items<T, K: Key + Copy, R: Owned, E, threading>(
  items: [T],
  key: fn(T) -> K,
  size: Int,
  step: Int,
  report: fn(Window<K, threading>) -> R fails E,
) -> List<R> fails Problem | E {
  runs = spans.of_items(items.size, size, step)
  slide<T, K, R, E, threading>(items, key, :runs(runs), (_, window) => report(window))
}

pub fn by_time<T, K: Key + Copy, R: Owned, E, threading>(
  items: [T],
  key: fn(T) -> K,
  time: fn(T) -> Moment,
  periods: [Period],
  report: fn(Period, Window<K, threading>) -> R fails E,
) -> List<R> fails Problem | E {
  claim if succeeds { result.size == periods.size }

  found = spans.of_periods(items, time, periods)
  slide<T, K, R, E, threading>(
    items,
    key,
    :listed(found),
    (n, window) => report(periods[n], window),
  )
}

// Moves a window to each span in turn, and returns what `report` makes of it there. `report` is
// also given the span's number. Tests give `bits` to divide the tally of a short list.
fn slide<T, K: Key + Copy, R: Owned, E, threading>(
  items: [T],
  key: fn(T) -> K,
  route: Route,
  report: fn(Size, Window<K, threading>) -> R fails E,
  bits: Bits? = none,
) -> List<R> fails E {
  proved require route.moves_forward(items.size)
  claim if succeeds { result.size == route.count() }
  claim if succeeds { are_route_answers(result, route, items.map(key), report) }

  (covered, count) = (route.covered(), route.count())
  numbered: Numbering<K, threading> = numbering.of(items, key, covered)
  usual_bits = bits_for(numbered.keys.size, numbered.ids.size / max(count, 1))
  shards = Shards.new(
    numbered.keys.size,
    numbered.ids.size,
    bits else usual_bits,
    proof_only(numbered.ids),
  )
  var window = Window { start: 0, end: 0, numbering: numbered, shards }
  var reports = List<R>()
  reports.reserve_exact(count)
  for n in 0..count {
    invariant reports.size == n and window.numbering.ids.size == covered_before(covered, items.size)
    invariant window.is_placed(route.span(n - 1), covered, items.size)
    invariant are_ids_of(
      window.numbering.ids,
      covered_values(items.map(key), covered, items.size),
      window.numbering.keys.keys(),
    )
    invariant are_route_answers(reports, route, items.map(key), report)

    spec before = Span { start: window.start, end: window.end }
    span = route.at(n)
    proof move_is_covered(before, span, covered, items.size)
    window.move_to(span)
    prove is_view(view_of(window), items.map(key), span, before) by {
      stretch_is_kept(items.map(key), covered, span.start, span.end)
      stretch_is_kept(items.map(key), covered, before.start, before.end)
    }

    reports.push(answer_of(n, window, report))
  }

  reports
}

// Every answer is made here, since a claim can say that a call of this returns, which it can't say
// of a call of `report`. The *label* tells `report` which window it is: a slide gives the span's
// number, a feed of time gives the period, and a feed of items gives `()`.
pub inline fn answer_of<L, K: Key + Copy, R: Owned, E, threading>(
  label: L,
  window: Window<K, threading>,
  report: fn(L, Window<K, threading>) -> R fails E,
) -> R fails E {
  report(label, window)
}

// Returns a window over no items, whose list is then built by `append`.
internal fn Window.empty() -> Window<K, threading> {
  claim result.start == 0 and result.end == 0 and result.is_tidy() and result.waiting().size == 0

  Window {
    start: 0,
    end: 0,
    numbering: Numbering.empty(),
    shards: Shards.new(0, 0, 0, proof_only([])),
  }
}

// Adds an item to the list, for the next move to count.
internal inline fn Window.append(edit self, take key: K) {
  claim @start == old @start and @end == old @end and @held() == (old self).held()
  claim @waiting() == (old self).waiting() + [old key]
  claim if (old self).is_tidy() { @is_tidy() }

  spec before = @shards.ids
  position = @numbering.ids.size
  @shards.append(@numbering.append(key), position)
  proof arrivals_stay(before, @shards.ids, @previous.start, @previous.end, @shards.end)
  proof exits_stay(before, @shards.ids, @previous.start, @shards.start, @shards.end)
}

// Drops the items that have left, and their keys, once they outnumber those that are still here. So
// each of them pays for counting at most one item again. The last move's changes are lost.
internal inline fn Window.forget_past(edit self) {
  proved require @waiting().size == 0 and @has_no_spare_keys()
  claim @start == old @start and @end == old @end and @held() == (old self).held()
  claim @waiting().size == 0 and @is_tidy()

  if @shards.start > @end - @start + spare_items { self = @counted_afresh() }
}

fn Window.counted_afresh(self) -> Window<K, threading> {
  claim result.start == @start and result.end == @end and result.held() == @held()
  claim result.waiting().size == 0 and result.is_tidy()

  var fresh = Window<K, threading>.empty()
  for at, id in @numbering.ids[@shards.start..@shards.end] {
    invariant fresh.start == 0 and fresh.end == 0 and fresh.shards.end == 0
    invariant fresh.waiting() == @held()[..at] and fresh.is_tidy()

    fresh.append(@numbering.key_of(id))
  }

  fresh.move_to(Span { start: @start, end: @end })
  fresh
}

// Items in a gap between the two windows are never counted.
internal inline fn Window.move_to(edit self, span: Span) {
  proved require @start <= span.start <= span.end and @end <= span.end
  proved require @shards.end + span.end - max(@end, span.start) <= @numbering.ids.size
  claim @start == span.start and @end == span.end and identical(@numbering, old @numbering)
  claim @previous.start == old @shards.start and @previous.end == old @shards.end
  claim @shards.end == old @shards.end + span.end - max(old @end, span.start)
  claim (old self).distinct_count() + @newcomers().size - @departures().size == @distinct_count()

  @previous = proof_only(Span { start: @shards.start, end: @shards.end })
  ids = @numbering.ids[..]
  if span.start == @start + 1 and span.end == @end + 1 and @shards.can_shift() {
    if @shards.end + lookahead < ids.size {
      @numbering.prefetch_key(ids[@shards.end + lookahead])
      @numbering.prefetch_key(ids[@shards.start + lookahead])
    }

    @shards.shift(ids, edit @changes)
  } else {
    entering = span.end - max(@end, span.start)
    leaving = min(@end, span.start) - @start
    @shards.advance(ids, entering, leaving, edit @changes)
  }

  @start = span.start
  @end = span.end
  proof newcomers_are_right(self)
  proof departures_are_right(self)
  proof changes_balance(
    @held_before(),
    @held(),
    @keys_in(@changes.newcomers),
    @keys_in(@changes.departures),
  )
}

// Returns how many of the window's items have this key.
pub fn Window.count_of(self, key: read K) -> Size {
  claim result == @held().count_of(key)

  proof counts_carry_over(self)
  id = @numbering.keys.position(key) else return 0
  @shards.entry_of(Id(id))?.count else 0
}

// Returns how many different keys the window has.
pub fn Window.distinct_count(self) -> Size {
  claim result == fresh_count(@held(), 1)
  claim if @keys() returns keys { result == keys.size }

  @count_seen_at_least(1)
}

// Returns how many of the window's keys occur in it at least `times` times.
pub fn Window.count_seen_at_least(self, times: Int) -> Size {
  claim result == fresh_count(@held(), times)
  claim if @seen_at_least(times) returns keys { result == keys.size }

  proof shards_are_fresh(self, times)
  @shards.count_at_least(times)
}

// Returns how often the most common key occurs, or 0 if the window is empty.
pub fn Window.highest_count(self) -> Size {
  claim every key in @held() { @held().count_of(key) <= result }
  claim if @start == @end {
    result == 0
  } else {
    any key in @held() { @held().count_of(key) == result }
  }

  proof counts_carry_over(self)
  @shards.highest_count()
}

// Returns each of the window's keys once, in rank order.
pub fn Window.keys(self) -> List<K> {
  claim result.size == fresh_count(@held(), 1)
  claim is_difference(result, @held(), [])
  claim is_in_rank_order(result, @held())

  @seen_at_least(1)
}

// Returns the window's keys that occur in it at least `times` times, in rank order.
pub fn Window.seen_at_least(self, times: Int) -> List<K> {
  claim result.all_distinct(key => key)
    and every key in result { @held().has(key) and @held().count_of(key) >= times }
  claim every key in @held() {
    if @held().count_of(key) >= times { result.has(key) }
  }

  claim is_in_rank_order(result, @held())
  claim result.size == fresh_count(@held(), times)

  @keys_seen(times)
}

// The body of `seen_at_least`. This and the other inline methods keep only their commonest case in
// the caller's loop.
inline fn Window.keys_seen(self, times: Int) -> List<K> {
  claim result.size == fresh_count(@held(), times) and are_seen(result, @held(), times)

  size = @shards.count_at_least(times)
  proof shards_are_fresh(self, times)
  proof count_ends_tie(@shards, times)
  keys = @first_keys(size)
  proof first_keys_are_seen(self, keys, times)
  keys
}

// Returns the first `size` keys in rank order, which can't end partway through a tie.
inline fn Window.first_keys(self, size: Size) -> List<K> {
  proved require is_whole_ties(@shards, size)
  claim result.size == size and every rank, key in result { @has_rank(key, rank) }

  if size == 1 and @shards.undivided() is some(tally) {
    proof untied_is_ranked(@shards, 0)
    return [@numbering.key_of(tally.at_least(1)[0].id)]
  }

  @sorted_keys(size)
}

fn Window.sorted_keys(self, size: Size) -> List<K> {
  proved require is_whole_ties(@shards, size)
  claim result.size == size and every rank, key in result { @has_rank(key, rank) }

  if size <= ranks.few and @shards.undivided() is some(tally) {
    proof undivided_is_right(@shards, 1)
    entries = tally.at_least(1)[..size]
    order = ranks.order_of_few(entries)
    proof few_are_ranked(@shards, 0, size, order[..size])
    return order[..size].map(at => @numbering.key_of(entries[at].id))
  }

  @numbering.keys_of(ranks.first_ranked(@shards, @numbering.ids, size))
}

// Returns all the keys that tie for the highest count, in rank order.
pub inline fn Window.leaders(self) -> List<K> {
  claim every key in result {
    @held().has(key) and @held().count_of(key) == @highest_count()
  }

  claim every key in @held() {
    if @held().count_of(key) == @highest_count() { result.has(key) }
  }

  claim is_in_rank_order(result, @held())

  @keys_seen(@highest_count())
}

// Returns the first `limit` keys in rank order, or all of them if there are fewer. Unlike
// `leaders`, it may cut a tie. A limit of 0 or less gives no keys.
pub inline fn Window.most_common(self, limit: Int) -> List<Counted<K>> {
  claim result.size == min(max(limit, 0), @distinct_count())
  claim every top in result { top.count > 0 and top.count == @held().count_of(top.key) }
  claim is_in_rank_order(result.map(top => top.key), @held())
  claim every key in @held() {
    result.any(top => top.key == key) or every top in result { ranks_before(top.key, key, @held()) }
  }

  size = min(max(limit, 0), @distinct_count())
  proof shards_are_fresh(self, 1)
  var top = List<Counted<K>>()
  top.reserve_exact(size)

  // Up to its first tie, a tally's order is the rank order.
  if @shards.undivided() is some(tally) {
    entries = tally.at_least(1)
    proof undivided_is_right(@shards, 1)
    for at in 0..min(size, entries.size - 1) {
      invariant top.size == at and ends_tie(@shards, at) and @are_top(top)

      if entries[at].count == entries[at + 1].count { break }
      proof untied_is_ranked(@shards, at)
      top.push(@counted(entries[at]))
    }
  }

  if top.size < size { top = @with_ties_added(top, size) }
  proof top_is_right(self, top)
  top
}

// Extends `top`, which doesn't end partway through a tie, to the first `size` keys in rank order.
fn Window.with_ties_added(self, take top: List<Counted<K>>, size: Size) -> List<Counted<K>> {
  proved require @are_top(top) and is_whole_ties(@shards, top.size)
  proved require top.size < size <= number_at_least(@shards, 1)
  claim result.size == size and @are_top(result)

  done = top.size
  if @shards.undivided() is some(tally) {
    lowest = tally.at_least(1)[size - 1].count
    proof undivided_is_right(@shards, lowest)
    entries = tally.at_least(lowest)[done..]
    if entries.size <= ranks.few {
      order = ranks.order_of_few(entries)
      proof few_are_ranked(@shards, done, done + entries.size, order[..entries.size])
      for n, at in order[..size - done] {
        invariant top.size == done + n and @are_top(top)

        top.push(@counted(entries[at]))
      }

      return top
    }
  }

  for n, id in ranks.first_ranked(@shards, @numbering.ids, size)[done..] {
    invariant top.size == done + n and @are_top(top)

    top.push(@counted(@shards.entry_of(id) else panic("a ranked id is counted")))
  }

  top
}

inline fn Window.counted(self, entry: Entry) -> Counted<K> {
  proved require @shards.has(entry)
  claim @is_counted(result, rank_of(@shards, entry.id))

  Counted { key: @numbering.key_of(entry.id), count: entry.count }
}

// Returns the keys that are in this window and weren't in the previous one, in the order that they
// arrived. In the first window, that's all of them.
pub inline fn Window.newcomers(self) -> List<K> {
  claim is_difference(result, @held(), @held_before())
  claim is_in_arrival_order(result, @held())

  proof newcomers_are_right(self)
  @changed_keys(@changes.newcomers)
}

// Returns the keys that were in the previous window and aren't in this one, in the order that their
// last items left.
pub inline fn Window.departures(self) -> List<K> {
  claim is_difference(result, @held_before(), @held())
  claim is_in_exit_order(result, @held_before())

  proof departures_are_right(self)
  @changed_keys(@changes.departures)
}

inline fn Window.changed_keys(self, ids: [Id]) -> List<K> {
  claim are_ids_of(ids, result, @numbering.keys.keys())

  match ids {
    [] => []
    [id] => [@numbering.key_of(id)]
    else => @numbering.keys_of(ids)
  }
}

// The claims above are written in terms of these definitions, which are never compiled.

// The key of each item in the window.
pub spec fn Window.held(self) -> [K] { @keys_in(@held_ids()) }

spec fn Window.held_ids(self) -> [Id] { @numbering.ids[@shards.start..@shards.end] }

// The same for the previous window, which is empty if this is the first.
pub spec fn Window.held_before(self) -> [K] { @keys_in(@ids_before()) }

spec fn Window.ids_before(self) -> [Id] { @numbering.ids[@previous.start..@previous.end] }

// The keys of the items in the list that no move has reached yet.
pub spec fn Window.waiting(self) -> [K] { @keys_in(@numbering.ids[@shards.end..]) }

// Whether the list has few items that have left, and no more keys than items. README.md promises
// the 64, so it's written out here, and a larger `spare_items` won't be proved.
pub spec fn Window.is_tidy(self) -> Bool {
  @has_no_spare_keys() and @shards.start <= @end - @start + 64
}

pub spec fn Window.has_no_spare_keys(self) -> Bool { @numbering.keys.size <= @numbering.ids.size }

// Whether `answer` is what `report` made of the label and a window over this span of the keys,
// which came after one over `before`. A slide and both feeds claim this of each of their answers.
pub spec fn is_answer<L, K: Key + Copy, threading, R: Owned, E>(
  answer: R,
  label: L,
  keys: [K],
  span: Span,
  before: Span,
  report: fn(L, Window<K, threading>) -> R fails E,
) -> Bool {
  any window: Window<K, threading> {
    is_view(view_of(window), keys, span, before)
      and answer_of(label, window, report) returns _
      and identical(answer_of(label, window, report), answer)
  }
}

// Whether these are the answers for the route's first spans, in order.
spec fn are_route_answers<K: Key + Copy, threading, R: Owned, E>(
  answers: [R],
  route: Route,
  keys: [K],
  report: fn(Size, Window<K, threading>) -> R fails E,
) -> Bool {
  every n, answer in answers {
    is_answer(answer, n, keys, route.span(n), route.span(n - 1), report)
  }
}

// All that a window's answers depend on.
pub spec data View<K: Exact> { start: Int, end: Int, held: List<K>, held_before: List<K> }

pub spec fn view_of<K: Key + Copy, threading>(window: Window<K, threading>) -> View<K> {
  View {
    start: window.start,
    end: window.end,
    held: window.held(),
    held_before: window.held_before(),
  }
}

// Whether the window is over this span of the keys, and the previous one was over `before`.
pub spec fn is_view<K: Exact + Equal>(view: View<K>, keys: [K], span: Span, before: Span) -> Bool {
  view.start == span.start
    and view.end == span.end
    and span.start <= span.end <= keys.size
    and view.held == keys[span.start..span.end]
    and before.start <= before.end <= keys.size
    and view.held_before == keys[before.start..before.end]
}

spec fn Window.keys_in(self, ids: [Id]) -> [K] {
  require every id in ids { id < @numbering.keys.size }

  ids.map(id => @numbering.keys.keys()[id])
}

// How many different keys occur at least that often. Each is counted at its first item.
pub spec fn fresh_count<K: Exact + Equal>(held: [K], times: Int) -> Int {
  opaque

  range_list(0, held.size).count(at => is_first_of_many(held, at, times))
}

spec fn is_first_of_many<K: Exact + Equal>(held: [K], at: Int, times: Int) -> Bool {
  0 <= at < held.size and not held[..at].has(held[at]) and held.count_of(held[at]) >= times
}

// Whether `found` lists, once each, just the values that `these` has and `those` doesn't.
pub spec fn is_difference<V: Exact + Equal>(found: [V], these: [V], those: [V]) -> Bool {
  found.all_distinct(value => value)
    and (every value in found { these.has(value) and not those.has(value) })
    and (every value in these { those.has(value) or found.has(value) })
}

// Whether `keys` lists those that occur at least that often, each once and in rank order.
pub spec fn are_seen<K: Exact + Equal>(keys: [K], held: [K], times: Int) -> Bool {
  keys.all_distinct(key => key)
    and is_in_rank_order(keys, held)
    and (every key in keys { held.has(key) and held.count_of(key) >= times })
    and every key in held { held.count_of(key) < times or keys.has(key) }
}

// Whether `a` is more common than `b`, or as common and first occurs earlier.
pub spec fn ranks_before<K: Exact + Equal>(a: K, b: K, held: [K]) -> Bool {
  held.count_of(a) > held.count_of(b)
    or held.count_of(a) == held.count_of(b) and arrives_before(a, b, held)
}

// Whether `a` occurs before any `b` does.
pub spec fn arrives_before<K: Exact + Equal>(a: K, b: K, held: [K]) -> Bool {
  any at, key in held { key == a and not held[..=at].has(b) }
}

// Whether `b` occurs after every `a` has.
pub spec fn leaves_before<K: Exact + Equal>(a: K, b: K, held: [K]) -> Bool {
  any at, key in held { key == b and not held[at..].has(a) }
}

pub spec fn is_in_arrival_order<K: Exact + Equal>(keys: [K], held: [K]) -> Bool {
  every i in 0..keys.size {
    every j in 0..i { arrives_before(keys[j], keys[i], held) }
  }
}

pub spec fn is_in_exit_order<K: Exact + Equal>(keys: [K], held: [K]) -> Bool {
  every i in 0..keys.size {
    every j in 0..i { leaves_before(keys[j], keys[i], held) }
  }
}

pub spec fn is_in_rank_order<K: Exact + Equal>(keys: [K], held: [K]) -> Bool {
  every i in 0..keys.size {
    every j in 0..i { ranks_before(keys[j], keys[i], held) }
  }
}
