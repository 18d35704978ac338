// Lemmas that turn what's known of ids into facts about the keys that they stand for.

part of window

// Whether a window can move from `before` to `span` by counting only covered items.
spec fn can_move_to(span: Span, before: Span, covered: [Span], size: Int) -> Bool {
  before.start <= span.start <= span.end <= size
    and before.end <= span.end
    and leads_to(covered, before.end, span.start, span.end)
}

spec fn is_all_covered(span: Span, covered: [Span], size: Int) -> Bool {
  span.start <= span.end <= size and leads_to(covered, span.start, span.start, span.end)
}

spec fn Window.is_placed(self, span: Span, covered: [Span], size: Int) -> Bool {
  @start == span.start
    and @end == span.end
    and is_all_covered(span, covered, size)
    and @shards.start == covered_before(covered, span.start)
    and @shards.end == covered_before(covered, span.end)
}

proof fn move_is_covered(before: Span, span: Span, covered: [Span], size: Int) {
  spec end = covered_before(covered, span.end)

  require can_move_to(span, before, covered, size)

  claim end == covered_before(covered, before.end) + span.end - max(before.end, span.start)
  claim end == covered_before(covered, span.start) + span.end - span.start
  claim end <= covered_before(covered, size)

  coverage_grows(covered, before.end, max(before.end, span.start))
  coverage_grows(covered, max(before.end, span.start), span.end)
}

// Two lists of ids, and the keys that they stand for, have the same shape.
proof fn ids_stand_for_keys<K: Exact + Equal>(ids: [Id], keys: [K], known: [K]) {
  require are_ids_of(ids, keys, known) and known.all_distinct(key => key)
  claim every id: Id {
    if id < known.size { keys.count_of(known[id]) == ids.count_of(id) }
  }

  claim every id: Id {
    if id < known.size { keys.has(known[id]) == ids.has(id) }
  }

  claim every a in ids {
    every b in ids {
      if arrives_before(a, b, ids) { arrives_before(known[a], known[b], keys) }
    }
  }

  claim every a in ids {
    every b in ids {
      if leaves_before(a, b, ids) { leaves_before(known[a], known[b], keys) }
    }
  }
}

proof fn counts_carry_over<K: Key + Copy, threading>(window: Window<K, threading>) {
  spec known = window.numbering.keys.keys()
  claim are_ids_of(window.held_ids(), window.held(), known) and known.all_distinct(key => key)
  claim every id: Id {
    window.shards.count_of(id)
      == if id < known.size { window.held().count_of(known[id]) } else { 0 }
  }
}

// A difference of ids, and its order, hold for the keys that they stand for too.
proof fn changes_carry_over<K: Exact + Equal>(found: [Id], these: [Id], those: [Id], known: [K]) {
  spec found_keys = found.map(id => known[id])
  spec these_keys = these.map(id => known[id])

  require known.all_distinct(key => key) and is_difference(found, these, those)
  require (every id in these { id < known.size }) and every id in those { id < known.size }

  claim is_difference(found_keys, these_keys, those.map(id => known[id]))
  claim if is_in_arrival_order(found, these) { is_in_arrival_order(found_keys, these_keys) }
  claim if is_in_exit_order(found, these) { is_in_exit_order(found_keys, these_keys) }

  ids_stand_for_keys(these, these_keys, known)
}

proof fn arrivals_are_first(ids: [Id], start: Int, from: Int, to: Int) {
  spec found = arrivals(ids, start, from, to)

  require 0 <= start <= from <= to <= ids.size
  decreases to - from

  claim every id: Id { found.has(id) == (from <= next_at(ids, id, start) < to) }
  claim every i in 0..found.size {
    every j in 0..i {
      next_at(ids, found[j], start) < next_at(ids, found[i], start)
    }
  }

  if from < to {
    arrivals_are_first(ids, start, from, to - 1)
    prove is_arrival(ids, start, to - 1) == (next_at(ids, ids[to - 1], start) == to - 1)
  }
}

// A window moves from ids[start..end] to ids[new_start..new_end].
proof fn arrivals_are_newcomers(ids: [Id], start: Int, end: Int, new_start: Int, new_end: Int) {
  spec found = arrivals(ids, start, end, new_end)
  spec held = ids[new_start..new_end]

  require 0 <= start <= new_start <= end <= new_end <= ids.size

  claim is_difference(found, held, ids[start..end]) and is_in_arrival_order(found, held)

  arrivals_are_first(ids, start, end, new_end)
}

proof fn exits_are_departures(ids: [Id], start: Int, end: Int, new_start: Int, new_end: Int) {
  spec found = exits(ids, start, new_start, new_end)
  spec held = ids[start..end]

  require 0 <= start <= new_start <= end <= new_end <= ids.size

  claim is_difference(found, held, ids[new_start..new_end]) and is_in_exit_order(found, held)
}

proof fn newcomers_are_right<K: Key + Copy, threading>(window: Window<K, threading>) {
  spec keys = window.keys_in(window.changes.newcomers)
  claim every id in window.changes.newcomers { id < window.numbering.keys.size }
  claim is_difference(keys, window.held(), window.held_before())
    and is_in_arrival_order(keys, window.held())

  arrivals_are_newcomers(
    window.shards.ids, window.previous.start, window.previous.end, window.shards.start,
    window.shards.end,
  )
  changes_carry_over(
    window.changes.newcomers,
    window.held_ids(),
    window.ids_before(),
    window.numbering.keys.keys(),
  )
}

proof fn departures_are_right<K: Key + Copy, threading>(window: Window<K, threading>) {
  spec keys = window.keys_in(window.changes.departures)
  claim every id in window.changes.departures { id < window.numbering.keys.size }
  claim is_difference(keys, window.held_before(), window.held())
    and is_in_exit_order(keys, window.held_before())

  exits_are_departures(
    window.shards.ids, window.previous.start, window.previous.end, window.shards.start,
    window.shards.end,
  )
  changes_carry_over(
    window.changes.departures,
    window.ids_before(),
    window.held_ids(),
    window.numbering.keys.keys(),
  )
}

// The keys before `end` that are the first of at least `times`.
spec fn firsts<K: Exact + Equal>(keys: [K], times: Int, end: Int) -> [K] {
  require 0 <= end <= keys.size
  claim result.size == range_list(0, end).count(at => is_first_of_many(keys, at, times))
  claim result.all_distinct(key => key)
  claim every key in result { keys[..end].has(key) and keys.count_of(key) >= times }
  claim every key in keys[..end] { keys.count_of(key) < times or result.has(key) }

  if end == 0 { return [] }
  firsts(keys, times, end - 1)
    + if is_first_of_many(keys, end - 1, times) { [keys[end - 1]] } else { [] }
}

// The keys of both windows are the old ones and the newcomers, and also the new ones and the
// departures.
pub proof fn changes_balance<K: Exact + Equal>(
  before: [K],
  held: [K],
  newcomers: [K],
  departures: [K],
) {
  require is_difference(newcomers, held, before) and is_difference(departures, before, held)
  claim fresh_count(before, 1) + newcomers.size - departures.size == fresh_count(held, 1)

  old_keys = firsts(before, 1, before.size)
  new_keys = firsts(held, 1, held.size)
  prove is_difference(old_keys, before, []) and is_difference(new_keys, held, [])
  pigeonhole(old_keys + newcomers, key => key, new_keys + departures)
  pigeonhole(new_keys + departures, key => key, old_keys + newcomers)
}

proof fn shards_are_fresh<K: Key + Copy, threading>(window: Window<K, threading>, times: Int) {
  claim window.shards.ids_at_least(times).size == fresh_count(window.held(), times)

  ids = window.held_ids()
  keys = window.held()
  counts_carry_over(window)
  ids_are_right(window.shards, times)
  same_size(window.shards.ids_at_least(times), firsts(ids, times, ids.size))
  prove every at in 0..ids.size {
    is_first_of_many(ids, at, times) == is_first_of_many(keys, at, times)
  } by {
    ids_stand_for_keys(ids[..at], keys[..at], window.numbering.keys.keys())
  }
}

spec fn Window.has_rank(self, key: K, rank: Int) -> Bool {
  any id: Id {
    has_rank(@shards, id, rank) and is_id_of(id, key, @numbering.keys.keys())
  }
}

spec fn Window.is_counted(self, counted: Counted<K>, rank: Int) -> Bool {
  any id: Id {
    has_rank(@shards, id, rank)
      and is_id_of(id, counted.key, @numbering.keys.keys())
      and counted.count == @shards.count_of(id)
  }
}

spec fn Window.are_top(self, top: [Counted<K>]) -> Bool {
  every rank, counted in top { @is_counted(counted, rank) }
}

// Whether there are this many keys, and the first so many don't end partway through a tie. That
// only matters in an undivided tally.
spec fn is_whole_ties(shards: Shards, size: Int) -> Bool {
  size <= number_at_least(shards, 1) and (not shards.is_undivided() or ends_tie(shards, size))
}

proof fn count_ends_tie(shards: Shards, times: Int) {
  claim is_whole_ties(shards, number_at_least(shards, times))

  ids_are_right(shards, times)
  ids_are_right(shards, 1)
  pigeonhole(shards.ids_at_least(times), id => id, shards.ids_at_least(1))
}

proof fn rank_carries_over<K: Key + Copy, threading>(window: Window<K, threading>, a: Id, b: Id) {
  spec known = window.numbering.keys.keys()

  require window.shards.count_of(a) > 0 and window.shards.count_of(b) > 0
  require rank_of(window.shards, a) < rank_of(window.shards, b)

  claim a < known.size and b < known.size and ranks_before(known[a], known[b], window.held())

  counts_carry_over(window)
  ranks_follow_order(window.shards, a, b)
  if window.shards.count_of(a) == window.shards.count_of(b) {
    at = window.shards.first_of(a) - window.shards.start
    prove 0 <= at < window.held().size and window.held()[at] == known[a]
    prove not window.held()[..=at].has(known[b])
  }
}

// The id that has this rank, if one does.
spec fn id_at(shards: Shards, rank: Int) -> Id {
  opaque

  shards.ids_at_least(1).first_where(id => rank_of(shards, id) == rank) else 0
}

proof fn id_is_at_its_rank(shards: Shards) {
  claim every id: Id {
    if shards.count_of(id) > 0 {
      rank_of(shards, id) >= 0 and id_at(shards, rank_of(shards, id)) == id
    }
  } by {
    ids_are_right(shards, 1)
    ranks_follow_order(shards, id, id_at(shards, rank_of(shards, id)))
  }
}

// The keys with the first `size` ranks.
spec fn Window.ranked_keys(self, size: Int) -> [K] {
  require @has_ranks(size)

  @keys_in(range_list(0, size).map(rank => id_at(@shards, rank)))
}

spec fn Window.has_ranks(self, size: Int) -> Bool {
  size >= 0 and every rank in 0..size {
    has_rank(@shards, id_at(@shards, rank), rank) and id_at(@shards, rank) < @numbering.keys.size
  }
}

proof fn ranked_keys_are_right<K: Key + Copy, threading>(window: Window<K, threading>, size: Int) {
  spec keys = window.ranked_keys(size)
  spec held = window.held()

  require window.has_ranks(size)

  claim keys.all_distinct(key => key) and every key in keys { held.has(key) }
  claim is_in_rank_order(keys, held)
  claim every at, id in window.held_ids() {
    keys.has(held[at]) == (rank_of(window.shards, id) < size)
  }

  claim every other in held {
    keys.has(other) or every key in keys { ranks_before(key, other, held) }
  }

  counts_carry_over(window)
  id_is_at_its_rank(window.shards)
  known = window.numbering.keys.keys()
  prove every rank in 0..size { keys[rank] == known[id_at(window.shards, rank)] }
  prove every i in 0..size {
    every j in 0..i { ranks_before(keys[j], keys[i], held) }
  } by {
    rank_carries_over(window, id_at(window.shards, j), id_at(window.shards, i))
  }

  prove every at, id in window.held_ids() {
    every rank in 0..size {
      if rank_of(window.shards, id) >= size { ranks_before(keys[rank], held[at], held) }
    }
  } by {
    rank_carries_over(window, id_at(window.shards, rank), id)
  }
}

proof fn first_keys_are_seen<K: Key + Copy, threading>(
  window: Window<K, threading>,
  keys: [K],
  times: Int,
) {
  require keys.size == number_at_least(window.shards, times)
    and every rank, key in keys { window.has_rank(key, rank) }
  claim are_seen(keys, window.held(), times)

  id_is_at_its_rank(window.shards)

  prove window.has_ranks(keys.size) and keys == window.ranked_keys(keys.size)
  ranked_keys_are_right(window, keys.size)
  counts_carry_over(window)
  prove every at, id in window.held_ids() {
    keys.has(window.held()[at]) == (window.held().count_of(window.held()[at]) >= times)
  } by {
    ranks_follow_counts(window.shards, id, times)
  }
}

proof fn top_is_right<K: Key + Copy, threading>(window: Window<K, threading>, top: [Counted<K>]) {
  spec held = window.held()

  require window.are_top(top)

  claim every each in top { each.count > 0 and each.count == held.count_of(each.key) }
  claim is_in_rank_order(top.map(each => each.key), held)
  claim every key in held {
    top.any(each => each.key == key) or every each in top { ranks_before(each.key, key, held) }
  }

  id_is_at_its_rank(window.shards)

  prove window.has_ranks(top.size) and top.map(each => each.key) == window.ranked_keys(top.size)
  ranked_keys_are_right(window, top.size)
  counts_carry_over(window)
}

// A move's changes don't depend on the ids that come after it.
proof fn arrivals_stay(ids: [Id], longer: [Id], start: Int, from: Int, to: Int) {
  require ids.is_prefix_of(longer) and to <= ids.size
  decreases to - from
  claim arrivals(longer, start, from, to) == arrivals(ids, start, from, to)

  if from < to { arrivals_stay(ids, longer, start, from, to - 1) }
}

proof fn exits_stay(ids: [Id], longer: [Id], from: Int, to: Int, end: Int) {
  require ids.is_prefix_of(longer) and end <= ids.size
  decreases to - from
  claim exits(longer, from, to, end) == exits(ids, from, to, end)

  if from < to { exits_stay(ids, longer, from, to - 1, end) }
}
