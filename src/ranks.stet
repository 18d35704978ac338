// Puts a tally's entries in rank order. They're already in order of count, so only ties are left to
// sort, each by its entries' first positions.

part proofs/ranks

import parallel

import ./shards { Ranked, Shards, ids_are_right, same_size, undivided_is_right }
import ./tally { Entry, Id, is_highest_first }
import ./zones { rest_of_zone, zone_size }

// Up to this many entries are sorted without allocating.
pub const few = 32

// Shorter lists are sorted faster than another thread can be woken.
const many = 4096

inline fn is_wrong_way_round(earlier: Entry, later: Entry) -> Bool {
  earlier.count == later.count and earlier.first > later.first
}

// Returns an array that starts with the entries' positions, in rank order.
internal fn order_of_few(entries: [Entry]) -> [u8; few] {
  require entries.size <= few
  proved require is_highest_first(entries)
  claim is_order_of(result[..entries.size], entries)

  var order = [u8(0); few]
  for at, entry in entries {
    invariant every i in 0..at {
      order[i] < at and every j in 0..i { goes_before(entries, order[j], order[i]) }
    }

    var to = at
    while to > 0 and is_wrong_way_round(entries[order[to - 1]], entry) {
      invariant every i in to + 1..=at { goes_before(entries, at, order[i]) }

      order[to] = order[to - 1]
      to -= 1
    }

    order[to] = u8(at)
  }

  order
}

// Returns the first `size` ids in rank order. `ids` is the list that the shards tally, and they
// have to count at least that many.
internal fn first_ranked(shards: Shards, ids: [Id], size: Size) -> List<Id> {
  proved require ids == shards.ids and size <= number_at_least(shards, 1)
  claim result.size == size and are_ranked(shards, result, 0)

  // The ids that tie with counts[n] belong at bounds[n]..bounds[n + 1].
  var counts = List<Size>(), bounds: List<Int> = [0], earliest = List<Ranked>()
  proof none_is_as_common(shards, Int.max_value())
  while bounds[counts.size] < size {
    invariant are_bounds(shards, counts, bounds) and earliest.size == 0

    count = shards.highest_below(counts.last() else Int.max_value())
    proof no_count_between(shards, count + 1, counts.last() else Int.max_value())
    proof fewer_are_more_common(shards, count)
    (start, end) = (bounds[counts.size], shards.count_at_least(count))
    if end > size and search(shards, ids, count, size - start, end - start) is some(found) {
      earliest = found
      break
    }

    counts.push(count)
    bounds.push(end)
  }

  var ranked = sorted_ties(shards, counts, bounds)
  ranked.append(earliest)
  ranked[..size].map(each => each.id)
}

// Returns all the ids that have these counts, in rank order.
inline fn sorted_ties(shards: Shards, counts: [Size], bounds: [Int]) -> List<Ranked> {
  proved require are_bounds(shards, counts, bounds)
  claim result.size == bounds[counts.size] and are_ranked(shards, ids_of(result), 0)

  var ranked = List.filled(bounds[counts.size], Ranked { id: 0, first: 0 })
  if ranked.size < many {
    for n, count in counts {
      sort_tie(shards, count, edit ranked[bounds[n]..bounds[n + 1]])
    }
  } else {
    parallel.parts(edit ranked, bounds, (n, edit tie) => {
      invariant ranked.size == bounds[counts.size] and 0 <= bounds[n] <= ranked.size
      invariant every at in 0..bounds[n] { has_rank(shards, ranked[at].id, at) }

      sort_tie(shards, counts[n], edit tie)
    })
  }

  ranked
}

// Sets `tie` to all the ids that have this count, in rank order.
fn sort_tie(shards: Shards, count: Size, edit tie: [Ranked]) {
  spec start = number_at_least(shards, count + 1)
  proved require count > 0 and tie.size == number_at_least(shards, count) - start
  claim every n, each in tie { has_rank(shards, each.id, start + n) }

  shards.copy_tie(count, edit tie)
  tie.sort_by_int(each => each.first)
  proof tie_is_ranked(shards, tie, count, shards.end)
}

// Looks for the first `wanted` ids that have this count, among `tries` items from the window's
// start.
//
// If most keys occur once, nearly all of them tie, and sorting those for each window would be as
// slow as counting it afresh. But then the winners are usually near the window's start. With a try
// for each id in the tie, this gives up before it has cost more than the sort.
fn search(shards: Shards, ids: [Id], count: Size, wanted: Int, tries: Int) -> List<Ranked>? {
  proved require ids == shards.ids and count > 0
  claim if result is some(found) {
    are_ranked(shards, ids_of(found), number_at_least(shards, count + 1))
  }

  // With less than a zone's worth of tries for each id, jumps would cost more than they'd find.
  var found = List<Ranked>()
  has_enough = if tries / zone_size < wanted {
    search_items(shards, ids, count, wanted, shards.start, tries, edit found)
  } else {
    search_zones(shards, ids, count, wanted, tries, edit found)
  }

  if has_enough { found } else { none }
}

// Does the search a zone at a time, and jumps over those that only repeat earlier ids. Returns
// whether `found` got the `wanted` ids.
//
// For ids that occur once, it reads no more than a zone for each id in the whole answer and one
// more, however busy the others are. If it has fewer tries than that, the tie is small enough to
// sort.
inline fn search_zones(
  shards: Shards,
  ids: [Id],
  count: Size,
  wanted: Int,
  tries: Int,
  edit found: List<Ranked>,
) -> Bool {
  proved require ids == shards.ids and count > 0 and found.size == 0
  claim if result {
    are_ranked(shards, ids_of(found), number_at_least(shards, count + 1))
  }

  var start = shards.start, tries_left = tries
  while tries_left > 0 {
    // No jump has passed an id's first item, so none of the tie has been missed.
    invariant is_tie_before(shards, found, count, start)

    length = min(tries_left, rest_of_zone(start))
    if search_items(shards, ids, count, wanted, start, length, edit found) { return true }
    tries_left -= length
    start = shards.skip_repeats(start + length)
  }

  false
}

// Reads `length` items from `start` on, and adds each id with this count whose first item it meets.
// Returns true as soon as `found` has `wanted` ids.
inline fn search_items(
  shards: Shards,
  ids: [Id],
  count: Size,
  wanted: Int,
  start: Int,
  length: Int,
  edit found: List<Ranked>,
) -> Bool {
  proved require ids == shards.ids and count > 0 and is_tie_before(shards, found, count, start)
  claim if result {
    are_ranked(shards, ids_of(found), number_at_least(shards, count + 1))
  } else {
    is_tie_before(shards, found, count, start + max(length, 0))
  }

  for at in start..start + length {
    // No id of the tie that comes earlier has been missed.
    invariant is_tie_before(shards, found, count, at)

    entry = shards.entry_of(ids[at]) else panic("an id in the window is counted")
    if entry.count == count and entry.first == at {
      found.push(Ranked { id: entry.id, first: at })
      proof tie_is_ranked(shards, found, count, at + 1)
      if found.size == wanted { return true }
    }
  }

  false
}

// The claims above are written in terms of these definitions, which are never compiled.

// Rank order, as the tally has it.
pub spec fn outranks(shards: Shards, a: Id, b: Id) -> Bool {
  shards.count_of(a) > shards.count_of(b)
    or shards.count_of(a) == shards.count_of(b) and shards.first_of(a) < shards.first_of(b)
}

// How many of the counted ids outrank this one.
pub spec fn rank_of(shards: Shards, id: Id) -> Int {
  opaque

  shards.ids_at_least(1).count(other => outranks(shards, other, id))
}

pub spec fn has_rank(shards: Shards, id: Id, rank: Int) -> Bool {
  shards.count_of(id) > 0 and rank_of(shards, id) == rank
}

pub spec fn are_ranked(shards: Shards, ids: [Id], first_rank: Int) -> Bool {
  every n, id in ids { has_rank(shards, id, first_rank + n) }
}

pub spec fn number_at_least(shards: Shards, times: Int) -> Int { shards.ids_at_least(times).size }

// Whether `order` has the entries' positions, in rank order.
pub spec fn is_order_of(order: [u8], entries: [Entry]) -> Bool {
  order.size == entries.size and every i, at in order {
    at < entries.size and every j in 0..i { goes_before(entries, order[j], at) }
  }
}

// Whether the first `size` entries of an undivided tally don't end partway through a tie.
pub spec fn ends_tie(shards: Shards, size: Int) -> Bool {
  entries = shards.first_tally().entries_from(1)
  size == 0
    or size == entries.size
    or 0 < size < entries.size and entries[size - 1].count > entries[size].count
}
