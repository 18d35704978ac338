// Puts a tally's entries in rank order. They're already in order of count, so only ties are left to
// sort, each by its entries' first positions.

import parallel

import ./shards { Shards }
import ./tally { Entry, Id }

// Up to this many entries are sorted without allocating.
pub const few = 32

// Shorter lists are sorted faster than another thread can be woken.
const many = 4096

inline fn is_wrong_way_round(earlier: Entry, later: Entry) -> Bool {
  earlier.count == later.count and earlier.first > later.first
}

// Returns an array that starts with the entries' positions, in rank order.
pub fn order_of_few(entries: [Entry]) -> [u8; few] {
  require entries.size <= few

  var order = [u8(0); few]
  for at, entry in entries {
    var to = at
    while to > 0 and is_wrong_way_round(entries[order[to - 1]], entry) {
      order[to] = order[to - 1]
      to -= 1
    }

    order[to] = u8(at)
  }

  order
}

// An id, and its first position in the window.
data Ranked { id: Id, first: Int }

// Returns the first `size` ids in rank order. `ids` is the list that the shards tally, and they
// have to count at least that many.
pub fn first_ranked(shards: Shards, ids: [Id], size: Size) -> List<Id> {
  // The ids that tie with counts[n] belong at bounds[n]..bounds[n + 1].
  var counts = List<Size>(), bounds: List<Int> = [0], earliest = List<Ranked>()
  while bounds[counts.size] < size {
    count = shards.highest_below(counts.last() else Int.max_value())
    (start, end) = (bounds[counts.size], shards.count_at_least(count))
    if end > size and search(shards, ids, count, size - start, end - start) is some(found) {
      earliest = found
      break
    }

    counts.push(count)
    bounds.push(end)
  }

  var ranked = List.filled(bounds[counts.size], Ranked { id: 0, first: 0 })
  if ranked.size < many {
    for n, count in counts {
      sort_tie(shards, count, edit ranked[bounds[n]..bounds[n + 1]])
    }
  } else {
    parallel.parts(edit ranked, bounds, (n, edit tie) => sort_tie(shards, counts[n], edit tie))
  }

  ranked.append(earliest)
  ranked[..size].map(each => each.id)
}

// Sets `tie` to all the ids that have this count, in rank order.
fn sort_tie(shards: Shards, count: Size, edit tie: [Ranked]) {
  var at = 0
  shards.each_with_count(count, (id, first) => {
    tie[at] = Ranked { id, first }
    at += 1
  })

  tie.sort_by_int(each => each.first)
}

// Looks for the first `wanted` ids that have this count, among the window's first `tries` items.
//
// If most keys occur once, nearly all of them tie, and sorting those for each window would be as
// slow as counting it afresh. But then the winners are usually near the window's start. With a try
// for each id in the tie, this gives up before it has cost more than the sort.
fn search(shards: Shards, ids: [Id], count: Size, wanted: Int, tries: Int) -> List<Ranked>? {
  var found = List<Ranked>()
  for at in shards.start..shards.start + tries {
    entry = shards.entry_of(ids[at]) else panic("an id in the window is counted")
    if entry.count == count and entry.first == at { found.push(Ranked { id: entry.id, first: at }) }
    if found.size == wanted { return found }
  }

  none
}
