// Puts a tally's entries in rank order. They're already in order of count, so only ties are left to
// sort, each by its entries' first positions.

import parallel

import ./tally { Entry, Id }

// Up to this many entries are sorted without allocating.
pub const few = 32

// Shorter lists are sorted faster than another thread can be woken.
const many = 4096

inline fn is_wrong_way_round(earlier: Entry, later: Entry) -> Bool {
  earlier.count == later.count and earlier.first > later.first
}

// Returns an array that starts with the entries' positions, in rank order.
pub fn order_of_few(entries: [Entry]) -> [u8; few] {
  require entries.size <= few

  var order = [u8(0); few]
  for at, entry in entries {
    var to = at
    while to > 0 and is_wrong_way_round(entries[order[to - 1]], entry) {
      order[to] = order[to - 1]
      to -= 1
    }

    order[to] = u8(at)
  }

  order
}

pub data Tied { first: Int, id: Id }

// Returns the entries in rank order. The nth still has the count of `entries[n]`.
pub fn in_rank_order(entries: [Entry]) -> List<Tied> {
  var tied = entries.map(entry => Tied { first: entry.first, id: entry.id })
  var bounds: List<Int> = [0]
  for at in 1..=entries.size {
    if at == entries.size or entries[at].count != entries[at - 1].count { bounds.push(at) }
  }

  if entries.size < many {
    for n in 1..bounds.size {
      tied[bounds[n - 1]..bounds[n]].sort_by_int(each => each.first)
    }
  } else {
    parallel.parts(edit tied, bounds, (_, edit tie) => tie.sort_by_int(each => each.first))
  }

  tied
}
