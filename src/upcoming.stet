// Knows where each id next occurs, from a position that only moves forward. With that position at
// a window's start, it says which of two keys comes first in the window, without a search.

import ./tally { Id }

// In both lists, the size of the list of ids stands for "nowhere".
pub type Upcoming {
  // For each id, its first position that hasn't been passed.
  pub readonly first: List<Size>,

  // For each position, the next one that has the same id.
  next: List<Size>,
}

pub fn Upcoming.new(ids: [Id], id_count: Size) -> Upcoming {
  proved require every id in ids { id < id_count }
  claim result.first.size == id_count and result.is_at(ids, 0)

  var first = List<Size>.filled(id_count, ids.size), next = List<Size>.filled(ids.size, ids.size)
  for at, id in reverse ids {
    next[at] = first[id]
    first[id] = at
  }

  Upcoming { first, next }
}

// Moves past ids[start..end]. Everything before `start` has to have been passed already.
pub fn Upcoming.pass(edit self, ids: [Id], start: Size, end: Size) {
  proved require start <= end <= ids.size and @is_at(ids, start)
  claim @first.size == old @first.size and @is_at(ids, end)

  for at in start..end { @first[ids[at]] = @next[at] }
}

// Whether this was made from `ids`, and has passed just the positions before `start`.
pub spec fn Upcoming.is_at(self, ids: [Id], start: Int) -> Bool {
  @next.size == ids.size
    and (every id in ids { id < @first.size })
    and (every id, found in @first { is_first_from(ids, start, id, found) })
    and (every at, found in @next { is_first_from(ids, at + 1, ids[at], found) })
}

pub spec fn is_first_from(ids: [Id], start: Int, id: Int, found: Int) -> Bool {
  0 <= start <= found <= ids.size
    and (found == ids.size or ids[found] == id)
    and every at in start..found { ids[at] != id }
}
