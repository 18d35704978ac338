// Knows where each id next occurs, from a position that only moves forward. With that position at
// a window's start, it says which of two keys comes first in the window, without a search.

import ./tally { Id }

// In both lists, the size of the list of ids stands for "nowhere".
pub type Upcoming {
  // For each id, its first position that hasn't been passed.
  pub readonly first: List<Size>,

  // For each position, the next one that has the same id.
  next: List<Size>,
}

pub fn Upcoming.new(ids: [Id], id_count: Size) -> Upcoming {
  var first = List<Size>.filled(id_count, ids.size), next = List<Size>.filled(ids.size, ids.size)
  for at, id in reverse ids {
    next[at] = first[id]
    first[id] = at
  }

  Upcoming { first, next }
}

// Moves past ids[start..end]. Everything before `start` has to have been passed already.
pub fn Upcoming.pass(edit self, ids: [Id], start: Size, end: Size) {
  for at in start..end { @first[ids[at]] = @next[at] }
}
