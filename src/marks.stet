// A set of numbers that only grows, and that can jump to its next one over a long gap. The numbers
// are those of zones, which zones.stet explains.
//
// A tally's inner loops mark numbers, and a loop or a call inside those would slow them by up to a
// quarter. So this is a tree with a fixed number of levels, in one list that's grown beforehand.

// Level 0 has a bit for each number. Each level above has a bit for each word of the one below.
type Level = Int where 0 <= it < 3

pub type Marks {
  // words[n][level] is that level's nth word.
  words: List<[u64; 3]>,
}
  claim every number: Int {
    not @is_set(0, number) or @is_set(1, number >> 6) and @is_set(2, number >> 12)
  }

// Returns an empty set, with room for the numbers up to `highest`.
pub fn Marks.new(highest: Size) -> Marks {
  claim every number: Int { not result.has(number) }

  Marks { words: List.filled((highest >> 6) + 1, [0; 3]) }
}

// Makes room for the numbers up to `highest`.
pub inline fn Marks.make_room_for(edit self, highest: Size) {
  claim every number: Int { @has(number) == (old self).has(number) }

  @words.grow_to((highest >> 6) + 1, [0; 3])
}

// Marks a number that there's room for.
pub inline fn Marks.add(edit self, number: Int) {
  claim every other: Int { @has(other) == ((old self).has(other) or other == number) }

  if (@words[number >> 6][0] >> (number & 63)) & 1 == 1 { return }
  set(edit @words, 0, number)
  set(edit @words, 1, number >> 6)
  set(edit @words, 2, number >> 12)
}

inline fn set(edit words: [[u64; 3]], level: Level, at: Int) {
  claim every other: Int {
    every other_level: Level {
      has_bit(words, other_level, other)
        == (has_bit(old words, other_level, other) or other_level == level and other == at)
    }
  }

  words[at >> 6][level] |= u64(1) << (at & 63)
}

// Returns the lowest mark that's at least `number`.
pub fn Marks.first_from(self, number: Size) -> Size? {
  claim if result is some(first) { first >= number and @has(first) }
  claim every other: Int {
    if other >= number and @has(other) { result is some(first) and first <= other }
  }

  var at = number
  while at >> 6 < @words.size {
    // No mark has been jumped over.
    invariant at >= number and every other in number..at { not @has(other) }

    if (@words[at >> 6][0] >> (at & 63)) & 1 == 1 { return at }
    at = max(@skip_clear(0, at), max(@skip_clear(1, at >> 6) << 6, @skip_clear(2, at >> 12) << 12))
  }

  none
}

// Returns the first bit from `at` on that's set, or else the start of the next word.
inline fn Marks.skip_clear(self, level: Level, at: Size) -> Size {
  claim result >= at and every other in at..result { not @is_set(level, other) }

  at + clear_run(@words[at >> 6][level], at & 63)
}

// Returns how many of the word's bits are clear in a row, from this one up.
inline fn clear_run(word: u64, from: Int) -> Int {
  require 0 <= from < 64
  claim 0 <= result <= 64 - from
  claim every bit in 0..64 { not (from <= bit < from + result) or (word >> bit) & 1 == 0 } by bits

  min((word >> from).trailing_zeros(), 64 - from)
}

// The claims above are written in terms of these definitions, which are never compiled.

pub spec fn Marks.has(self, number: Int) -> Bool { @is_set(0, number) }

spec fn Marks.is_set(self, level: Level, at: Int) -> Bool { has_bit(@words, level, at) }

spec fn has_bit(words: [[u64; 3]], level: Level, at: Int) -> Bool {
  0 <= at >> 6 < words.size and (words[at >> 6][level] >> (at & 63)) & 1 == 1
}
