// A set of numbers that only grows, and that can jump to its next one over a gap of any length.

import hint

pub type Marks {
  // A bit for each number.
  words: List<u64> = [],

  // Which of the words have a mark. No jump ends in word 0, so that's left out, and the levels stop
  // at one that has a single word.
  used: Box<Marks>? = none,
}
  claim every at in 1..@words.size { @words[at] == 0 or @used is some(used) and used.has(at) }

pub fn Marks.empty() -> Marks {
  claim every number: Int { not result.has(number) }

  Marks {}
}

pub inline fn Marks.has(self, number: Int) -> Bool {
  @words.get(number >> 6) is some(word) and (word >> (number & 63)) & 1 == 1
}

// This is quickest if the number is already marked.
pub inline fn Marks.add(edit self, number: Int) {
  claim every other: Int { @has(other) == ((old self).has(other) or other == number) }

  if not @has(number) {
    hint.cold_path()
    @add_new(number)  // allow(may-not-terminate): each level's number is a 64th of the last one's.
  }
}

fn Marks.add_new(edit self, number: Size) {
  claim every other: Int { @has(other) == ((old self).has(other) or other == number) }

  hint.no_inline()
  at = number >> 6
  @words.grow_to(at + 1, 0)
  @words[at] |= u64(1) << (number & 63)
  if at == 0 { return }

  if @used is none { @used = Box.of(Marks.empty()) }
  if edit @used is some(used) { used.add(at) }
}

// Returns the lowest mark that's at least `number`.
pub fn Marks.first_from(self, number: Size) -> Size? {
  claim every other: Int {
    if other >= number and @has(other) { result is some(first) and first <= other }
  }

  claim if result is some(first) { first >= number }

  rest = (try @words.get(number >> 6)) >> (number & 63)
  if rest != 0 { return number + rest.trailing_zeros() }

  at = try (try @used).first_from((number >> 6) + 1)
  64 * at + @words[at].trailing_zeros()
}
