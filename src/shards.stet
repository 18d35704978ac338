// Tallies a run of a list of ids, as both of its ends move forward.
//
// A long move spends its time waiting for memory, and each core can only wait for so much at once.
// So where the moves are long, the ids are dealt among several tallies, which move side by side. An
// id's low bits pick its tally, and the rest are its id there.

import ./tally { Entry, Id, Tally }

// How many ids ahead a loop asks for an id's entry. It asks for the entry's place earlier still.
pub const lookahead = 12

// A shard picks its own items out of this many at a time.
const block_size = 16_384

// The number of bits that pick a shard.
pub type Bits = Int where 0 <= it <= 2

// The ids that one move gave an entry, in the order they arrived, and those that it left without
// one, in the order they left.
pub data Changes { newcomers: List<Id> = [], departures: List<Id> = [] }

pub type Shards {
  // The tallies hold ids[start..end]. Every call has to be given the same list.
  pub readonly start: Int = 0,
  pub readonly end: Int = 0,
  bits: Bits,
  shards: List<Shard>,
}
  claim 0 <= @start <= @end and @shards.size == 1 << @bits

type Shard {
  tally: Tally,

  // Which of the items that last entered made a newcomer, and which that left made a departure.
  arrivals: List<Int> = [],
  exits: List<Int> = [],
}

// Returns how to divide a tally. Short moves aren't worth waking a thread for, and a few ids stay
// in the cache.
pub fn bits_for(id_count: Size, items_per_move: Int) -> Bits {
  if id_count < 32_768 or items_per_move < 8192 { 0 } else { 2 }
}

// Returns empty tallies for the ids below `id_count`.
pub fn Shards.new(id_count: Size, bits: Bits) -> Shards {
  Shards {
    bits,
    shards: List.filled_by(1 << bits, _ => Shard { tally: Tally.new((id_count >> bits) + 1) }),
  }
}

// Counts the next `entering` ids, and then stops counting the first `leaving`. Because of that
// order, an id that's there before and after never drops to 0 on the way, and can't be taken for a
// departure or a newcomer.
pub fn Shards.advance(edit self, ids: [Id], entering: Size, leaving: Size, edit changes: Changes) {
  require leaving <= @end - @start

  (start, end, bits) = (@start, @end, @bits)
  changes.newcomers.clear()
  changes.departures.clear()
  if bits == 0 {
    edit tally = @shards[0].tally

    // The spare slot is for `shift`.
    tally.reserve(entering + 1)
    for at in end..end + entering {
      prefetch_after(tally, at, ids)
      if tally.add(ids[at], at) { changes.newcomers.push(ids[at]) }
    }

    for at in start..start + leaving {
      prefetch_after(tally, at, ids)
      if tally.remove(ids[at]) { changes.departures.push(ids[at]) }
    }
  } else {
    (entered, left) = (ids[end..end + entering], ids[start..start + leaving])
    @shards.parallel_each((number, edit shard) => {
      shard.arrivals.clear()
      each_own(edit shard.tally, number, bits, entered, (edit tally, id, at) => {
        if tally.add(id, end + at) { shard.arrivals.push(at) }
      })

      shard.exits.clear()
      each_own(edit shard.tally, number, bits, left, (edit tally, id, at) => {
        if tally.remove(id) { shard.exits.push(at) }
      })
    })

    add_in_order(@shards.map(shard => shard.arrivals[..]), entered, edit changes.newcomers)
    add_in_order(@shards.map(shard => shard.exits[..]), left, edit changes.departures)
  }

  @start = start + leaving
  @end = end + entering
}

// Visits the items in `ids` that belong to one shard, with their ids in its tally, which
// is given room to add them.
inline fn each_own(
  edit tally: Tally,
  number: Int,
  bits: Bits,
  ids: [Id],
  visit: fn(edit Tally, Id, Int),
) {
  var offsets = List<u16>.filled(min(ids.size, block_size), 0)
  for first in 0..ids.size by block_size {
    block = ids[first..].first_items(block_size)

    // A branch here couldn't be predicted.
    var count = 0
    for offset, id in block {
      offsets[count] = u16(offset)
      count += Int(id & ((1 << bits) - 1) == number)
    }

    tally.reserve(count)
    own = offsets[..count]
    for n, offset in own {
      if n < count - 3 * lookahead {
        tally.prefetch(block[own[n + lookahead]] >> bits, block[own[n + 3 * lookahead]] >> bits)
      }

      visit(edit tally, block[offset] >> bits, first + offset)
    }
  }
}

// Adds the ids at all the positions, in the order that `ids` has them.
fn add_in_order(lists: [[Int]], ids: [Id], edit found: List<Id>) {
  var words = List<u64>.filled(ids.size.ceil_div(64), 0)
  for positions in lists {
    for at in positions { words[at >> 6] |= u64(1) << (at & 63) }
  }

  for n, word in words {
    var left = word
    while left != 0 {
      found.push(ids[64 * n + left.trailing_zeros()])
      left &= left - 1
    }
  }
}

// Whether `shift` can be used.
pub inline fn Shards.can_shift(self) -> Bool { @bits == 0 and @start < @end }

// Does the same as advancing by one at each end, but faster.
pub inline fn Shards.shift(edit self, ids: [Id], edit changes: Changes) {
  (start, end) = (@start, @end)
  edit tally = @shards[0].tally
  changes.newcomers.clear()
  changes.departures.clear()
  prefetch_after(tally, end, ids)
  prefetch_after(tally, start, ids)
  if tally.add(ids[end], end) { changes.newcomers.push(ids[end]) }
  if tally.remove(ids[start]) { changes.departures.push(ids[start]) }
  @start = start + 1
  @end = end + 1
}

inline fn prefetch_after(tally: Tally, at: Int, ids: [Id]) {
  if at < ids.size - 3 * lookahead { tally.prefetch(ids[at + lookahead], ids[at + 3 * lookahead]) }
}

// Returns the tally of all the ids, unless they're divided.
pub inline fn Shards.undivided(self) -> read Tally? {
  if @bits == 0 { @shards[0].tally } else { none }
}

// Returns none if the id isn't counted.
pub fn Shards.entry_of(self, id: Id) -> Entry? {
  Entry { ..try @shards[id & ((1 << @bits) - 1)].tally.entry_of(id >> @bits), id }
}

// Returns how many ids have a count of at least `times`. It never includes a count of 0.
pub inline fn Shards.count_at_least(self, times: Int) -> Size {
  if @undivided() is some(tally) { return tally.at_least(times).size }
  @shards.sum(shard => shard.tally.at_least(times).size)
}

// Returns the highest count that's below `limit`, or 0 if there's none.
pub fn Shards.highest_below(self, limit: Int) -> Size {
  var highest: Size = 0
  for shard in @shards { highest = max(highest, shard.tally.highest_below(limit)) }
  highest
}

// Visits each id that has this count, with its first position, in no particular order.
pub inline fn Shards.each_with_count(self, count: Size, visit: fn(Id, Int)) {
  for number, shard in @shards {
    for entry in shard.tally.at_least(count)[shard.tally.at_least(count + 1).size..] {
      visit(entry.id << @bits | Id(number), entry.first)
    }
  }
}
