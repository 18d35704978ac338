// Why sorting each tie puts every id at its rank.

part of ranks

spec fn ids_of(ranked: [Ranked]) -> [Id] { ranked.map(each => each.id) }

spec fn goes_before(entries: [Entry], a: Int, b: Int) -> Bool {
  0 <= a < entries.size
    and 0 <= b < entries.size
    and (entries[a].count > entries[b].count
      or entries[a].count == entries[b].count
        and (entries[a].first < entries[b].first or entries[a].first == entries[b].first and a < b))
}

spec fn are_bounds(shards: Shards, counts: [Size], bounds: [Int]) -> Bool {
  bounds.size == counts.size + 1 and bounds[0] == 0 and every n, count in counts {
    count > 0
      and bounds[n] == number_at_least(shards, count + 1)
      and bounds[n + 1] == number_at_least(shards, count)
      and bounds[n] <= bounds[n + 1] <= bounds[counts.size]
  }
}

// Whether `tie` lists, in order, the ids with this count that first occur before `end`.
spec fn is_tie_before(shards: Shards, tie: [Ranked], count: Int, end: Int) -> Bool {
  (every each in tie {
    shards.count_of(each.id) == count and each.first == shards.first_of(each.id) < end
  })
    and (every i in 0..tie.size {
      every j in 0..i { tie[j].first < tie[i].first }
    })
    and every id: Id {
      if shards.count_of(id) == count and shards.first_of(id) < end {
        any each in tie { each.id == id }
      }
    }
}

proof fn none_is_as_common(shards: Shards, times: Int) {
  require times > shards.end
  claim number_at_least(shards, times) == 0

  ids_are_right(shards, times)
  if number_at_least(shards, times) > 0 {
    prove shards.count_of(shards.ids_at_least(times)[0]) >= times
  }
}

proof fn no_count_between(shards: Shards, low: Int, high: Int) {
  require 0 < low <= high
    and every id: Id { shards.count_of(id) < low or shards.count_of(id) >= high }
  claim number_at_least(shards, low) == number_at_least(shards, high)

  ids_are_right(shards, low)
  ids_are_right(shards, high)
  same_size(shards.ids_at_least(low), shards.ids_at_least(high))
}

proof fn fewer_are_more_common(shards: Shards, count: Int) {
  claim number_at_least(shards, count + 1) <= number_at_least(shards, count)

  ids_are_right(shards, count)
  ids_are_right(shards, count + 1)
  pigeonhole(shards.ids_at_least(count + 1), id => id, shards.ids_at_least(count))
}

// Of two ids that are counted, one outranks the other.
proof fn no_two_tie(shards: Shards) {
  claim every id: Id {
    if shards.count_of(id) > 0 {
      shards.first_of(id) < shards.end and shards.ids[shards.first_of(id)] == id
    }
  }
}

// The ids that outrank this one.
spec fn betters(shards: Shards, id: Id) -> [Id] {
  opaque

  shards.ids_at_least(1).filter(other => outranks(shards, other, id))
}

proof fn betters_are_right(shards: Shards, id: Id) {
  require shards.count_of(id) > 0
  claim betters(shards, id).size == rank_of(shards, id)
    and betters(shards, id).all_distinct(other => other)
  claim every other: Id {
    betters(shards, id).has(other) == outranks(shards, other, id)
  }

  ids_are_right(shards, 1)
  filter_is(shards.ids_at_least(1), other => outranks(shards, other, id))
}

pub proof fn ranks_follow_order(shards: Shards, a: Id, b: Id) {
  require shards.count_of(a) > 0 and shards.count_of(b) > 0
  claim (rank_of(shards, a) < rank_of(shards, b)) == outranks(shards, a, b)
  claim (rank_of(shards, a) == rank_of(shards, b)) == (a == b)

  betters_are_right(shards, a)
  betters_are_right(shards, b)
  if outranks(shards, a, b) {
    pigeonhole(betters(shards, a) + [a], id => id, betters(shards, b))
  }

  if outranks(shards, b, a) {
    pigeonhole(betters(shards, b) + [b], id => id, betters(shards, a))
  }
}

// The ids that occur at least `times` times have the first ranks.
pub proof fn ranks_follow_counts(shards: Shards, id: Id, times: Int) {
  require shards.count_of(id) > 0
  claim rank_of(shards, id) >= 0
  claim (rank_of(shards, id) < number_at_least(shards, times)) == (shards.count_of(id) >= times)

  betters_are_right(shards, id)
  ids_are_right(shards, times)
  if shards.count_of(id) >= times {
    pigeonhole(betters(shards, id) + [id], other => other, shards.ids_at_least(times))
  } else {
    pigeonhole(shards.ids_at_least(times), other => other, betters(shards, id))
  }
}

// Ids in rank order that skip none come right after those that occur at least `limit` times.
proof fn block_is_ranked(shards: Shards, block: [Id], limit: Int) {
  require every id in block { 0 < shards.count_of(id) < limit }
  require every i in 0..block.size {
    every j in 0..i { outranks(shards, block[j], block[i]) }
  }

  require every id in block {
    every other: Id {
      if shards.count_of(other) < limit and outranks(shards, other, id) { block.has(other) }
    }
  }

  claim every n, id in block { has_rank(shards, id, number_at_least(shards, limit) + n) } by {
    betters_are_right(shards, id)
    ids_are_right(shards, limit)

    same_size(shards.ids_at_least(limit) + block[..n], betters(shards, id))
  }
}

proof fn tie_is_ranked(shards: Shards, tie: [Ranked], count: Int, end: Int) {
  require count > 0 and is_tie_before(shards, tie, count, end)
  claim every n, each in tie {
    has_rank(shards, each.id, number_at_least(shards, count + 1) + n)
  }

  block_is_ranked(shards, ids_of(tie), count + 1)
}

// Whole ties of an undivided tally's entries have their ranks once they're put in order.
pub proof fn few_are_ranked(shards: Shards, from: Int, to: Int, order: [u8]) {
  spec all = shards.first_tally().entries_from(1)

  require shards.is_undivided() and 0 <= from <= to <= all.size
  require ends_tie(shards, from) and ends_tie(shards, to) and is_order_of(order, all[from..to])

  claim every n, at in order { has_rank(shards, all[from + at].id, from + n) }

  if from < to {
    limit = all[from].count + 1
    block = order.map(at => all[from + at].id)
    undivided_is_right(shards, limit)
    no_two_tie(shards)
    prove number_at_least(shards, limit) == from
    pigeonhole_in_range(order, at => at, 0, to - from)
    prove every place in from..to { block.has(all[place].id) } by {
      prove any at in order { at == place - from }
    }

    prove every id in block {
      every place, entry in all {
        if entry.count < limit and outranks(shards, entry.id, id) { from <= place < to }
      }
    }

    block_is_ranked(shards, block, limit)
  }
}

// So does an entry that ties with no other.
pub proof fn untied_is_ranked(shards: Shards, at: Int) {
  spec all = shards.first_tally().entries_from(1)

  require shards.is_undivided()
    and 0 <= at < all.size
    and ends_tie(shards, at)
    and ends_tie(shards, at + 1)

  claim has_rank(shards, all[at].id, at)

  few_are_ranked(shards, at, at + 1, [0])
}
