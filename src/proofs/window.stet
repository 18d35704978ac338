// Terms for the private helpers' claims, and lemmas that turn what's known of ids into facts about
// the keys that they stand for.

part of window

// Rank order, as the tables have it.
spec fn Window.outranks(self, a: Int, b: Int) -> Bool {
  0 <= a < @known_keys.size
    and 0 <= b < @known_keys.size
    and (@tally.counts[a] > @tally.counts[b]
      or @tally.counts[a] == @tally.counts[b] and @upcoming.first[a] < @upcoming.first[b])
}

// Whether `more` is `fewer` with `ids` added, and `extra` lists the ids that only `more` counts.
spec fn has_entered(fewer: Tally, ids: [Id], more: Tally, extra: [Id]) -> Bool {
  more.counts.size == fewer.counts.size
    and (every id, count in more.counts { count == fewer.counts[id] + ids.count_of(id) })
    and extra.all_distinct(id => id)
    and (every id in extra {
      id < more.counts.size and fewer.counts[id] == 0 and more.counts[id] > 0
    })
    and (every id, count in more.counts {
      if count > 0 and fewer.counts[id] == 0 { extra.has(id) }
    })
    and more.at_least(1).size == fewer.at_least(1).size + extra.size
}

spec fn span_before(spans: [Span], position: Int) -> Span {
  if 0 < position <= spans.size { spans[position - 1] } else { Span { start: 0, end: 0 } }
}

proof fn counts_carry_over<K: Key + Copy>(window: Window<K>) {
  spec known_keys = window.known_keys.keys()
  spec ids = window.ids[window.start..window.end]
  claim are_ids_of(ids, window.held(), known_keys) and known_keys.all_distinct(key => key)
  claim every id, count in window.tally.counts { count == window.held().count_of(known_keys[id]) }
}

proof fn rank_carries_over<K: Key + Copy>(window: Window<K>, a: Int, b: Int) {
  spec known_keys = window.known_keys.keys()

  require window.outranks(a, b) and window.tally.counts[a] > 0

  claim ranks_before(known_keys[a], known_keys[b], window.held())

  counts_carry_over(window)
  if window.tally.counts[a] == window.tally.counts[b] {
    at = window.upcoming.first[a] - window.start
    prove window.ids[window.start..window.end].has(a)
    prove 0 <= at < window.held().size and window.held()[at] == known_keys[a]
    prove not window.held()[..=at].has(known_keys[b])
  }
}

proof fn ranks_carry_over<K: Key + Copy>(window: Window<K>) {
  spec known_keys = window.known_keys.keys()
  claim every a in 0..known_keys.size {
    every b in 0..known_keys.size {
      if window.outranks(a, b) and window.tally.counts[a] > 0 {
        ranks_before(known_keys[a], known_keys[b], window.held())
      }
    }
  } by {
    rank_carries_over(window, a, b)
  }
}
