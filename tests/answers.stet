// Asks a window everything, so that a feed's answers can be compared with those of one call.

import variety { Counted }
import /src/window { Window }

pub data Answers {
  start: Size,
  end: Size,
  counts: List<Size>,
  keys: List<List<Text>>,
  most_common: List<List<Counted<Text>>>,
}

// `names` are the keys to ask `count_of` about.
pub fn of<threading>(window: Window<Text, threading>, names: [Text]) -> Answers {
  Answers {
    start: window.start,
    end: window.end,
    counts: [window.distinct_count(), window.highest_count(), window.count_seen_at_least(2)]
      + names.map(name => window.count_of(name)),
    keys: [
      window.keys(),
      window.seen_at_least(2),
      window.leaders(),
      window.newcomers(),
      window.departures(),
    ],
    most_common: [window.most_common(1), window.most_common(3), window.most_common(40)],
  }
}

// Shows a window's span, keys, newcomers and departures, as in "1..4 [b a] +[b] -[]".
pub fn summary(window: variety.Window<Text>) -> Text {
  "{window.start}..{window.end} [{window.keys().join(" ")}]"
    + " +[{window.newcomers().join(" ")}] -[{window.departures().join(" ")}]"
}
