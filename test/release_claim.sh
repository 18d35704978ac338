#!/bin/sh
# Releases a new project that has a claim of its own about a feed that it's handed.
set -eu

package=$PWD
scratch=$(mktemp -d)
trap 'rm -rf "$scratch"' EXIT

stet new "$scratch/visitors" tool empty
cd "$scratch/visitors"
stet add "$package" stats/variety

cat > src/main.stet <<'END'
import stats/variety

fn add_two(edit feed: variety.TimeFeed<Int>, a: Moment, b: Moment) -> List<Size> {
  proved require feed.state().allowance == 0s
  claim if b < a { fails }

  feed.add([a, b], _ => 1, t => t, (_, window) => window.distinct_count())
}

fn main() {
  start = Moment.epoch()
  var feed = variety.TimeFeed<Int>.endless(start, size: 1s, step: 1s)
  Console.print("{add_two(edit feed, start, start + 2s)}")
}
END

stet release
test "$(out/main)" = "[1, 0]"
