#!/bin/sh
# Adds the package to a new project, as README.md says to, and releases that project.
set -eu

package=$PWD
scratch=$(mktemp -d)
trap 'rm -rf "$scratch"' EXIT

stet new "$scratch/visitors" tool empty
cd "$scratch/visitors"
stet add "$package" stats/variety

cat > src/main.stet <<'END'
import stats/variety

type Address = [u8; 4]

fn main() {
  visits: List<Address> = [[192, 0, 2, 1], [192, 0, 2, 1], [192, 0, 2, 7]]
  counts = variety.by_items(visits, visit => visit, size: 2, step: 1, window => {
    window.distinct_count()
  })

  var by_items = variety.ItemFeed<Address>.new(size: 2, step: 1)
  live = by_items.add(visits, visit => visit, window => window.distinct_count())

  start = Moment.epoch()
  var by_time = variety.TimeFeed<Address>.endless(start, size: 1s, step: 1s)
  _ = by_time.add(visits, visit => visit, _ => start, (_, _) => ())
  timed = by_time.advance_to(start + 2s, (_, window) => window.distinct_count())

  var lenient = variety.TimeFeed<Address>.endless_with_allowance(start, 1s, 1s, allowance: 2s)
  _ = lenient.add([2, 1, 0], n => visits[n], n => start + n * 400ms, (_, _) => ())
  late = lenient.advance_to(start + 1s, (_, window) => window.distinct_count())

  Console.print("{counts} {live} {timed} {late}")
}
END

stet release
test "$(out/main)" = "[1, 2] [1, 2] [2, 0] [2]"

# A proof that passes here for some keys may fail there for others. So a project that has no claims
# mustn't be left any of the package's to prove, as a `proved require` on a `pub` function would do.
stet prove -v > proof.txt 2>&1
if grep '^Proved' proof.txt; then
  echo "a project with no claims had to prove some of the package's"
  exit 1
fi
