#!/bin/sh
# Adds the package to a new project, as README.md says to, and releases that project.
set -eu

package=$PWD
scratch=$(mktemp -d)
trap 'rm -rf "$scratch"' EXIT

stet new "$scratch/visitors" tool empty
cd "$scratch/visitors"
stet add "$package" stats/variety

cat > src/main.stet <<'END'
import stats/variety

type Address = [u8; 4]

fn main() {
  visits: List<Address> = [[192, 0, 2, 1], [192, 0, 2, 1], [192, 0, 2, 7]]
  counts = variety.by_items(visits, visit => visit, size: 2, step: 1, window => {
    window.distinct_count()
  })

  Console.print("{counts}")
}
END

stet release
test "$(out/main)" = "[1, 2]"
