#!/bin/sh
# Adds the package to a new project, as README.md says to, and releases that project.
set -eu

package=$PWD
scratch=$(mktemp -d)
trap 'rm -rf "$scratch"' EXIT

stet new "$scratch/visitors" tool empty
cd "$scratch/visitors"
stet add "$package" stats/variety

cat > src/main.stet <<'END'
import stats/variety

type Address = [u8; 4]

fn main() {
  visits: List<Address> = [[192, 0, 2, 1], [192, 0, 2, 1], [192, 0, 2, 7]]
  counts = variety.by_items(visits, visit => visit, size: 2, step: 1, window => {
    window.distinct_count()
  })

  Console.print("{counts}")
}
END

stet release
test "$(out/main)" = "[1, 2]"

# A proof that passes here for some keys may fail there for others. So a project that has no claims
# mustn't be left any of the package's to prove, as a `proved require` on a `pub` function would do.
stet prove -v > proof.txt 2>&1
if grep '^Proved' proof.txt; then
  echo "a project with no claims had to prove some of the package's"
  exit 1
fi
