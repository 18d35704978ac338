#!/bin/sh
# A user's claim about a call has the package's claims proved again, for that user's type of key. A
# proof can pass in this project and fail in theirs, so this tries it in a new one.
#
# Run it from the top of the project, after changing a generic function in src/ or its proof.
set -eu

package=$PWD
scratch=$(mktemp -d)
trap 'rm -rf "$scratch"' EXIT

stet new "$scratch/visitors" tool empty
cd "$scratch/visitors"
stet add "$package" stats/variety

cat > src/main.stet <<'END'
import stats/variety

type Address = [u8; 4]

fn distinct_counts(visits: [Address], size: Int) -> List<Size> {
  claim fails == (size <= 0)

  variety.by_items(visits, visit => visit, size, step: 1, window => window.distinct_count())
}

fn main() {
  _ = distinct_counts([], size: 2)
}
END

stet prove --thorough --fresh
