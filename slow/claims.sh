#!/bin/sh
# A user's claim about a call has the package's claims proved again, for that user's type of key. A
# proof can pass in this project and fail in theirs, so this tries it in a new one.
#
# Run it from the top of the project, after any change in src/. A caller's project proves all the
# code that its call reaches again, so a change to code that isn't generic can break this too.
set -eu

package=$PWD
scratch=$(mktemp -d)
trap 'rm -rf "$scratch"' EXIT

stet new "$scratch/visitors" tool empty
cd "$scratch/visitors"
stet add "$package" stats/variety

cat > src/main.stet <<'END'
import stats/variety
import stats/variety/threaded

// Between them, these have each way of making a key that `stet doc 2.9` lists, except a handle.
type Address = [u8; 4]
type Digest = [u8; 32]
type Tree = leaf(Int) | node(List<Tree>)
type Hour = Int where 0 <= it < 24

data Mixed {
  numbers: (Bool, Char, i128, ()),
  hour: Hour,
  at: Moment,
  name: Text?,
  boxed: Box<Int>,
  frozen: Frozen<Text>,
}

// Each report makes all of the window's calls that handle keys.
fn report_on<K: Key + Copy>(keys: [K], size: Int) {
  claim fails == (size <= 0)

  _ = variety.by_items(keys, key => key, size, step: 1, window => {
    lists = [window.keys(), window.leaders(), window.newcomers(), window.departures()]
    (lists.size, window.most_common(3).size, window.count_of(keys[0]))
  })

  _ = threaded.by_items(keys, key => key, size, step: 1, window => {
    lists = [window.keys(), window.leaders(), window.newcomers(), window.departures()]
    (lists.size, window.most_common(3).size, window.count_of(keys[0]))
  })
}

// A feed's keys have to own their data.
fn follow<K: Key + Copy + Owned>(keys: [K], size: Int) {
  claim fails == (size <= 0)

  var by_items = variety.ItemFeed<K>.new(size, step: 1)
  _ = by_items.add(keys, key => key, window => window.leaders().size)

  start = Moment.epoch()
  var by_time = threaded.TimeFeed<K>.listed([variety.Period { start, end: start + 1s }])
  _ = by_time.add(keys, key => key, _ => start, (_, window) => window.leaders().size)
  _ = by_time.advance_to(start + 1s, (_, window) => window.departures().size)

  var late = variety.TimeFeed<K>.endless_with_allowance(start, size: 1s, step: 1s, allowance: 1s)
  _ = late.add(keys, key => key, _ => start, (_, window) => window.leaders().size)
}

fn main() {
  report_on<Address>([], size: 2)
  report_on<Digest>([], size: 2)
  report_on<Tree>([], size: 2)
  report_on<Mixed>([], size: 2)
  report_on<Str>([], size: 2)
  follow<Address>([], size: 2)
  follow<Digest>([], size: 2)
  follow<Tree>([], size: 2)
  follow<Mixed>([], size: 2)
  follow<Text>([], size: 2)
}
END

stet prove --thorough --fresh
