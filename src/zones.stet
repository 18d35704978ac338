// How the search for a window's top keys gets past a burst of busy keys.
//
// Keys that tie are ranked by their first items. So to cut a large tie, the window is read from its
// start until enough of those have turned up. A burst of a few busy keys has hardly any first
// items, and reading it again for each window would take minutes. So positions are grouped into
// *zones*, and the search jumps over each zone that has no first item:
// - A Tally marks a zone whenever an item there becomes its id's first.
// - A Marks holds those marks, and finds the next one over a long gap.
// - `Shards.skip_repeats` finds the next zone that any of a window's tallies has marked.
// - `ranks.search_zones` reads one marked zone after another.

// A position's low bits are its place in its zone. Marking single items, and not zones, would slow
// some slides by a fifth.
const zone_bits = 5
pub const zone_size = 1 << zone_bits

pub inline fn zone_of(position: Int) -> Int { position >> zone_bits }

pub inline fn zone_start(zone: Int) -> Int { zone << zone_bits }

// Returns how many positions its zone has from this one on.
pub inline fn rest_of_zone(position: Int) -> Int { zone_size - (position & (zone_size - 1)) }
