#!/bin/sh
# Follows README.md's first program to the letter, and compares the output with what it shows.
set -eu

package=$PWD
scratch=$(mktemp -d)
trap 'rm -rf "$scratch"' EXIT

# Prints README.md's nth block of code.
block() {
  awk -v wanted="$1" '/^```/ { fences++; next } fences == 2 * wanted - 1' "$package/README.md"
}

cd "$scratch"
eval "$(block 1 | sed 's|PATH/TO/THIS/FOLDER|"$package"|')"
block 2 > src/main.stet
eval "$(block 3)" > "$scratch/printed.txt"
block 4 | diff - "$scratch/printed.txt"
