#!/bin/sh
# Adds the package to a new program, as a user would, and proves and runs the README's examples.
# A user's build proves some of the package's claims again, and a step that's enough here may not
# be enough there. Run this from the project's top after changing a proof.
set -e

package=$PWD
program=$(mktemp -d)
trap 'rm -rf "$program"' EXIT
cd "$program"

stet new . tool empty
rm -f src/*.tests
stet add "$package" puzzles/hamilton

# Makes the README's nth example the program.
use_example() {
  awk -v n="$1" '/^```/ { inside = ($0 == "```stet" && ++seen == n); next } inside' \
    "$package/README.md" > src/main.stet
}

use_example 1
stet prove --fresh
stet prove deps
test "$(stet run src/main.stet)" = "[0, 1, 2, 5, 4, 3]"

use_example 2
test "$(stet run src/main.stet)" = "[8, 5, 4, 7, 6, 3, 0, 1, 2]"
