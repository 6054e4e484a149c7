#!/bin/sh
# Adds the package to a new program, as a user would, and proves and runs the README's example.
# A user's build proves some of the package's claims again, and a step that's enough here may not
# be enough there. Run this from the project's top after changing a proof.
set -e

package=$PWD
program=$(mktemp -d)
trap 'rm -rf "$program"' EXIT
cd "$program"

stet new . tool empty
rm -f src/*.tests
stet add "$package" puzzles/hamilton
sed -n '/^```stet/,/^```$/p' "$package/README.md" | grep -v '^```' > src/main.stet
stet prove --fresh
stet prove deps
test "$(stet run src/main.stet)" = "[0, 1, 2, 5, 4, 3]"
