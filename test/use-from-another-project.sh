#!/bin/sh
# Adds the package to a new program, and proves and runs the README's example there. That can fail
# where this project's own checks pass, as when an import starts with `/`.
set -eu
package=$(cd "$(dirname "$0")/.." && pwd)
program=$(mktemp -d)
trap 'rm -rf "$program"' EXIT
cd "$program"

stet new . tool empty
stet add "$package" puzzles/jigsaw
rm -f src/*.tests
sed -n '/^```stet$/,/^```$/p' "$package/README.md" | grep -v '^```' > src/main.stet
stet prove --thorough
stet run src/main.stet > puzzle.svg 2> log.txt

# A 6 by 4 grid has 58 edges. The silhouette divides none of them, and adds 4 of its own.
grep -q '\<62 cuts in ' log.txt

# The drawing has a path for each stroke, and the last is the border.
grep -q 'width="180mm" height="120mm"' puzzle.svg
grep -q " in $(grep -c '<path ' puzzle.svg) strokes" log.txt
grep '<path ' puzzle.svg | tail -n 1 | grep -q 'stroke="red"'

# The first is the silhouette, which has four lines.
grep '<path ' puzzle.svg | head -n 1 | grep -Eq 'stroke="black".* d="M [0-9 ]+( L [0-9 ]+){4}"'
