#!/bin/sh
# Runs README.md's first example as it's shown, and then the others where it says that they go.
set -e
mkdir -p tmp/readme

# Prints the Nth block of code. Inside this package, game/atlas is just atlas.
block() {
  awk -v n="$1" '/^```/ { fences++; next } fences == 2 * n - 1' README.md | sed 's|game/atlas|atlas|'
}

block 1 > tmp/readme/first.stet
stet run tmp/readme/first.stet > tmp/readme/first.txt
block 2 | diff - tmp/readme/first.txt

{
  block 4
  block 1 | sed '1d; /sheet.free(coin)/,$d'
  for n in 3 5 6; do block $n | sed 's/^/  /'; done
  echo '}'
} > tmp/readme/rest.stet
stet run tmp/readme/rest.stet > tmp/readme/rest.txt
{ block 2; printf '1 and 2\nfalse\n'; } | diff - tmp/readme/rest.txt
