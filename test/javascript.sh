#!/bin/sh
# A JavaScript build is slower and uses the heap, but has to give the same answers. This runs the
# tests that pin exact positions, refusals and pixels there. `stet test --js` runs the rest too.
set -e
if ! command -v node > /dev/null; then
  echo "node isn't installed" > "$SKIP_FILE"
  exit 0
fi

stet test --js tests/answers.tests tests/batches.tests tests/blanks.tests tests/ids.tests \
  tests/repacking.tests tests/tiles.tests
