#!/bin/sh
# A sample runs as many instructions in a vast skin and a large pool as in tiny ones, however far
# it has to fall back.

set -eu

. support/counting/valgrind.sh
build support/counting/samples.stet

# Counts a run, and checks that its samples fell back as far as they were meant to.
run() {
  instructions "$@"
  if [ "$(printed)" != "level $4" ]; then
    echo "the samples didn't come from level $4" >&2
    exit 1
  fi
}

# The instructions of 10,000 samples. Taking one run from another leaves out the setting up.
count() {
  shorter=$(run "$@" 10000)
  longer=$(run "$@" 20000)
  echo $((longer - shorter))
}

# Each is allowed 2% more, since the longest sides work out their positions in another way.
compare() {
  vast=$(count "$call" 16777216 10000 "$1")
  echo "$call from level $1: $vast instructions, against $2 in a tiny skin"
  [ "$vast" -gt 0 ] && [ "$vast" -le $(($2 + $2 / 50)) ]
}

for call in sample sample_all; do
  hit=$(count "$call" 8 3 0)
  miss=$(count "$call" 8 3 1)
  compare 0 "$hit"
  for level in 1 11 22; do compare "$level" "$miss"; done
done
