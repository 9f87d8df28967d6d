#!/bin/sh
# A sample runs as many instructions in a vast skin and a large pool as in tiny ones, however far
# it has to fall back. Valgrind counts them, so a busy machine gives the same answer.

set -eu

if ! command -v valgrind >/dev/null; then
  echo "it needs valgrind" >"${SKIP_FILE:-/dev/stderr}"
  exit 0
fi

scratch=$(mktemp -d)
trap 'rm -r "$scratch"' EXIT
stet build bench/work.stet -o "$scratch/work"

# Takes the program's arguments, and prints the instructions of its whole run.
run() {
  valgrind -q --tool=callgrind --callgrind-out-file="$scratch/counts" "$scratch/work" "$@" \
    >"$scratch/printed"
  if [ "$(cat "$scratch/printed")" != "level $4" ]; then
    echo "the samples didn't come from level $4" >&2
    exit 1
  fi
  sed -n 's/^summary: //p' "$scratch/counts"
}

# The instructions of 10,000 samples. Taking one run from another leaves out the setting up.
count() {
  shorter=$(run "$@" 10000)
  longer=$(run "$@" 20000)
  echo $((longer - shorter))
}

# Each is allowed 2% more, since the longest sides work out their positions in another way.
compare() {
  vast=$(count "$call" 16777216 10000 "$1")
  echo "$call from level $1: $vast instructions, against $2 in a tiny skin"
  [ "$vast" -gt 0 ] && [ "$vast" -le $(($2 + $2 / 50)) ]
}

for call in sample sample_all; do
  hit=$(count "$call" 8 3 0)
  miss=$(count "$call" 8 3 1)
  compare 0 "$hit"
  for level in 1 11 22; do compare "$level" "$miss"; done
done
