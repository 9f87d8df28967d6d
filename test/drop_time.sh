#!/bin/sh
# Dropping a tile runs as many instructions in a large pool as in a small one. Valgrind counts them,
# so a busy machine gives the same answer.

set -eu

if ! command -v valgrind >/dev/null; then
  echo "it needs valgrind" >"${SKIP_FILE:-/dev/stderr}"
  exit 0
fi

scratch=$(mktemp -d)
trap 'rm -r "$scratch"' EXIT
stet build bench/drops.stet -o "$scratch/drops"

# Takes the program's arguments, and prints the instructions of its whole run.
run() {
  valgrind -q --tool=callgrind --callgrind-out-file="$scratch/counts" "$scratch/drops" "$@" \
    || exit 1
  sed -n 's/^summary: //p' "$scratch/counts"
}

# The instructions of 200 drops. Taking one run from another leaves out the setting up.
count() {
  shorter=$(run "$1" 200)
  longer=$(run "$1" 400)
  echo $((longer - shorter))
}

small=$(count 512)
large=$(count 65536)
echo "65,536 slots: $large instructions, against $small with 512"

# It's allowed 10% more, since the allocator's work depends on what it has handed out before.
[ "$large" -gt 0 ] && [ "$large" -le $((small + small / 10)) ]
