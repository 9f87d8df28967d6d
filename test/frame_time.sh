#!/bin/sh
# With four times the view, slots and budget, a gradual frame runs about four times as many
# instructions, in whatever scene is drawn. Valgrind counts them, so a busy machine gives the same
# answer.

set -eu

if ! command -v valgrind >/dev/null; then
  echo "it needs valgrind" >"${SKIP_FILE:-/dev/stderr}"
  exit 0
fi

scratch=$(mktemp -d)
trap 'rm -r "$scratch"' EXIT
stet build bench/frames.stet -o "$scratch/frames"

# Takes the program's arguments, and prints the instructions of its whole run.
run() {
  valgrind -q --tool=callgrind --callgrind-out-file="$scratch/counts" "$scratch/frames" "$@" \
    || exit 1
  sed -n 's/^summary: //p' "$scratch/counts"
}

# The instructions of the frame. Taking one run from another leaves out the setting up.
count() {
  shorter=$(run "$1" "$2" set_up)
  longer=$(run "$1" "$2" end)
  echo $((longer - shorter))
}

# It's allowed six times, since a larger skin has one more level, and a larger heap is deeper.
status=0
for seed in $(seq 1 32); do
  small=$(count "$seed" 32)
  large=$(count "$seed" 64)
  echo "scene $seed: $large instructions, against $small for a quarter of the size"
  [ "$large" -gt 0 ] && [ "$large" -le $((6 * small)) ] || status=1
done

exit $status
