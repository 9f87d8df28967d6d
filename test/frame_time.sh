#!/bin/sh
# With four times the view, slots and budget, a gradual frame runs about four times as many
# instructions, in whatever scene is drawn.

set -eu

. support/counting/valgrind.sh
build support/counting/frames.stet

# The instructions of the frame. Taking one run from another leaves out the setting up.
count() {
  shorter=$(instructions "$1" "$2" set_up)
  longer=$(instructions "$1" "$2" end)
  echo $((longer - shorter))
}

# It's allowed six times, since a larger skin has one more level, and a larger heap is deeper.
status=0
for seed in $(seq 1 32); do
  small=$(count "$seed" 32)
  large=$(count "$seed" 64)
  echo "scene $seed: $large instructions, against $small for a quarter of the size"
  [ "$large" -gt 0 ] && [ "$large" -le $((6 * small)) ] || status=1
done

exit $status
