#!/bin/sh
# Dropping a tile runs as many instructions in a large pool as in a small one.

set -eu

. support/counting/valgrind.sh
build support/counting/drops.stet

# The instructions of 200 drops. Taking one run from another leaves out the setting up.
count() {
  shorter=$(instructions "$1" 200)
  longer=$(instructions "$1" 400)
  echo $((longer - shorter))
}

small=$(count 512)
large=$(count 65536)
echo "65,536 slots: $large instructions, against $small with 512"

# It's allowed 10% more, since the allocator's work depends on what it has handed out before.
[ "$large" -gt 0 ] && [ "$large" -le $((small + small / 10)) ]
