#!/bin/sh
# A program that imports the package is told of no unproved guard in it. Only a new project shows
# that, since stet reports the guards that are inlined into the program's own functions.

set -eu

package=$PWD
scratch=$(mktemp -d)
trap 'rm -r "$scratch"' EXIT
cd "$scratch"
stet new . tool empty >/dev/null
stet add "$package" studio/skins >/dev/null

# Takes the program on standard input.
check() {
  cat >src/main.stet
  stet check >report 2>&1 || { cat report >&2; exit 1; }
  stet check -v >>report 2>&1
  if grep -E 'warning|unproved guard' report >&2; then exit 1; fi
}

# README.md's example.
sed -n '/^```stet$/,/^```$/p' "$package/README.md" | grep -v '^```' | check
