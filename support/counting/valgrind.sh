# Sourced by the scripts that count a program's instructions. Valgrind does the counting, so a busy
# machine gives the same answer. Without it, the script is skipped.

if ! command -v valgrind >/dev/null; then
  echo "it needs valgrind" >"${SKIP_FILE:-/dev/stderr}"
  exit 0
fi

scratch=$(mktemp -d)
trap 'rm -r "$scratch"' EXIT

# Takes the source of the program that's to be counted.
build() {
  stet build "$1" -o "$scratch/program"
}

# Takes the program's arguments, and prints the instructions of its whole run.
instructions() {
  valgrind -q --tool=callgrind --callgrind-out-file="$scratch/counts" "$scratch/program" "$@" \
    >"$scratch/printed" || exit 1
  sed -n 's/^summary: //p' "$scratch/counts"
}

# What the program printed in its last run.
printed() {
  cat "$scratch/printed"
}
