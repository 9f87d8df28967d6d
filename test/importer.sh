#!/bin/sh
# A program that imports the package is told of no unproved guard in it. Only a new project shows
# that, since stet reports the guards that are inlined into the program's own functions.

set -eu

package=$PWD
scratch=$(mktemp -d)
trap 'rm -r "$scratch"' EXIT
cd "$scratch"
stet new . tool empty >/dev/null
stet add "$package" studio/skins >/dev/null

# Takes the program on standard input.
check() {
  cat >src/main.stet

  # A new project may use no files until it lists them.
  stet needs src/main.stet --fix >report 2>&1 || { cat report >&2; exit 1; }
  stet check >report 2>&1 || { cat report >&2; exit 1; }
  stet check -v >>report 2>&1
  if grep -E '^deps/.*warning|unproved guards? in' report >&2; then exit 1; fi
}

# Prints the README.md example that has that number.
example() {
  awk -v wanted="$1" '/^```/ { inside = /stet/ && ++seen == wanted; next } inside' \
    "$package/README.md"
}

example 1 | check

# It prints what README.md shows.
stet run >printed
awk '/^```/ { inside = /text/; next } inside' "$package/README.md" | diff - printed >&2

# The second has two functions, which the third and the fourth call.
{
  example 2
  cat <<'PROGRAM'

fn main() {
  layout = Layout(9, 9)
  var stage = Pool<skins.SimulatedStorage>.new(slots: 8)
  var closeup = Pool<skins.SimulatedStorage>.new(slots: 8)
  tiger = stage.add(skins.SimulatedStorage.from_rows(layout, read_row))
  cub = stage.add(skins.SimulatedStorage.from_rows(layout, read_row))
  double = closeup.add(skins.SimulatedStorage.from_rows(layout, read_row))
  file = io.open_to_write("tiles")
PROGRAM
  { example 3; example 4; } | sed 's/^/  /'
  cat <<'PROGRAM'
}

fn read_row(_y: Int, edit row: [u8]) { row.fill(1) }
PROGRAM
} | check

# Those functions are the ones that are tested.
case $(cat "$package/tests/file_storage.tests") in
  *"$(example 2 | sed '1,/^$/d')"*) ;;
  *) echo "tests/file_storage.tests should have README.md's functions" >&2; exit 1 ;;
esac

# Each kind of call, with arguments that the compiler knows nothing of.
check <<'PROGRAM'
import studio/skins { Color, Layout, Pool, SimulatedStorage, Storage, Tile }

unique type Unplugged { share: Text }

type Share { shape: Layout }

Share is Storage {
  fn layout(self) -> Layout { @shape }

  fn read_tile(edit self, tile: Tile, edit texels: [u8]) fails Unplugged {
    if tile.column > 0 { fail Unplugged { share: "paint" } }
    texels.fill(7)
  }
}

fn main() {
  n = Size(Random.below(512))
  layout = Layout(n + 1, n + 1)
  preview(SimulatedStorage.paint(layout, (x, _) => Color { r: u8.wrap(x), g: 0, b: 0 }), n)
  preview(SimulatedStorage.from_rows(layout, (_, edit row) => row.fill(1)), n)
  preview(Share { shape: layout }, n)
  skins.cut(layout, (_, edit row) => row.fill(1), (tile, _) => Console.print("{tile.level}"))
  if n < layout.width and n < layout.height { Console.print("{layout.index_at(0, n, n)}") }
}

fn preview<S: Storage>(take storage: S, n: Size) {
  var pool = Pool<S>.new(slots: 8)
  skin = pool.add(storage) catch _ { return }
  u = F64(n) / 512.0
  level = pool.layout(skin).level_for(u, u)
  var rgba = [u8(0); 64], levels = [u8(0); 16]
  pool.sample_all(skin, [u; 16], [u; 16], level, edit rgba, edit levels)
  color = pool.sample(skin, u, u, level).color
  color.write(edit rgba, n)
  _ = pool.end_frame(budget: n) catch _ {}
  _ = pool.end_frame(budget: n, gradually: n > 9) catch _ {}
  is_loaded = pool.is_loaded(skin, Tile { level, column: n, row: n })
  was_dropped = pool.drop(skin, Tile { level, column: n, row: n })
  Console.print("{color.word()} {is_loaded} {was_dropped} {pool.storage(skin).layout().width}")
}
PROGRAM
