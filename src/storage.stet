// Where a skin's tiles are kept while they aren't loaded.

import ./colors { Color }
import ./cutter
import ./packing { PackedLevel }
import ./tiling { Layout, Tile, bordered_side, texel_bytes }

// The tiles of one skin. To keep them somewhere of your own, such as a file, save what `cut` hands
// over, and implement this to read it back.
pub trait Storage: Owned {
  type Failure

  // A pool asks for this once, when the skin is added.
  layout(self) -> Layout

  // Fills `texels`, which has `layout().tile_bytes()` bytes, with a tile as `cut` made it. They
  // start as zeros.
  read_tile(edit self, tile: Tile, edit texels: [u8]) fails Self.Failure
}

// Stands in for a disk. It keeps the tiles in memory, and counts how many have been read. It's
// unique so that gigabytes are never copied by accident.
pub unique type SimulatedStorage {
  shape: Layout,
  levels: List<PackedLevel>,
  pub readonly reads: Size = 0,
}

// This level would be a fifth of the storage, and a tile of it is quickly made from the four that
// it covers. So it's left empty. Making the next level's from sixteen would slow a frame's loading.
const derived_level = 1

// Cuts up an image. `read_row` is called for each row in turn, and fills it with RGBA bytes. They
// start as zeros.
pub fn SimulatedStorage.from_rows<E>(
  layout: Layout,
  read_row: fn(Int, edit [u8]) fails E,
) -> SimulatedStorage fails E {
  var levels = List.filled_by(layout.coarsest + 1, level => {
    PackedLevel(layout.width_at(level), layout.height_at(level), layout.tile_size)
  })

  cutter.each_row(layout, read_row, (level, y, row) => {
    if level != derived_level { levels[level].write_row(y, row) }
  })

  SimulatedStorage { shape: layout, levels }
}

// Cuts up the image whose texel at each x and y is `color_at(x, y)`.
pub fn SimulatedStorage.paint(layout: Layout, color_at: fn(Int, Int) -> Color) -> SimulatedStorage {
  SimulatedStorage.from_rows(
    layout,
    (y, edit row) => paint_row(u32(layout.width), u32(y), color_at, edit row),
  )
}

// As x and y have only 32 bits, a simple `color_at` needs no guards, and is vectorized with the
// loop.
simd fn paint_row(width: u32, y: u32, color_at: fn(Int, Int) -> Color, edit row: [u8]) {
  require row.size == Int(width) * texel_bytes

  for x in 0..width { row.store_le32(Int(x) * texel_bytes, color_at(x, y).word()) }
}

pub SimulatedStorage is Storage {
  fn layout(self) -> Layout { @shape }

  fn read_tile(edit self, tile: Tile, edit texels: [u8]) {
    @assemble(tile, edit texels)
    @reads += 1
  }
}

// Gives a tile its border, which comes from its neighbors. Beyond the skin, its edge is repeated.
fn SimulatedStorage.assemble(self, tile: Tile, edit texels: [u8]) {
  require @shape.has(tile), texels.size == @shape.tile_bytes()

  side = bordered_side(@shape.tile_size)
  left = tile.column * @shape.tile_size - 1
  top = tile.row * @shape.tile_size - 1
  start = max(-left, 0) * texel_bytes
  end = min(@shape.width_at(tile.level) - left, side) * texel_bytes
  var finer = List<u8>()
  for row in 0..side {
    y = (top + row).clamp(0, @shape.height_at(tile.level) - 1)
    edit span = texels.chunk(row, side * texel_bytes)
    if tile.level == derived_level {
      @derive_span(max(left, 0), y, edit finer, edit span[start..end])
    } else {
      @levels[tile.level].read_span(max(left, 0), y, edit span[start..end])
    }

    cutter.repeat_ends(edit span, start, end)
  }
}

// Fills `span` with the derived level's texels of row y from x on. `finer` is room to work in.
fn SimulatedStorage.derive_span(self, x: Size, y: Size, edit finer: List<u8>, edit span: [u8]) {
  size = min(span.size * 2, (@shape.width - x * 2) * texel_bytes)
  finer.grow_to(size * 2, 0)
  @levels[0].read_span(x * 2, y * 2, edit finer[..size])
  @levels[0].read_span(x * 2, min(y * 2 + 1, @shape.height - 1), edit finer[size..size * 2])
  cutter.shrink_rows(finer[..size], finer[size..size * 2], edit span)
}
