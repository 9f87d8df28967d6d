// Cuts an image into bordered tiles at every level, without ever holding the whole image.

import ./tiling { Layout, Level, Tile, TileSize, bordered_side, texel_bytes }

pub fn cut<E>(
  layout: Layout,
  read_row: fn(Int, edit [u8]) fails E,
  write_tile: fn(Tile, [u8]) fails E,
) fails E {
  var texels = List.filled(layout.tile_bytes(), u8(0))
  fill_bands(layout, rows_kept: bordered_side(layout.tile_size), read_row, (edit band) => {
    while band.next_tile() is some(tile) {
      decreases (band.height - band.tile_row, band.width - band.tile_column)

      band.copy_tile(tile, edit texels)
      write_tile(tile, texels)
    }
  })
}

// Visits each row of each level, with its number. It holds so few rows that they stay in the cache.
pub fn each_row<E>(
  layout: Layout,
  read_row: fn(Int, edit [u8]) fails E,
  visit: fn(Level, Size, [u8]),
) fails E {
  fill_bands(layout, rows_kept: 2, read_row, (edit band) => {
    visit(band.level, band.rows_added - 1, band.row(band.rows_added - 1))
  })
}

// Each row goes into the finest level's band, and each pair of rows on into the next level's. A
// band is visited whenever it has gained a row.
fn fill_bands<E>(
  layout: Layout,
  rows_kept: Size,
  read_row: fn(Int, edit [u8]) fails E,
  visit: fn(edit Band) fails E,
) fails E {
  var bands = List.filled_by(layout.coarsest + 1, level => Band(layout, level, rows_kept))
  for y in 0..layout.height {
    // Whatever the caller leaves unwritten would otherwise show an earlier row.
    edit row = bands[0].add_row()
    row.fill(0)
    read_row(y, edit row)

    for level in 0..bands.size {
      visit(edit bands[level])
      if level == layout.coarsest or not bands[level].ends_a_pair() { break }
      bands.edit_two(level, level + 1, (finer, coarser) => finer.shrink_into(edit coarser))
    }
  }
}

// The latest rows of one level.
type Band {
  level: Level,
  width: Size,
  height: Size,
  tile_size: TileSize,

  // Row y is kept at y % rows.size.
  rows: List<List<u8>>,
  rows_added: Size = 0,

  // The position of the next tile to hand over.
  tile_column: Size = 0,
  tile_row: Size = 0,
} where rows.size > 0

fn Band.new(layout: Layout, level: Level, rows_kept: Size) -> Band {
  width = layout.width_at(level)
  height = layout.height_at(level)
  blank_row = List.filled(width * texel_bytes, u8(0))
  rows = List.filled(min(height, rows_kept), blank_row)
  Band { level, width, height, tile_size: layout.tile_size, rows }
}

// Returns the place for the next row, which the caller has to fill.
fn Band.add_row(edit self) -> edit [u8] {
  @rows_added += 1
  @rows[(@rows_added - 1) % @rows.size][..]
}

// Above and below the image, its edge is repeated.
fn Band.row(self, y: Int) -> [u8] { @rows[y.clamp(0, @height - 1) % @rows.size] }

// Moves on to the next tile and returns it, if all of its rows are here, including its border's.
fn Band.next_tile(edit self) -> Tile? {
  // This is why `cut`'s loop ends.
  claim if result is not none {
    old @tile_row < @height
      and (@tile_row > old @tile_row
        or (@tile_row == old @tile_row and old @tile_column < @tile_column < @width))
  }

  top = @tile_row * @tile_size
  if top >= @height or @rows_added < min(top + @tile_size + 1, @height) { return none }

  tile = Tile { level: @level, column: @tile_column, row: @tile_row }
  @tile_column += 1
  if @tile_column * @tile_size >= @width { (@tile_column, @tile_row) = (0, @tile_row + 1) }
  tile
}

fn Band.copy_tile(self, tile: Tile, edit texels: [u8]) {
  side = bordered_side(@tile_size)
  stride = side * texel_bytes
  for y in 0..side {
    row = @row(tile.row * @tile_size + y - 1)
    copy_span(row, tile.column * @tile_size - 1, edit texels[y * stride..(y + 1) * stride])
  }
}

// Fills `span` with the row's texels from `left` on, and repeats the row's ends beyond them.
fn copy_span(row: [u8], left: Int, edit span: [u8]) {
  offset = left * texel_bytes
  start = max(-offset, 0)
  end = min(span.size, row.size - offset)
  span[start..end].copy_from(row[offset + start..offset + end])
  repeat_ends(edit span, start, end)
}

// Fills the rest of `span` with the first and the last of the texels from byte `start` up to `end`.
pub fn repeat_ends(edit span: [u8], start: Size, end: Size) {
  for at in 0..start by texel_bytes { span.store_le32(at, span.load_le32(start)) }
  for at in end..span.size by texel_bytes { span.store_le32(at, span.load_le32(end - texel_bytes)) }
}

// Whether the latest row completes a row of the next level. An odd last row pairs with itself.
fn Band.ends_a_pair(self) -> Bool { @rows_added % 2 == 0 or @rows_added == @height }

fn Band.shrink_into(self, edit coarser: Band) {
  upper = coarser.rows_added * 2
  shrink_rows(@row(upper), @row(upper + 1), edit coarser.add_row())
}

// Averages each square of four texels into one. An odd last column pairs with itself.
pub simd fn shrink_rows(upper: [u8], lower: [u8], edit half: [u8]) {
  require lower.size == upper.size, upper.size <= half.size * 2

  for x in 0..upper.size / 8 {
    half.store_le32(
      x * 4,
      average(
        upper.load_le32(x * 8),
        upper.load_le32(x * 8 + 4),
        lower.load_le32(x * 8),
        lower.load_le32(x * 8 + 4),
      ),
    )
  }

  if upper.size % 8 != 0 {
    above = upper.load_le32(upper.size - texel_bytes)
    below = lower.load_le32(lower.size - texel_bytes)
    half.store_le32(half.size - texel_bytes, average(above, above, below, below))
  }
}

inline fn average(a: u32, b: u32, c: u32, d: u32) -> u32 {
  average_even_bytes(a, b, c, d) | (average_even_bytes(a >> 8, b >> 8, c >> 8, d >> 8) << 8)
}

// Averages two channels at once, in 16 bits each. A half is rounded to the even number, since
// rounding it up would make each level a little brighter than the one before.
inline fn average_even_bytes(a: u32, b: u32, c: u32, d: u32) -> u32 {
  mask: u32 = 0x00ff_00ff
  ones: u32 = 0x0001_0001
  sum = (a & mask) + (b & mask) + (c & mask) + (d & mask)
  ((sum + ones + ((sum >> 2) & ones)) >> 2) & mask
}
