// How a skin is divided into levels and tiles.

part proofs/tiling

// The limits keep a level in 5 bits of a table entry, and any pool's size in bytes in a Size.
pub const max_side = 1 << 24
pub const max_level = 24
pub const max_tile_size = 4096

pub const default_tile_size = 128

// A skin's tiles are numbered from its coarsest.
pub const coarsest_index = 0

// A texel is a byte each of red, green, blue and alpha.
pub const texel_bytes = 4

// A skin's width or height, in texels.
pub type Side = Int where 1 <= it <= max_side

// A tile's width and height, in texels, without its border.
pub type TileSize = Int where 1 <= it <= max_tile_size and it.is_power_of_two()

// Level 0 is the image as it was painted, and each level after it is half as wide and half as high.
pub type Level = Int where 0 <= it <= max_level

pub data Tile { level: Level, column: Int, row: Int }

// The tile of the next level that covers this one.
pub fn Tile.parent(self) -> Tile {
  require @level < max_level

  Tile { level: @level + 1, column: @column / 2, row: @row / 2 }
}

// A tile covers itself, and the finer tiles that lie inside it.
pub spec fn Tile.covers(self, other: Tile) -> Bool {
  opaque
  other.level <= @level
    and other.column >> (@level - other.level) == @column
    and other.row >> (@level - other.level) == @row
}

// All of the coarser levels together never have more tiles than the largest skin has texels.
type FirstIndex = Int where 0 <= it <= max_side * max_side

// The tiles of one level. `first` is the index of the one at the top left.
pub data Grid { columns: Side, rows: Side, first: FirstIndex }

pub type Layout {
  pub readonly width: Side,
  pub readonly height: Side,
  pub readonly tile_size: TileSize,

  // The first level that fits in a single tile.
  pub readonly coarsest: Level,

  // The number of tiles in all of the levels together.
  pub readonly tile_count: Size,

  grids: [Grid; max_level + 1],
}
  // Each level has just the tiles that it takes to cover the skin, and the coarsest has one.
  claim every level in 0..@coarsest + 1 {
    @grids[level].columns == tile_along(@width - 1, @tile_size, level) + 1
      and @grids[level].rows == tile_along(@height - 1, @tile_size, level) + 1
  }
  claim @grids[@coarsest] == Grid { columns: 1, rows: 1, first: 0 }
  // Each level's indexes follow those of the next coarser one.
  claim every level in 0..@coarsest { @grids[level].first == @grids[level + 1].end() }
  claim @tile_count == @grids[0].end()

// The column or row of the tiles at `level` that has a column or row of the painted image.
pub spec fn tile_along(texel: Int, tile_size: TileSize, level: Level) -> Int {
  (texel / tile_size) >> level
}

spec fn Grid.end(self) -> Int { @first + @rows * @columns }

// The tile at `level` that covers the painted image's texel at x and y.
pub spec fn Layout.covering(self, level: Level, x: Size, y: Size) -> Tile {
  Tile { level, column: tile_along(x, @tile_size, level), row: tile_along(y, @tile_size, level) }
}

pub fn Layout.coarsest_tile(self) -> Tile { Tile { level: @coarsest, column: 0, row: 0 } }

// What `index_of` returns.
pub spec fn Layout.index(self, tile: Tile) -> Int {
  grid = @grids[tile.level]
  grid.first + tile.row * grid.columns + tile.column
}

pub fn Layout.new(width: Side, height: Side, tile_size: TileSize = default_tile_size) -> Layout {
  claim result.width == width and result.height == height and result.tile_size == tile_size

  coarsest = max((width - 1) / tile_size, (height - 1) / tile_size).bit_width()
  var grids = [Grid { columns: 1, rows: 1, first: 0 }; max_level + 1], tile_count = 0
  for level in reverse 0..coarsest + 1 {
    invariant every done in level..coarsest + 1 {
      grids[done].columns == tile_along(width - 1, tile_size, done) + 1
        and grids[done].rows == tile_along(height - 1, tile_size, done) + 1
        and grids[done].first == if done == coarsest { 0 } else { grids[done + 1].end() }
    }

    invariant tile_count == if level > coarsest { 0 } else { grids[level].end() }

    columns = (((width - 1) / tile_size) >> level) + 1
    rows = (((height - 1) / tile_size) >> level) + 1
    grids[level] = Grid { columns, rows, first: tile_count }
    tile_count += columns * rows
  }

  Layout { width, height, tile_size, coarsest, tile_count, grids }
}

// A level's size is rounded up, so that each texel lies wholly inside one of the next level's.
pub fn Layout.width_at(self, level: Level) -> Side { ((@width - 1) >> level) + 1 }
pub fn Layout.height_at(self, level: Level) -> Side { ((@height - 1) >> level) + 1 }

// The level to ask for when a pixel spans `du` of the skin's width and `dv` of its height. It's the
// coarsest whose texels are no larger than the pixel's longer side, or else 0.
pub fn Layout.level_for(self, du: F64, dv: F64) -> Level {
  across = (du.abs() * F64(@width)).to_int_clamped(1, max_side)
  down = (dv.abs() * F64(@height)).to_int_clamped(1, max_side)
  min(max(across, down).bit_width() - 1, @coarsest)
}

pub fn Layout.grid(self, level: Level) -> Grid { @grids[level] }

pub fn Layout.has(self, tile: Tile) -> Bool {
  grid = @grid(tile.level)
  tile.level <= @coarsest and 0 <= tile.column < grid.columns and 0 <= tile.row < grid.rows
}

// Numbers the tiles from 0, starting with the coarsest and going row by row through each level.
pub fn Layout.index_of(self, tile: Tile) -> Size {
  require @has(tile)
  claim result == @index(tile)

  grid = @grid(tile.level)
  grid.first + tile.row * grid.columns + tile.column
}

// The index of the tile at `level` that covers the painted image's texel at x and y.
pub inline fn Layout.index_at(self, level: Level, x: Size, y: Size) -> Size {
  require level <= @coarsest, x < @width, y < @height
  claim @has(@covering(level, x, y)) and result == @index(@covering(level, x, y))

  grid = @grid(level)
  shift = level + @tile_size.trailing_zeros()
  proof {
    shift_finds_tile(x, @tile_size, level)

    // The same goes for the row.
    shift_finds_tile(y, @tile_size, level)

    // Without this, the proof takes a long search.
    texel_is_covered(self, level, x, y)
  }

  grid.first + (y >> shift) * grid.columns + (x >> shift)
}

pub fn Layout.tile_at(self, index: Size) -> Tile {
  require index < @tile_count
  claim @has(result) and @index(result) == index

  level = @grids.find_where(grid => grid.first <= index) else panic("the coarsest grid starts at 0")
  grid = @grid(level)
  offset = index - grid.first
  Tile { level, column: offset % grid.columns, row: offset / grid.columns }
}

// The size of one stored tile.
pub fn Layout.tile_bytes(self) -> Size { tile_bytes(@tile_size) }

// A stored tile has a border of one texel on each side, which is copied from its neighbors in the
// skin. So a sample can blend across a tile's edge without reading any other tile.
pub fn bordered_side(tile_size: TileSize) -> Size { tile_size + 2 }

pub fn tile_bytes(tile_size: TileSize) -> Size {
  bordered_side(tile_size) * bordered_side(tile_size) * texel_bytes
}
