// Virtual textures: enormous painted skins, sampled through a small pool of tiles.

pub module

import ./src/colors
import ./src/cutter
import ./src/storage
import ./src/tiling

pub type Grid = tiling.Grid

pub type Color = colors.Color
pub type Side = tiling.Side
pub type TileSize = tiling.TileSize
pub type Level = tiling.Level
pub type Tile = tiling.Tile
pub type Layout = tiling.Layout
pub type SimulatedStorage = storage.SimulatedStorage
pub trait Storage = storage.Storage

// Cuts an image into tiles at every level. It calls `read_row` for each row in turn, from the top,
// and `write_tile` for each tile as soon as it's complete. Both are RGBA bytes. It never holds more
// than about two rows of tiles, so the image can be far larger than memory.
pub fn cut<E>(
  layout: Layout,
  read_row: fn(Int, edit [u8]) fails E,
  write_tile: fn(Tile, [u8]) fails E,
) fails E {
  cutter.cut(layout, read_row, write_tile)
}
