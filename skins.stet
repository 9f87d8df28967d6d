// Virtual textures: enormous painted skins, sampled through a small pool of tiles.

pub module

import ./src/layout

pub type Grid = layout.Grid

pub type Side = layout.Side
pub type TileSize = layout.TileSize
pub type Level = layout.Level
pub type Tile = layout.Tile
pub type Layout = layout.Layout
