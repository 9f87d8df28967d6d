// The window is the part of a skin whose samples want the same tile as the last single sample did.
// The next one is usually inside it, and then needs no lookup. Its samples are counted together,
// when it moves or closes.

import ./colors { Word }
import ./filter { one }
import ./indirection { Entry, Lookup }
import ./tiling { Layout, Level, Side, TileSize, default_tile_size, max_side }

// A skin's position in the pool, and a level just as the caller gave it.
pub data Key { skin: Size, level: Int }

// A position at the level of the tile that the window's samples get.
type Position = Int where 0 <= it <= max_side * one

// `scale` turns u or v into a position, and the window runs from `start` up to `end`.
data Axis { scale: F64, start: Position, end: Position }

pub type Window {
  // The skin and the level. In an array, they don't each take a register of the caller's loop.
  key: [Int; 2],
  axes: [Axis; 2],

  // Where the tile that the samples get starts and ends in the pool, in bytes.
  start: Size,
  end: Size,
  tile_size: TileSize,

  pub readonly lookup: Lookup,

  // The level of `lookup.best`.
  pub readonly found: Level,
  pub readonly samples: Int,
} where end == start + tiling.tile_bytes(tile_size)

pub fn Window.skin(self) -> Int { @key[0] }

// No sample is inside this one.
pub fn Window.closed() -> Window {
  Window {
    key: [0, 0],
    axes: [Axis { scale: 0.0, start: 0, end: 0 }; 2],
    start: 0,
    end: tiling.tile_bytes(1),
    tile_size: 1,
    lookup: Lookup { level: 0, index: 0, best: Entry(0, 0) },
    found: 0,
    samples: 0,
  }
}

// The window of a sample that has just been taken, at x and y in the painted image.
pub inline fn Window.around(
  layout: Layout,
  key: Key,
  lookup: Lookup,
  x: Position,
  y: Position,
) -> Window {
  found = lookup.best.level()
  span = (layout.tile_size * one) << lookup.level
  Window {
    key: [key.skin, key.level],
    axes: [axis_around(x, layout.width, span, found), axis_around(y, layout.height, span, found)],
    start: lookup.best.slot() * layout.tile_bytes(),
    end: lookup.best.slot() * layout.tile_bytes() + layout.tile_bytes(),
    tile_size: layout.tile_size,
    lookup,
    found,
    samples: 1,
  }
}

// `span` is the size of the wanted tile in the painted image, and is a power of two.
//
// Scaling by a power of two is exact, so a position comes out just as if it had been worked out in
// the painted image and then shifted. But several of the painted image's positions become one, so
// the window leaves out any that also stands for some beyond the tile or the skin.
inline fn axis_around(position: Position, side: Side, span: Int, found: Level) -> Axis {
  start = position & -span
  Axis {
    scale: F64(side) * scales[found],
    start: (start + (1 << found) - 1) >> found,
    end: min(start + span, side * one) >> found,
  }
}

const scales: List<F64> = List.filled_by(tiling.max_level + 1, level => F64(one) / F64(1 << level))

// Returns none if u or v is outside the axis, or is NaN.
inline fn Axis.position_of(self, fraction: F64) -> Position? {
  position = (fraction * @scale).to_int_clamped()
  if @start <= position < @end { position } else { none }
}

// Takes and counts a sample, or returns none if it's outside the window. `texels` is all of the
// pool's tiles.
pub inline fn Window.sample(edit self, texels: [u8], key: Key, u: F64, v: F64) -> Word? {
  require @end <= texels.size

  if key.skin != @key[0] or key.level != @key[1] { return none }
  x = try @axes[0].position_of(u)
  y = try @axes[1].position_of(v)
  @samples += 1

  // The usual size gets its own copy of the code, with the strides built in.
  if @tile_size == default_tile_size {
    color_at(texels, @start, default_tile_size, x, y)
  } else {
    color_at(texels, @start, @tile_size, x, y)
  }
}

inline fn color_at(texels: [u8], start: Size, tile_size: TileSize, x: Size, y: Size) -> Word {
  tile = texels[start..start + tiling.tile_bytes(tile_size)]
  at = filter.first_texel(tile_size, x, y)
  for corner in 0..4 {
    filter.prefetch_corner(tile, at, filter.stride_of(tile_size), corner)
  }

  filter.color_in_tile(tile, tile_size, x, y)
}
