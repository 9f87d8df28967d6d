// The window is the part of a skin whose samples want the same tile as the last single sample did.
// The next one is usually inside it, and then needs no lookup. Its samples are counted together,
// when it moves or closes.

part proofs/window

import ./colors { Word }
import ./filter { fraction_bits, one }
import ./indirection { Entry, Lookup, Table }
import ./rules { bytes_in_slot }
import ./tiling { Layout, Level, Side, TileSize, default_tile_size, max_side, tile_along }

// A skin's position in the pool, and a level just as the caller gave it.
pub data Key { skin: Size, level: Int }

// A position at the level of the tile that the window's samples get.
type Position = Int where 0 <= it <= max_side * one

// `scale` turns u or v into a position, and the window runs from `start` up to `end`.
data Axis { scale: F64, start: Position, end: Position }

pub type Window {
  // The skin and the level. In an array, they don't each take a register of the caller's loop.
  key: [Int; 2],
  axes: [Axis; 2],

  // Where the tile that the samples get starts and ends in the pool, in bytes.
  start: Size,
  pub readonly end: Size,
  tile_size: TileSize,

  pub readonly lookup: Lookup,

  // The level of `lookup.best`.
  pub readonly found: Level,
  pub readonly samples: Int,
} where end == start + tiling.tile_bytes(tile_size)

pub spec fn Window.is_open(self) -> Bool { @axes[0].start < @axes[0].end }

// What the window remembers is what a lookup in `table` would give now, anywhere inside it.
pub spec fn Window.is_current(self, table: Table) -> Bool {
  layout = table.layout
  @lookup.level == @key[1].clamp(0, layout.coarsest)
    and @found == @lookup.best.level()
    and @tile_size == layout.tile_size
    and @start == @lookup.best.slot() * layout.tile_bytes()
    and @axes[0].fits(layout.width, @found)
    and @axes[1].fits(layout.height, @found)
    and has_one_lookup(table, @lookup, @axes[0], @axes[1])
}

spec fn has_one_lookup(table: Table, lookup: Lookup, across: Axis, down: Axis) -> Bool {
  opaque
  every x: Position {
    every y: Position {
      if across.has(x, lookup.best.level()) and down.has(y, lookup.best.level()) {
        table.gives(lookup, x >> fraction_bits, y >> fraction_bits)
      }
    }
  }
}

spec fn Axis.fits(self, side: Side, found: Level) -> Bool {
  identical(@scale, F64(side) * scales[found]) and @end <= (side * one) >> found
}

// `position` is in the painted image.
spec fn Axis.has(self, position: Int, found: Level) -> Bool { @start <= position >> found < @end }

// Scaling by a power of two is exact, so a position comes out just as if it had been worked out in
// the painted image and then shifted. The prover can't show that, so it's a condition of the claims
// that need it.
pub spec fn scales_exactly(fraction: F64, side: Side) -> Bool {
  every found in 0..tiling.max_level + 1 {
    position = (fraction * (F64(side) * scales[found])).to_int_clamped()
    if 0 <= position < (side * one) >> found {
      position == filter.position_of(fraction, side) >> found
    }
  }
}

pub proof fn scaling_is_always_exact(fraction: F64, side: Side) {
  tested claim scales_exactly(fraction, side)
}

pub fn Window.skin(self) -> Int { @key[0] }

// No sample is inside this one.
pub fn Window.closed() -> Window {
  claim not result.is_open()

  Window {
    key: [0, 0],
    axes: [Axis { scale: 0.0, start: 0, end: 0 }; 2],
    start: 0,
    end: tiling.tile_bytes(1),
    tile_size: 1,
    lookup: Lookup { level: 0, index: 0, best: Entry(0, 0) },
    found: 0,
    samples: 0,
  }
}

// The window of a sample that has just been taken, at x and y in the painted image.
pub inline fn Window.around(
  layout: Layout,
  key: Key,
  lookup: Lookup,
  x: Position,
  y: Position,
) -> Window {
  claim result.skin() == key.skin and result.found == lookup.best.level()
  claim every table: Table {
    if table.layout == layout
        and lookup.level == key.level.clamp(0, layout.coarsest)
        and table.gives(lookup, x >> fraction_bits, y >> fraction_bits) {
      result.is_current(table)
    }
  }

  found = lookup.best.level()
  Window {
    key: [key.skin, key.level],
    axes: [
      axis_around(x, layout.width, layout.tile_size, lookup.level, found),
      axis_around(y, layout.height, layout.tile_size, lookup.level, found),
    ],
    start: lookup.best.slot() * layout.tile_bytes(),
    end: lookup.best.slot() * layout.tile_bytes() + layout.tile_bytes(),
    tile_size: layout.tile_size,
    lookup,
    found,
    samples: 1,
  }
}

// Several of the painted image's positions become one at level `found`, so the window leaves out
// any that also stands for some beyond the wanted tile or the skin.
inline fn axis_around(
  position: Position,
  side: Side,
  tile_size: TileSize,
  wanted: Level,
  found: Level,
) -> Axis {
  claim result.fits(side, found)
  claim every other: Position {
    if result.has(other, found) {
      tile_along(other >> fraction_bits, tile_size, wanted)
        == tile_along(position >> fraction_bits, tile_size, wanted)
    }
  } by {
    span_is_one_tile(position, other, tile_size, wanted)
  }

  span = span_of(tile_size, wanted)
  start = position & -span
  Axis {
    scale: F64(side) * scales[found],
    start: (start + (1 << found) - 1) >> found,
    end: min(start + span, side * one) >> found,
  }
}

// The size of a tile in the painted image, which is a power of two.
inline fn span_of(tile_size: TileSize, level: Level) -> Int { (tile_size * one) << level }

const scales: List<F64> = List.filled_by(tiling.max_level + 1, level => F64(one) / F64(1 << level))

// Returns none if u or v is outside the axis, or is NaN.
inline fn Axis.position_of(self, fraction: F64) -> Position? {
  position = (fraction * @scale).to_int_clamped()
  if @start <= position < @end { position } else { none }
}

// Takes and counts a sample, or returns none if it's outside the window. `texels` is all of the
// pool's tiles.
pub inline fn Window.sample(edit self, texels: [u8], key: Key, u: F64, v: F64) -> Word? {
  require @end <= texels.size
  claim identical(self, Window { ..old self, samples: @samples })
  claim if result is not none { @is_open() and @skin() == key.skin }
  claim every table: Table {
    if result is some(color)
        and @is_current(table)
        and scales_exactly(u, table.layout.width)
        and scales_exactly(v, table.layout.height) {
      rules.is_right(table, texels, u, v, key.level, @found, colors.color_of(color).bytes())
    }
  } by {
    if result is some(color) {
      x = filter.position_of(u, table.layout.width)
      y = filter.position_of(v, table.layout.height)
      prove @axes[0].position_of(u) == x >> @found and @axes[1].position_of(v) == y >> @found
      prove @axes[0].has(x, @found) and @axes[1].has(y, @found)
      unfold has_one_lookup(table, @lookup, @axes[0], @axes[1])
      prove table.gives(@lookup, x >> fraction_bits, y >> fraction_bits)
      rules.word_has_channels(color)
      unfold bytes_in_slot(texels, @tile_size, @lookup.best.slot())
      rules.best_tile_is_right(
        table,
        texels,
        x,
        y,
        @lookup.level,
        @lookup.best,
        colors.color_of(color).bytes(),
      )
    }
  }

  if key.skin != @key[0] or key.level != @key[1] { return none }
  x = try @axes[0].position_of(u)
  y = try @axes[1].position_of(v)
  @samples += 1

  // The usual size gets its own copy of the code, with the strides built in.
  if @tile_size == default_tile_size {
    color_at(texels, @start, default_tile_size, x, y)
  } else {
    color_at(texels, @start, @tile_size, x, y)
  }
}

inline fn color_at(texels: [u8], start: Size, tile_size: TileSize, x: Size, y: Size) -> Word {
  tile = texels[start..start + tiling.tile_bytes(tile_size)]
  at = filter.first_texel(tile_size, x, y)
  for corner in 0..4 {
    filter.prefetch_corner(tile, at, filter.stride_of(tile_size), corner)
  }

  filter.color_in_tile(tile, tile_size, x, y)
}
