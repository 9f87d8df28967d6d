// Storage that writes only part of a tile.

import skins { Color, Layout, Pool, Sample, Storage, Tile }

const tile_size = 4
const tile_bytes = 144

type Offset = Int where 0 <= it <= tile_bytes

// A skin of one tile, which writes `paint` to its first bytes.
data Patchy { paint: u8, end: Offset = tile_bytes }

Patchy is Storage {
  fn layout(self) -> Layout { Layout(tile_size, tile_size, tile_size) }

  fn read_tile(edit self, _tile: Tile, edit texels: [u8]) { texels[..@end].fill(@paint) }
}

test "the half of a tile that a read leaves unwritten is 0, and not another skin's paint" {
  var pool = Pool<Patchy>.new(200, tile_size)
  _ = pool.add(Patchy { paint: 200 })
  skin = pool.add(Patchy { paint: 7, end: 72 })
  expect pool.sample(skin, 0.125, 0.125).color == Color { r: 7, g: 7, b: 7, a: 7 }
  expect pool.sample(skin, 0.125, 0.875).color == Color { r: 0, g: 0, b: 0, a: 0 }
}

data Unreadable {}

// One read. It writes `paint` between two offsets, and may then fail.
data Stroke { paint: u8, ends: [Offset; 2], is_broken: Bool }

fn Stroke.write(self, edit texels: [u8]) {
  texels[min(@ends[0], @ends[1])..max(@ends[0], @ends[1])].fill(@paint)
}

// A skin of two finest tiles, whose reads are `strokes` in turn, starting with the coarsest tile.
// If `pads` is true it writes its own zeros first.
data Scripted { strokes: [Stroke; 4], pads: Bool, reads: Size = 0 }

Scripted is Storage {
  fn layout(self) -> Layout { Layout(2 * tile_size, tile_size, tile_size) }

  fn read_tile(edit self, _tile: Tile, edit texels: [u8]) fails Unreadable {
    stroke = @strokes[@reads % @strokes.size]
    @reads += 1
    if @pads { texels.fill(0) }
    stroke.write(edit texels)
    if stroke.is_broken { fail Unreadable {} }
  }
}

// Adds each skin and draws it for a few frames, and returns all the samples. They're at the texels'
// corners, so they take in the borders too.
fn draw(scripts: [[Stroke; 4]], pads: Bool) -> List<Sample> {
  var pool = Pool<Scripted>.new(scripts.size + 2, tile_size), samples = List<Sample>()
  for strokes in scripts {
    skin = pool.add(Scripted { strokes, pads }) catch _ { continue }
    for _ in 0..3 {
      for x in 0..=2 * tile_size {
        for y in 0..=tile_size {
          samples.push(pool.sample(skin, F64(x) / F64(2 * tile_size), F64(y) / F64(tile_size)))
        }
      }

      _ = pool.end_frame(budget: 2) catch _ {}
    }
  }

  samples
}

test "any byte that a read leaves unwritten is 0, whatever was read or failed before" (
  scripts: [[Stroke; 4]; 3],
) {
  expect draw(scripts, pads: false) == draw(scripts, pads: true)
}
