// The plain version that the tests compare against. It keeps whole images and has no tiles, and it
// calls none of the package's code.

import random

pub type Texel = [u8; 4]
pub data Image { width: Int, height: Int, texels: List<Texel> }

// Random texels, so that reading a wrong one shows.
pub fn noise(width: Int, height: Int, seed: Int) -> Image {
  var rng = random.new(seed)
  texels = List.filled_by(width * height, _ => texel_by(_ => rng.below(256)))
  Image { width, height, texels }
}

fn texel_by(channel: fn(Int) -> Int) -> Texel {
  [u8(channel(0)), u8(channel(1)), u8(channel(2)), u8(channel(3))]
}

// Beyond the image, its edge is repeated.
pub fn Image.at(self, x: Int, y: Int) -> Texel {
  @texels[y.clamp(0, @height - 1) * @width + x.clamp(0, @width - 1)]
}

pub fn Image.read_row(self, y: Int, edit row: [u8]) {
  for x in 0..@width { row[x * 4..x * 4 + 4].copy_from(@at(x, y)) }
}

fn Image.halved(self) -> Image {
  width = (@width + 1) / 2
  height = (@height + 1) / 2
  var texels = List<Texel>()
  for y in 0..@height by 2 {
    for x in 0..@width by 2 {
      square = [@at(x, y), @at(x + 1, y), @at(x, y + 1), @at(x + 1, y + 1)]
      texels.push(texel_by(channel => quarter(square.sum(texel => Int(texel[channel])))))
    }
  }

  Image { width, height, texels }
}

fn quarter(sum: Int) -> Int {
  sum.mul_div(1, 4, :half_even) else panic("a sum of bytes is small")
}

// The image and its halvings, down to the first that fits in a tile.
pub fn Image.levels(self, tile_size: Int) -> List<Image> {
  var levels: List<Image> = [self]
  while levels.last() is some(last) and max(last.width, last.height) > tile_size {
    levels.push(last.halved())
  }

  levels
}

// The bytes of a tile and the texels around it.
pub fn Image.bordered_tile(self, column: Int, row: Int, tile_size: Int) -> List<u8> {
  var bytes = List<u8>()
  for y in -1..=tile_size {
    for x in -1..=tile_size {
      bytes.extend(@at(column * tile_size + x, row * tile_size + y))
    }
  }

  bytes
}

// The blend of the four texels whose centers are nearest to x and y, which are in texels. The
// position is first rounded down to a 256th of a texel, and the answer to the nearest byte.
pub fn Image.bilinear(self, x: F64, y: F64) -> Texel {
  (left, right_weight) = whole_and_fraction(x - 0.5)
  (top, lower_weight) = whole_and_fraction(y - 0.5)
  texel_by(channel => {
    var sum = 0.0
    for (row, row_weight) in [(top, 1.0 - lower_weight), (top + 1, lower_weight)] {
      for (column, weight) in [(left, 1.0 - right_weight), (left + 1, right_weight)] {
        sum += F64(@at(column, row)[channel]) * weight * row_weight
      }
    }

    whole(sum.round())
  })
}

fn whole_and_fraction(x: F64) -> (Int, F64) {
  rounded = (x * 256.0).floor() / 256.0
  (whole(rounded), rounded - rounded.floor())
}

pub fn whole(x: F64) -> Int {
  x.floor().to_int() else panic("a position is a small number")
}
