import random
import ./plain

fn pack_image(image: plain.Image, tile_size: TileSize) -> PackedLevel {
  var level = PackedLevel(image.width, image.height, tile_size)
  var row = List.filled(image.width * 4, u8(0))
  for y in 0..image.height {
    image.read_row(y, edit row)
    level.write_row(y, row)
  }

  level
}

fn expect_span(level: PackedLevel, image: plain.Image, start: Int, end: Int, y: Int) {
  var span = List.filled((end - start) * 4, u8(7))
  level.read_span(start, y, edit span)
  for x in start..end { expect span.chunk(x - start, 4) == image.at(x, y) }
}

test "any span reads back as it was written" (width: u8, height: u8, seed: u8) {
  image = plain.noise(Int(width) / 2 + 1, Int(height) / 6 + 1, seed)
  level = pack_image(image, tile_size: each(1, 4, 32))
  var rng = random.new(seed)
  for y in 0..image.height {
    start = rng.below(image.width)
    expect_span(level, image, 0, image.width, y)
    expect_span(level, image, start, start + rng.below(image.width - start + 1), y)
  }
}

fn opaque_noise() -> plain.Image {
  var image = plain.noise(53, 34, seed: 1)
  for edit texel in image.texels { texel[3] = 255 }
  image
}

test "an opaque image takes three bytes a texel" {
  level = pack_image(opaque_noise(), tile_size: 32)
  expect level.colors.size == 53 * 34 * 3 and level.transparency.is_empty()
}

test "one texel that isn't quite opaque is kept, and the others stay opaque" {
  var image = opaque_noise()
  image.texels[each(31, 32) * 53 + each(0..53)][3] = 254
  level = pack_image(image, tile_size: 32)
  for y in 30..34 { expect_span(level, image, 0, 53, y) }
}
