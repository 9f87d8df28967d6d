import ./plain

test "a tile gives the whole image's color everywhere, even across its edges" (seed: u8) {
  image = plain.noise(7, 5, seed)
  tile_size = each(1, 2, 4)
  for y in 0..5 * 256 by 85 {
    for x in 0..7 * 256 by 51 {
      tile = image.bordered_tile(x / 256 / tile_size, y / 256 / tile_size, tile_size)
      color = color_in_tile(tile, tile_size, x, y)
      expect color.le_bytes() == image.bilinear(F64(x) / 256.0, F64(y) / 256.0)
    }
  }
}

test "a texel's center has just that texel's color" {
  image = plain.noise(4, 4, seed: 1)
  (x, y) = (each(0..4), each(0..4))
  color = color_in_tile(image.bordered_tile(0, 0, 4), 4, x * 256 + 128, y * 256 + 128)
  expect color.le_bytes() == image.at(x, y)
}

test "no channel spills into another" (texels: [plain.Texel; 4], right: u8, down: u8) {
  image = plain.Image { width: 2, height: 2, texels: texels.list() }
  (x, y) = (128 + Int(right), 128 + Int(down))
  color = color_in_tile(image.bordered_tile(0, 0, 2), 2, x, y)
  expect color.le_bytes() == image.bilinear(F64(x) / 256.0, F64(y) / 256.0)
}
