import random
import ./plain

test "a block's positions are the same as single ones" (fraction: F64, side: Side) {
  odd = [0.0, -0.0, 1.0, 0.5, 1.0 - F64.epsilon(), -1.0, 1e300, F64.infinity(), 0.0 / 0.0, fraction]
  fractions = List.filled_by(lanes, k => odd.get(k) else (fraction + F64(k) / 17.0))
  width = each(side, 1 << 22, (1 << 22) + 1, tiling.max_side)
  for k, position in positions_of(fractions, width) {
    expect Int(position) == filter.position_of(fractions[k], width)
  }
}

// The proofs take this as given for a side of over 2^22 texels.
test "and on either side of where one position ends and the next starts" (side: Side, seed: u32) {
  width = each(side, 1 << 22, (1 << 22) + 1, tiling.max_side - 1, tiling.max_side)
  end = width * one
  for edge in [0, 1, Int(seed) % end, 1 << 30, 1 << 31, end - 1, end] {
    var fraction = F64(edge) / F64(end)
    for _ in 0..lanes / 2 { fraction = fraction.nextafter(-F64.infinity()) }
    var fractions = [0.0; lanes]
    for edit next in fractions {
      next = fraction
      fraction = fraction.nextafter(F64.infinity())
    }

    for k, position in positions_of(fractions, width) {
      expect Int(position) == filter.position_of(fractions[k], width)
    }
  }
}

test "a block's colors are the whole image's" (seed: u8) {
  (tile_size, level) = (each(1, 4), each(0, 3, 20))
  image = plain.noise(tile_size * 3, tile_size * 3, seed)

  // The positions are anywhere in the middle tile.
  span = (tile_size * one) << level
  var rng = random.new(seed), xs = [u32(0); lanes], ys = [u32(0); lanes], rgba = [u8(0); lanes * 4]
  for k in 0..lanes {
    (xs[k], ys[k]) = (u32(span + rng.below(span)), u32(span + rng.below(span)))
  }

  expect outside_tile(xs, ys, xs[0], ys[0], u32(span - 1)) == 0

  // The tile is in the second slot of two.
  texels = image.bordered_tile(0, 2, tile_size) + image.bordered_tile(1, 1, tile_size)
  Spots { offsets, details } = spots_in_tile(texels.size / 8, tile_size, level, xs, ys)
  below = texels[(tile_size + 2) * 4..]
  blend(texels, below, u32(below.size / 4 - 2), offsets, details, edit rgba)
  texel = F64(one << level)
  for k in 0..lanes {
    expect rgba[k * 4..k * 4 + 4] == image.bilinear(F64(xs[k]) / texel, F64(ys[k]) / texel)
    expect level_of(details[k]) == level
  }
}

test "one position that's just over an edge splits a block" {
  inside = [u32(8 * one - 1); lanes]
  var strays = copy inside
  lane = each(0..lanes)
  strays[lane] = each(4 * one - 1, 8 * one)
  for (xs, ys) in [(strays, inside), (inside, strays)] {
    expect outside_tile(xs, ys, inside[0], inside[0], 4 * one - 1) == u16(1 << lane)
  }
}
