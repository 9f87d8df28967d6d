import random
import ./plain

test "a block's positions are the same as single ones" (fraction: F64, side: Side) {
  odd = [0.0, -0.0, 1.0, 0.5, 1.0 - F64.epsilon(), -1.0, 1e300, F64.infinity(), 0.0 / 0.0, fraction]
  fractions = List.filled_by(lanes, k => odd.get(k) else (fraction + F64(k) / 17.0))
  width = each(side, tiling.max_side)
  for k, position in positions_of(fractions, width) {
    expect Int(position) == filter.position_of(fractions[k], width)
  }
}

test "a block's colors are the whole image's" (seed: u8) {
  (tile_size, level) = (each(1, 4), each(0, 3, 20))
  image = plain.noise(tile_size * 3, tile_size * 3, seed)

  // The positions are anywhere in the middle tile.
  span = (tile_size * one) << level
  var rng = random.new(seed), xs = [u32(0); lanes], ys = [u32(0); lanes], rgba = [u8(0); lanes * 4]
  for k in 0..lanes {
    (xs[k], ys[k]) = (u32(span + rng.below(span)), u32(span + rng.below(span)))
  }

  expect share_a_tile(xs, ys, tile_size << level)

  colors_in_tile(image.bordered_tile(1, 1, tile_size), tile_size, level, xs, ys, edit rgba)
  texel = F64(one << level)
  for k in 0..lanes {
    expect rgba[k * 4..k * 4 + 4] == image.bilinear(F64(xs[k]) / texel, F64(ys[k]) / texel)
  }
}

test "one position that's just over an edge splits a block" {
  inside = [u32(8 * one - 1); lanes]
  var strays = copy inside
  strays[each(0..lanes)] = each(4 * one - 1, 8 * one)
  expect not share_a_tile(strays, inside, 4) and not share_a_tile(inside, strays, 4)
}
