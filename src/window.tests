import random
import ./plain

fn window_at(layout: Layout, level: Level, found: Level, x: Int, y: Int) -> Window {
  lookup = Lookup { level, index: 0, best: Entry(found, 1) }
  Window.around(layout, Key { skin: 3, level }, lookup, x, y)
}

// Judges the window by positions in the painted image, as a sample without one works them out.
fn expect_exact_axis(side: Side, tile_size: TileSize, seed: Int) {
  layout = Layout(side, 1, tile_size)
  var rng = random.new(seed)
  level = rng.below(layout.coarsest + 1)
  found = level + rng.below(layout.coarsest - level + 1)
  span = (tile_size * one) << level
  for x in [0, rng.below(side * one), side * one - 1] {
    axis = window_at(layout, level, found, x, 0).axes[0]
    start = x / span * span
    var fractions: List<F64> = [0.0 / 0.0, -0.0, -1e-300, -1.0, 1.0, 1e300, F64.infinity()]
    for edge in [start, x, start + span, side * one] {
      for step in [-(1 << found), -1, 0, 1] {
        fraction = F64(edge + step) / F64(side * one)
        fractions.extend([fraction.nextafter(-1.0), fraction, fraction.nextafter(2.0)])
      }
    }

    for fraction in fractions {
      exact = filter.position_of(fraction, side)
      if axis.position_of(fraction) is some(position) {
        expect exact / span == x / span and position == exact >> found
      } else if found == level
          and 0.0 <= fraction < 1.0
          and exact >> found < (side * one) >> found {
        expect exact / span != x / span
      }
    }
  }
}

test "a window has just its tile's positions, however coarse the fallback" (side: Side, seed: u8) {
  expect_exact_axis(each(side, 1000, max_side - 1, max_side), each(1, 128, 4096), seed)
}

test "a window gives its tile's colors, and counts only the samples that it takes" {
  tile_size = each(2, default_tile_size)
  image = plain.noise(tile_size * 2, tile_size, seed: 1)
  texels = image.bordered_tile(0, 0, tile_size) + image.bordered_tile(1, 0, tile_size)
  var window = window_at(Layout(image.width, image.height, tile_size), 0, 0, tile_size * one, 0)
  key = Key { skin: 3, level: 0 }
  for (u, v) in [(0.5, 0.0), (0.71, 0.37), (0.9999, 0.9999)] {
    color = image.bilinear(u * F64(image.width), v * F64(image.height))
    expect window.sample(texels, key, u, v) == color.load_le32(0)
  }

  expect window.sample(texels, key, 0.4999, 0.5) is none
  expect window.sample(texels, Key { ..key, skin: 2 }, 0.7, 0.5) is none
  expect window.sample(texels, Key { ..key, level: 1 }, 0.7, 0.5) is none
  expect window.samples == 4
}
