// Previews a serpent's 268 MB skin through a pool of 4 MB, first whole and then close up. It makes
// that cut twice, with ordinary frames and then with gradual ones.
//
// It saves some of the frames in serpent.bmp, one below another. The left of each is the preview,
// and the right is the level that each pixel came from, from red for the finest to violet.

import io
import skins { Color, Layout, Pool, SimulatedStorage, Skin }
import ./bitmap
import ./serpent

const slots = 64
const budget = 6
const screen_width = 720
const screen_height = 280

// The rows between one frame and the next in the picture.
const gap = 8

const background = Color { r: 18, g: 20, b: 30 }

const level_colors = [
  0xe6194b, 0xf58231, 0xffe119, 0xbfef45, 0x3cb44b, 0x42d4f4, 0x4363d8, 0x5030b0, 0x911eb4,
]

// The scene's x runs from 0 to 1, and the screen shows `width` of it.
data Camera { x: F64, y: F64, width: F64 }

const whole_body = Camera { x: 0.5, y: 0.0, width: 1.0 }
const close_up = Camera { x: 0.897, y: -0.007, width: 0.11 }

fn main() {
  layout = Layout(2048 * serpent.length, 2048)
  Console.print("{layout.tile_count} tiles in storage, {slots} slots, {budget} loads a frame")

  var pixels = List<Color>()
  for (kind, gradually) in [("ordinary", false), ("gradual", true)] {
    // Each kind has a pool of its own, so that both start the close-up from the same tiles.
    var pool = Pool<SimulatedStorage>.new(slots)
    skin = pool.add(paint(layout))
    Console.print("whole body")
    wide = preview(edit pool, skin, whole_body, gradually: false)
    if pixels.is_empty() { pixels.append(wide) }

    Console.print("close-up, in {kind} frames")
    pixels.append(preview(edit pool, skin, close_up, gradually))
  }

  io.save("serpent.bmp", bitmap.encode(pixels, screen_width * 2))
  Console.print("saved serpent.bmp")
}

fn paint(layout: Layout) -> SimulatedStorage {
  texel = 1.0 / F64(layout.height)
  SimulatedStorage.paint(layout, (x, y) => serpent.color_at(F64(x) * texel, F64(y) * texel))
}

// Draws frames until nothing more is loaded, and returns the pixels of the first, second and last.
fn preview(
  edit pool: Pool<SimulatedStorage>,
  skin: Skin,
  camera: Camera,
  gradually: Bool,
) -> List<Color> {
  var kept = List<Color>(), frame = 1
  loop {
    pixels = draw(edit pool, skin, camera)
    report = pool.end_frame(budget, gradually)
    Console.print("  frame {frame}: {report.missing} tiles missing, {report.loaded} loaded")
    if frame <= 2 or report.loaded == 0 {
      kept.append(pixels)
      kept.grow_by(screen_width * 2 * gap, background)
    }

    if report.loaded == 0 { return kept }
    frame += 1
  }
}

fn draw(edit pool: Pool<SimulatedStorage>, skin: Skin, camera: Camera) -> List<Color> {
  var pixels = List.filled(screen_width * 2 * screen_height, background)
  step = camera.width / F64(screen_width)
  for row in 0..screen_height {
    for column in 0..screen_width {
      x = camera.x + F64(column - screen_width / 2) * step
      y = camera.y + F64(row - screen_height / 2) * step
      (u, v) = serpent.surface_at(x, y) else continue

      // The neighboring pixels tell how much skin this one covers. At the outline, there's only
      // skin on one side.
      (next_u, _) =
        serpent.surface_at(x + step, y) else serpent.surface_at(x - step, y) else continue
      (_, next_v) =
        serpent.surface_at(x, y + step) else serpent.surface_at(x, y - step) else continue
      level = pool.layout(skin).level_for(next_u - u, next_v - v)

      sample = pool.sample(skin, u, v, level)
      at = row * screen_width * 2 + column
      pixels[at] = serpent.lit(sample.color, v)
      pixels[at + screen_width] = from_hex(level_colors[sample.level])
    }
  }

  pixels
}

fn from_hex(rgb: Int) -> Color {
  Color { r: u8(rgb >> 16), g: u8.wrap(rgb >> 8), b: u8.wrap(rgb) }
}
