// Compares ordinary and gradual frames on a 1080p view of a 65,536-texel skin.

import skins { Layout, Pool, Skin }
import /support/blank { Blank }

const side = 65_536
const screen_width = 1920
const screen_height = 1080
const texels_a_pixel = 1.5
const budget = 8
const frames = 100

// A pixel counts as smeared if it's at least this many levels too coarse.
const smear = 3

// `speed` is in pixels a frame.
data Scene { name: Str, slots: Int, speed: Int }

// `smeared` and `sharp` count pixels, and `blur` is the sum of their levels.
data Frame { smeared: Int, sharp: Int, blur: Int, loaded: Int, pause: Duration }

fn main() {
  for scene in [
    Scene { name: "a cut", slots: 1024, speed: 0 },
    Scene { name: "a pan", slots: 1024, speed: 128 },
    Scene { name: "a small pool", slots: 128, speed: 0 },
  ] {
    for gradually in [false, true] {
      Console.print("{scene.name}, {if gradually { "gradual" } else { "ordinary" }}")
      print(run(scene, gradually))
    }
  }
}

fn run(scene: Scene, gradually: Bool) -> List<Frame> {
  var pool = Pool<Blank>.new(scene.slots)
  skin = pool.add(Blank { shape: Layout(side, side) })
  List.filled_by(frames, frame => {
    levels = draw(edit pool, skin, left: 10_000 + frame * scene.speed, top: 20_000)
    start = Clock.monotonic()
    loaded = pool.end_frame(budget, gradually).loaded
    pause = Clock.monotonic() - start
    Frame {
      smeared: levels.count(level => level >= smear),
      sharp: levels.count(level => level == 0),
      blur: levels.sum(level => Int(level)),
      loaded,
      pause,
    }
  })
}

// Returns the level that each pixel came from. They all ask for level 0.
fn draw(edit pool: Pool<Blank>, skin: Skin, left: Int, top: Int) -> List<u8> {
  us = List.filled_by(screen_width, x => F64(left + x) * texels_a_pixel / F64(side))
  var vs = List.filled(screen_width, 0.0), rgba = List.filled(screen_width * 4, u8(0))
  var levels = List.filled(screen_width * screen_height, u8(0))
  for y in 0..screen_height {
    vs.fill(F64(top + y) * texels_a_pixel / F64(side))
    pool.sample_all(skin, us, vs, 0, edit rgba, edit levels.chunk(y, screen_width))
  }

  levels
}

fn print(shot: [Frame]) {
  Console.print("  frame 10: {describe(shot[9..10])}")
  Console.print("  frames 51 to 100: {describe(shot[50..])}")
  if shot.find_where(frame => frame.loaded == 0) is some(at) {
    Console.print("  settled in frame {at + 1}, after {shot.sum(frame => frame.loaded)} reads")
  }

  pauses = shot.map(frame => frame.pause.micros()).sorted()
  Console.print("  end_frame: median {pauses[frames / 2]}us, worst {pauses[frames - 1]}us")
}

fn describe(shot: [Frame]) -> Text {
  pixels = F64(shot.size * screen_width * screen_height)
  smeared = F64(shot.sum(frame => frame.smeared)) / pixels * 100.0
  sharp = F64(shot.sum(frame => frame.sharp)) / pixels * 100.0
  blur = F64(shot.sum(frame => frame.blur)) / pixels
  "{smeared.to_fixed(0)}% smeared, {sharp.to_fixed(0)}% sharp, {blur.to_fixed(1)} levels of blur"
}
