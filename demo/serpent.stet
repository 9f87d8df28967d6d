// A serpent's painted skin, and the body that it's wrapped around. u runs from the tail to the
// snout, and v from the spine to the belly.

import math { pi }
import skins { Color }

// The skin is this many times as long as it's high.
pub const length = 16

const scales_high = 13.0

// x and y are measured in heights of the skin.
pub fn color_at(x: F64, y: F64) -> Color {
  if eye_color(x - 15.42, y - 0.36) is some(color) { return color }

  // Each column of scales overlaps the one behind it, and is offset by half a scale.
  var column = (x * scales_high * 2.0).floor() + 2.0
  loop {
    offset = column / 2.0 - (column / 2.0).floor()
    row = (y * scales_high - offset).round() + offset
    distance = hypot(x * scales_high - column / 2.0, y * scales_high - row) / 0.6
    if distance < 1.0 {
      return scale_color(column / 2.0 / scales_high, row / scales_high, distance)
    }

    column -= 1.0
  }
}

// x and y are the scale's center, and `distance` runs from 0 there to 1 at its rim.
fn scale_color(x: F64, y: F64, distance: F64) -> Color {
  diamond = wave(x * 1.1) + (y - 0.3).abs() * 2.4
  (r, g, b) = if y > 0.72 {
    (240.0, 220.0, 150.0)
  } else if x > 14.9 or diamond > 0.95 {
    (40.0, 170.0, 110.0)
  } else if diamond > 0.62 {
    (25.0, 50.0, 70.0)
  } else {
    (250.0, 130.0, 40.0)
  }

  growth_rings = 0.14 * wave(distance * 14.0)
  variation = 0.2 * wave(x * 53.7 + y * y * 91.3)
  shade(
    r,
    g,
    b,
    if distance > 0.93 { 0.35 } else { 0.45 + 0.35 * distance + growth_rings + variation },
  )
}

fn eye_color(x: F64, y: F64) -> Color? {
  distance = hypot(x, y) / 0.15
  if distance > 1.0 { return none }
  if hypot(x - 0.04, y + 0.06) < 0.018 { return Color { r: 255, g: 255, b: 240 } }
  if distance > 0.88 or hypot(x * 5.0, y) < 0.12 { return Color { r: 12, g: 14, b: 16 } }

  angle = y.atan2(x) / pi
  fibers = 0.2 * wave(angle * 37.0) + 0.15 * wave(angle * 89.0 + distance)
  shade(255.0, 220.0 - 110.0 * distance, 30.0, 0.95 - 0.35 * distance + fibers)
}

// The point of the skin that's seen at x and y, which are in widths of the whole scene. The tail
// is far away and the head is near, so one picture needs several levels.
pub fn surface_at(x: F64, y: F64) -> (F64, F64)? {
  if not 0.03 < x < 0.97 { return none }
  nearness = 0.16 + 0.84 * (x - 0.03) / 0.94
  u = 1.0 - nearness.ln() / F64(0.16).ln()

  head = 1.0 + 0.3 * (-((u - 0.955) / 0.03).powi(2)).exp()
  snout = (1.0 - (max(u - 0.95, 0.0) / 0.05).powi(2)).sqrt()
  radius = 0.047 * nearness * min(u * 4.0, 1.0).sqrt() * head * snout
  middle = 0.075 * nearness * (u * 21.0).sin() * min((1.0 - u) * 6.0, 1.0)
  height = (y - middle) / radius
  if height.abs() < 1.0 { (u, 0.5 + height.asin() / pi) } else { none }
}

// The body is lit from above.
pub fn lit(color: Color, v: F64) -> Color {
  shade(F64(color.r), F64(color.g), F64(color.b), 0.45 + 0.7 * ((v - 0.4) * pi).cos())
}

fn shade(r: F64, g: F64, b: F64, light: F64) -> Color {
  Color { r: channel(r * light), g: channel(g * light), b: channel(b * light) }
}

fn channel(value: F64) -> u8 { u8(value.to_int_clamped(0, 255)) }
fn hypot(x: F64, y: F64) -> F64 { (x * x + y * y).sqrt() }

// Rises from 0 to 1 and falls again, once for each whole number.
fn wave(x: F64) -> F64 { (x - x.round()).abs() * 2.0 }
