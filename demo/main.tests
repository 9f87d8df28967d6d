// A skin this small is quick to paint.
test "the preview gets sharper once the missing tiles are loaded" {
  var pool = Pool<SimulatedStorage>.new(slots)
  skin = pool.add(paint(Layout(32 * serpent.length, 32)))
  middle = screen_height / 2 * screen_width * 2 + screen_width / 2
  blurred = draw(edit pool, skin, close_up)
  expect pool.end_frame(budget).loaded == 1
  sharp = draw(edit pool, skin, close_up)
  expect pool.end_frame(budget).missing == 0
  expect blurred[middle + screen_width] == from_hex(level_colors[2])
  expect sharp[middle + screen_width] == from_hex(level_colors[0])
  expect sharp[middle] != blurred[middle]
}

// The levels in the right half of one of a preview's frames.
fn levels_shown(pixels: [Color], frame: Int) -> List<Int> {
  first_row = frame * (screen_height + gap)
  shown = pixels[first_row * screen_width * 2..(first_row + screen_height) * screen_width * 2]
  List.filled_by(level_colors.size, level => level).filter(level => {
    shown.chunks(screen_width * 2)
      .any(row => row[screen_width..].has(from_hex(level_colors[level])))
  })
}

test "an ordinary frame leaves sharp squares in a smear, and a gradual one leaves no smear" {
  set_time_limit(120s)
  gradually = each(false, true)
  levels: List<Int> = if gradually { [0, 1, 2] } else { [0, 6] }
  var pool = Pool<SimulatedStorage>.new(slots, tile_size: 16)
  skin = pool.add(paint(Layout(64 * serpent.length, 64, tile_size: 16)))
  pixels = preview(edit pool, skin, close_up, gradually)
  expect levels_shown(pixels, frame: 1) == levels
  expect levels_shown(pixels, frame: 2) == [0]
}

test "a bitmap's rows go from the bottom up, as blue, green and red" {
  bytes = bitmap.encode([Color { r: 1, g: 2, b: 3 }, Color { r: 4, g: 5, b: 6 }], width: 1)
  expect bytes.le32(2) == u32(bytes.size) and bytes.le32(18) == 1 and bytes.le32(22) == 2
  expect bytes[54..] == [6, 5, 4, 255, 3, 2, 1, 255]
}
