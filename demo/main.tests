// A skin this small is quick to paint.
test "the preview gets sharper once the missing tiles are loaded" {
  var pool = Pool<SimulatedStorage>.new(slots)
  skin = pool.add(paint(Layout(32 * serpent.length, 32)))
  middle = screen_height / 2 * screen_width * 2 + screen_width / 2
  blurred = draw(edit pool, skin, close_up)
  expect pool.end_frame(budget).loaded == 1
  sharp = draw(edit pool, skin, close_up)
  expect pool.end_frame(budget).missing == 0
  expect blurred[middle + screen_width] == from_hex(level_colors[2])
  expect sharp[middle + screen_width] == from_hex(level_colors[0])
  expect sharp[middle] != blurred[middle]
}

test "a bitmap's rows go from the bottom up, as blue, green and red" {
  bytes = bitmap.encode([Color { r: 1, g: 2, b: 3 }, Color { r: 4, g: 5, b: 6 }], width: 1)
  expect bytes.le32(2) == u32(bytes.size) and bytes.le32(18) == 1 and bytes.le32(22) == 2
  expect bytes[54..] == [6, 5, 4, 255, 3, 2, 1, 255]
}
