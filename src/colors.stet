// The color of a texel or a sample.

// The channels are treated alike, so a skin with transparent parts should have premultiplied alpha.
pub data Color { r: u8, g: u8, b: u8, a: u8 = 255 }

pub fn Color.bytes(self) -> [u8; 4] { [@r, @g, @b, @a] }

// Sets the texel at x in a row of RGBA bytes.
pub inline fn Color.write(self, edit rgba: [u8], x: Size) {
  require x * 4 + 4 <= rgba.size

  rgba[x * 4..x * 4 + 4].copy_from(@bytes())
}

// A color's four bytes in one number, with red in the lowest.
pub type Word = u32

pub inline fn color_of(word: Word) -> Color {
  Color { r: u8.wrap(word), g: u8.wrap(word >> 8), b: u8.wrap(word >> 16), a: u8(word >> 24) }
}

pub inline fn Color.word(self) -> Word {
  u32(@r) | (u32(@g) << 8) | (u32(@b) << 16) | (u32(@a) << 24)
}
