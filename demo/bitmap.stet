// Writes a picture in the BMP format, which nearly any viewer opens.

import skins { Color }

const header_size = 54

// `pixels` go row by row from the top left.
pub fn encode(pixels: [Color], width: Int) -> List<u8> {
  var bytes = copy "BM".bytes
  for field in [header_size + pixels.size * 4, 0, header_size, 40, width, pixels.size / width] {
    bytes.put_le32(u32(field))
  }

  bytes.put_le16(1)   // There's one plane,
  bytes.put_le16(32)  // with 32 bits a pixel.
  bytes.grow_to(header_size, 0)
  for y in reverse 0..pixels.size / width {
    for color in pixels[y * width..(y + 1) * width] {
      bytes.extend([color.b, color.g, color.r, 255])
    }
  }

  bytes
}
