// Lemmas about one lane of a blend.

part of filter

// The channel that's in an answer of `mix_across`.
pub spec fn channel_of(sum: u32) -> u8 { u8.wrap(sum >> 16) ^ 0x80 }

pub proof fn mixing_is_exact(
  upper_left: u16,
  upper_right: u16,
  lower_left: u16,
  lower_right: u16,
  right: Int,
  down: u16,
) {
  require upper_left < 256, upper_right < 256, lower_left < 256, lower_right < 256
  require 0 <= right < 256, down < 256

  spec left_column = mix_down(upper_left, lower_left, down)
  spec right_column = mix_down(upper_right, lower_right, down)
  claim channel_of(mix_across(left_column, right_column, i16(256 - right), i16(right)))
    == exact_mix(upper_left, upper_right, lower_left, lower_right, right, down)

  across_is_exact(left_column, right_column, right)
}

proof fn across_is_exact(left: i16, right: i16, weight: Int) {
  require 0 <= weight < 256

  spec sum = left * (256 - weight) + right * weight
  claim channel_of(mix_across(left, right, i16(256 - weight), i16(weight)))
    == (sum + 32768 * 256) / 65536

  prove -32768 * 256 <= sum < 32768 * 256
}

proof fn weights_are_right(weight: u8) {
  claim every k in 0..8 {
    weights_of[weight].down[k] == weight
      and weights_of[weight].across[k] == if k % 2 == 0 { 256 - weight } else { weight }
  }
}

pub proof fn loads_bytes(bytes: [u8], at: Int) {
  require 0 <= at, at + 8 <= bytes.size
  claim every k in 0..8 { byte(bytes.load_le64(at), k) == bytes[at + k] }
}
