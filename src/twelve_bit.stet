// Spots 12-bit data in a 16-bit file. It's measured as if it filled the range, or its detail would
// be taken for noise.

import ./picture { Layout }

// How many bits a shot's samples are shifted up by, to be measured.
pub type Boost = Int where 0 <= it <= boost
pub const boost = 4

// Whether these are 16-bit pixels, with no gray or color sample over 4095.
pub simd fn fits(layout: Layout, pixels: [u8]) -> Bool {
  if layout.depth is :bits8 { return false }
  high_bits = match layout.color {
    :gray | :rgb => high_bits_of<2, 1>(pixels)
    :gray_alpha => high_bits_of<4, 1>(pixels)
    :rgb_alpha => high_bits_of<8, 3>(pixels)
  }

  high_bits < 256 >> boost
}

// Gathers the high bytes of the first `samples` in every `size` bytes.
inline fn high_bits_of<size, samples>(pixels: [u8]) -> u8 {
  var bits = u8(0)
  for x in 0..pixels.size / size {
    for sample in 0..samples { bits |= pixels[x * size + 2 * sample] }
  }

  bits
}
