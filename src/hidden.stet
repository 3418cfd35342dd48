// Records what empty pixels add to a blend, so that they can be left out of it again. Few blocks
// have any, and the rest only pay for a look.

import ./block { Block, block_width }
import ./mask
import ./picture { Layout }
import ./weighing { Weights }
import ./window { Radius, span }

// The part of a sample's weighted sum, and of its weight, that came from empty pixels.
pub data Share { sum: u32 = 0, weight: u32 = 0 }

// `shares` has one for each sample of the block, or none at all until a pixel has been empty.
pub inline fn add(
  layout: Layout,
  block: Block,
  pixels: [u8],
  start: Size,
  stride: Size,
  weights: Weights,
  edit shares: List<Share>,
) {
  size = block.width * layout.color.channels
  for y in 0..block.height {
    empty =
      mask.empty_bits(layout, pixels[start + y * stride..][..block.width * layout.pixel_bytes()])
    if empty == 0 { continue }

    shares.grow_to(block.height * size, Share {})
    add_row(layout, pixels, start + y * stride, empty, weights[y], edit shares.chunk(y, size))
  }
}

fn add_row(
  layout: Layout,
  pixels: [u8],
  start: Size,
  empty: u64,
  weights: [u16; block_width],
  edit shares: [Share],
) {
  for at, edit share in shares {
    x = at / layout.color.channels
    if (empty >> x) & 1 == 0 { continue }

    sample = if layout.depth is :bits8 {
      u32(pixels[start + at])
    } else {
      u32(pixels.load_be16(start + 2 * at))
    }

    share = Share { sum: share.sum + u32(weights[x]) * sample, weight: share.weight + weights[x] }
  }
}

// Changes the weighted sums to what they'd be if the other shots had all of the weight. Where every
// shot is empty, they stay as they are.
pub fn leave_out(
  layout: Layout,
  block: Block,
  radius: Radius,
  shares: [Share],
  edit totals: [u32],
) {
  size = block.width * layout.color.channels
  for at, share in shares {
    if share.weight == 0 { continue }

    (x, y) = (block.left + at % size / layout.color.channels, block.top + at / size)
    area = u32(span(y, radius, layout.height) * span(x, radius, layout.width))
    weight = area - share.weight
    if weight > 0 {
      totals[at] = (totals[at] - share.sum + weight / 2) / weight * area
    }
  }
}
