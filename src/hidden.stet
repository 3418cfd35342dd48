// Records what empty pixels add to a blend, so that they can be left out of it again. Few blocks
// have any, and the rest only pay for a look.

import ./block { Block, block_width }
import ./choices { has_bit }
import ./mask { is_empty_at }
import ./mixing { sample_at }
import ./picture { Layout }
import ./weighing { Weights }

// The part of a sample's weighted sum, and of its weight, that came from empty pixels.
pub data Share { sum: u32 = 0, weight: u32 = 0 }

pub spec fn share_at(shares: [Share], row_size: Int, y: Int, at: Int) -> Share {
  shares.get(y * row_size + at) else Share {}
}

// Whether `after` is `before` with one more sample, of this weight.
pub spec fn has_gained(before: Share, after: Share, weight: Int, sample: Int) -> Bool {
  after.sum == before.sum + weight * sample and after.weight == before.weight + weight
}

// `shares` has one for each sample of the block, or none at all until a pixel has been empty.
pub inline fn add(
  layout: Layout,
  block: Block,
  pixels: [u8],
  start: Size,
  stride: Size,
  weights: Weights,
  edit shares: List<Share>,
) {
  spec channels = Int(layout.color.channels)
  spec row_size = block.width * channels
  proved require shares.is_empty() or shares.size == block.height * row_size
  claim shares.is_empty() or shares.size == block.height * row_size
  claim every y in 0..block.height {
    every at in 0..row_size {
      has_gained(
        share_at(old shares, row_size, y, at),
        share_at(shares, row_size, y, at),
        if is_empty_at(layout, pixels, start + y * stride, at / channels) {
          weights[y][at / channels]
        } else {
          0
        },
        sample_at(pixels, start + y * stride, at, layout.depth.bytes),
      )
    }
  }

  size = block.width * layout.color.channels
  for y in 0..block.height {
    invariant every k in y * size..block.height * size {
      (shares.get(k) else Share {}) == ((old shares).get(k) else Share {})
    }

    invariant every j in 0..y {
      every at in 0..size {
        has_gained(
          share_at(old shares, size, j, at),
          share_at(shares, size, j, at),
          if is_empty_at(layout, pixels, start + j * stride, at / channels) {
            weights[j][at / channels]
          } else {
            0
          },
          sample_at(pixels, start + j * stride, at, layout.depth.bytes),
        )
      }
    }

    empty = mask.empty_bits(layout, pixels, start + y * stride, block.width)
    if empty == 0 { continue }

    shares.grow_to(block.height * size, Share {})
    add_row(layout, pixels, start + y * stride, empty, weights[y], edit shares.chunk(y, size))
  }
}

fn add_row(
  layout: Layout,
  pixels: [u8],
  start: Size,
  empty: u64,
  weights: [u16; block_width],
  edit shares: [Share],
) {
  require shares.size <= block_width * layout.color.channels
  claim every at in 0..shares.size {
    has_gained(
      (old shares)[at],
      shares[at],
      if has_bit(empty, at / layout.color.channels) {
        weights[at / layout.color.channels]
      } else {
        0
      },
      sample_at(pixels, start, at, layout.depth.bytes),
    )
  }

  for at, edit share in shares {
    x = at / layout.color.channels
    if (empty >> x) & 1 == 0 { continue }

    sample = if layout.depth is :bits8 {
      u32(pixels[start + at])
    } else {
      u32(pixels.load_be16(start + 2 * at))
    }

    share = Share { sum: share.sum + u32(weights[x]) * sample, weight: share.weight + weights[x] }
  }
}
