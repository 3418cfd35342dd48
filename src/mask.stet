// Records where a shot is empty, which is where its alpha is 0.

import masks
import cpu/simd512
import ./block { block_width }
import ./choices { has_bit }
import ./mixing { sample_at }
import ./picture { Layout, Rows }
import ./sharpness { reach }

// The latest rows, from `top` on. Each has a word for every column of blocks, with a bit for each
// empty pixel. If it has no words at all, no pixel is empty.
pub type Mask { top: Size = 0, words: List<u64> = [] }

pub fn Mask.new() -> Mask { Mask {} }

pub simd fn Mask.add_rows(edit self, layout: Layout, rows: [u8]) {
  simd512.enable()
  if not layout.color.has_alpha { return }
  for row in rows.chunks(layout.row_bytes()) {
    for left in 0..layout.width by block_width {
      width = min(block_width, layout.width - left)
      @words.push(empty_bits(layout, row, left * layout.pixel_bytes(), width))
    }
  }
}

// This is for the pixel `x` of the row that begins at the byte `start`.
pub spec fn is_empty_at(layout: Layout, bytes: [u8], start: Int, x: Int) -> Bool {
  layout.color.has_alpha
    and sample_at(bytes, start, (x + 1) * layout.color.channels - 1, layout.depth.bytes) == 0
}

// Returns a bit for each empty pixel among the `width` from the byte `start`.
pub inline fn empty_bits(layout: Layout, bytes: [u8], start: Size, width: Size) -> u64 {
  require width <= block_width
  claim every x in 0..width { has_bit(result, x) == is_empty_at(layout, bytes, start, x) }

  match (layout.color, layout.depth) {
    (:gray | :rgb, _) => 0
    (:gray_alpha, :bits8) => bits_of<2, 1>(bytes[start..][..2 * width])
    (:rgb_alpha, :bits8) => bits_of<4, 1>(bytes[start..][..4 * width])
    (:gray_alpha, :bits16) => bits_of<4, 2>(bytes[start..][..4 * width])
    (:rgb_alpha, :bits16) => bits_of<8, 2>(bytes[start..][..8 * width])
  }
}

inline fn bits_of<size, sample_bytes>(pixels: [u8]) -> u64 {
  claim every x in 0..min(pixels.size / size, block_width) {
    has_bit(result, x)
      == (pixels[x * size + size - sample_bytes] == 0 and pixels[x * size + size - 1] == 0)
  }

  if pixels.size == block_width * size {
    masks.bitmask_x64(x => is_empty<size, sample_bytes>(pixels, x))
  } else {
    masks.bitmask_x64(x => x < pixels.size / size and is_empty<size, sample_bytes>(pixels, x))
  }
}

inline fn is_empty<size, sample_bytes>(pixels: [u8], x: Int) -> Bool {
  (pixels[x * size + size - sample_bytes] | pixels[x * size + size - 1]) == 0
}

pub fn Mask.forget_above(edit self, layout: Layout, y: Int) {
  if y <= @top or @words.is_empty() { return }
  @words.remove_range(0, (y - @top) * block.columns(layout))
  @top = y
}

pub simd fn Mask.has_any(self) -> Bool {
  var bits = u64(0)
  for word in @words { bits |= word }
  bits != 0
}

inline fn is_inside(layout: Layout, column: Int, y: Int) -> Bool {
  0 <= column < block.columns(layout) and 0 <= y < layout.height
}

// The empty pixels in one row of a column of blocks. There are none outside the picture.
pub inline fn Mask.word(self, layout: Layout, column: Int, y: Int) -> u64 {
  if @words.is_empty() or not is_inside(layout, column, y) { return 0 }
  @words[(y - @top) * block.columns(layout) + column]
}

// Whether a pixel is empty in these rows, within `margin` pixels of a column of blocks.
pub fn Mask.has_any_near(self, layout: Layout, column: Size, rows: Rows, margin: Size) -> Bool {
  if @words.is_empty() { return false }
  (near, beside) = (rows.widened(margin, layout.height), margin.ceil_div(block_width))
  for y in near.top..near.bottom {
    for other in column - beside..=column + beside {
      if @word(layout, other, y) != 0 { return true }
    }
  }

  false
}

// Writes 1 for each pixel whose detail counts, and 0 for the rest. `marks` is for one row of a
// column of blocks, with the same margin on each side.
pub inline fn Mask.mark_measurable(self, layout: Layout, column: Size, y: Int, edit marks: [u16]) {
  var line = [u16(0); 3 * block_width]
  for part in 0..3 {
    bits = @measurable(layout, column - 1 + part, y)
    for x in 0..block_width { line[part * block_width + x] = u16((bits >> x) & 1) }
  }

  marks.copy_from(line[(line.size - marks.size) / 2..][..marks.size])
}

// Those are the pixels of the picture from which the filter reaches no empty one.
fn Mask.measurable(self, layout: Layout, column: Int, y: Int) -> u64 {
  if not is_inside(layout, column, y) { return 0 }

  var left = u64(0), middle = u64(0), right = u64(0)
  for row in y - reach..=y + reach {
    left |= @word(layout, column - 1, row)
    middle |= @word(layout, column, row)
    right |= @word(layout, column + 1, row)
  }

  var rim = middle
  for by in 1..=reach {
    rim |= (middle <<% by) | (left >> (64 - by)) | (middle >> by) | (right <<% (64 - by))
  }

  ~rim & (u64.max_value() >> max((column + 1) * block_width - layout.width, 0))
}
