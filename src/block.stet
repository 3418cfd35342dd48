// The picture is chosen and blended in small blocks, each of which needs only a few of the shots.

import ./picture { Layout }

pub const block_width = 64
pub const block_height = 8

// In pixels. A block at the right or the bottom of the picture may be smaller than the rest.
pub data Block { left: Size, top: Size, width: Size, height: Size }
  where 0 < width <= block_width, 0 < height <= block_height

pub fn Block.at(layout: Layout, column: Size, row: Size) -> Block {
  (left, top) = (column * block_width, row * block_height)
  Block {
    left,
    top,
    width: min(block_width, layout.width - left),
    height: min(block_height, layout.height - top),
  }
}

pub fn columns(layout: Layout) -> Size { layout.width.ceil_div(block_width) }

// Where the block's first pixel is in the strip or the band that has it.
pub fn Block.start_in(self, layout: Layout, strip_bytes: Size) -> Size {
  @top * layout.row_bytes() % strip_bytes + @left * layout.pixel_bytes()
}

pub fn Block.cut_from(self, layout: Layout, strip: [u8]) -> List<u8> {
  (start, size) = (@start_in(layout, strip.size), @width * layout.pixel_bytes())
  var pixels = List<u8>()
  pixels.reserve(size * @height)
  for y in 0..@height {
    pixels.extend(strip[start + y * layout.row_bytes()..][..size])
  }

  pixels
}

// Each row of `pixels` begins `stride` bytes after the one before it.
pub fn Block.paste(self, layout: Layout, pixels: [u8], stride: Size, edit strip: [u8]) {
  (start, size) = (@start_in(layout, strip.size), @width * layout.pixel_bytes())
  for y in 0..@height {
    strip[start + y * layout.row_bytes()..][..size].copy_from(pixels[y * stride..][..size])
  }
}
