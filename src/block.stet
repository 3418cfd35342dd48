// The picture is chosen and blended in small blocks, each of which needs only a few of the shots.

import ./picture { Layout }

pub const block_width = 64
pub const block_height = 8

// In pixels. A block at the right or the bottom of the picture may be smaller than the rest.
pub data Block { left: Size, top: Size, width: Size, height: Size }
  where 0 < width <= block_width, 0 < height <= block_height

pub fn Block.at(layout: Layout, column: Size, row: Size) -> Block {
  (left, top) = (column * block_width, row * block_height)
  Block {
    left,
    top,
    width: min(block_width, layout.width - left),
    height: min(block_height, layout.height - top),
  }
}

pub fn columns(layout: Layout) -> Size { layout.width.ceil_div(block_width) }

// Where the block's first pixel is in the strip or the band that has it.
pub spec fn Block.offset(self, layout: Layout, strip_bytes: Int) -> Int {
  @top * layout.row_bytes() % max(strip_bytes, 1) + @left * layout.pixel_bytes()
}

pub fn Block.start_in(self, layout: Layout, strip_bytes: Size) -> Size {
  claim result == @offset(layout, strip_bytes)

  @top * layout.row_bytes() % strip_bytes + @left * layout.pixel_bytes()
}

// A block's pixels. Each row begins `stride` bytes after the one before it.
pub spec data Pixels { bytes: List<u8>, start: Int, stride: Int }

pub spec fn Pixels.byte(self, y: Int, k: Int) -> Int { @bytes.get(@start + y * @stride + k) else 0 }

pub spec fn Block.in_strip(self, layout: Layout, strip: [u8]) -> Pixels {
  Pixels { bytes: strip, start: @offset(layout, strip.size), stride: layout.row_bytes() }
}

pub spec fn Block.packed(self, layout: Layout, bytes: [u8]) -> Pixels {
  Pixels { bytes, start: 0, stride: @width * layout.pixel_bytes() }
}

// Whether the two agree in their first `rows`.
pub spec fn Block.is_copied(self, layout: Layout, rows: Int, from: Pixels, to: Pixels) -> Bool {
  every y in 0..rows {
    every k in 0..@width * layout.pixel_bytes() { to.byte(y, k) == from.byte(y, k) }
  }
}

pub fn Block.cut_from(self, layout: Layout, strip: [u8]) -> List<u8> {
  claim @is_copied(layout, @height, @in_strip(layout, strip), @packed(layout, result))

  (start, size) = (@start_in(layout, strip.size), @width * layout.pixel_bytes())
  var pixels = List<u8>()
  pixels.reserve(size * @height)
  for y in 0..@height {
    invariant pixels.size == y * size
    invariant @is_copied(layout, y, @in_strip(layout, strip), @packed(layout, pixels))

    pixels.extend(strip[start + y * layout.row_bytes()..][..size])
  }

  pixels
}

// Each row of `pixels` begins `stride` bytes after the one before it.
pub fn Block.paste(self, layout: Layout, pixels: [u8], stride: Size, edit strip: [u8]) {
  require @width <= layout.width
  claim @is_copied(
    layout,
    @height,
    Pixels { bytes: pixels, start: 0, stride },
    @in_strip(layout, strip),
  )

  (start, size) = (@start_in(layout, strip.size), @width * layout.pixel_bytes())
  prove size <= layout.row_bytes()
  for y in 0..@height {
    invariant @is_copied(
      layout,
      y,
      Pixels { bytes: pixels, start: 0, stride },
      @in_strip(layout, strip),
    )

    strip[start + y * layout.row_bytes()..][..size].copy_from(pixels[y * stride..][..size])
  }
}
