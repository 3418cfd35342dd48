// Reads a shot as its move places it. A moved shot always has alpha, so the merge treats what falls
// outside the shot like any other empty pixel.

import ./inflate { Scratch }
import ./inspection { Inspection }
import ./moves { Axis, Move, Span }
import ./picture { Layout, Rows }
import ./source { Position, Source }

// The layout that shots have once they're moved.
pub fn layout_of(shot: Layout) -> Layout {
  Layout { ..shot, color: if shot.color is :gray | :gray_alpha { :gray_alpha } else { :rgb_alpha } }
}

// Fills the start of `into` with these rows of the moved shot. After the last of them, the position
// is at the end of the file.
pub fn read(
  source: Source,
  inspection: Inspection,
  move: Move,
  edit position: Position,
  rows: Rows,
  edit into: [u8],
  edit scratch: Scratch,
) {
  layout = source.layout
  (down, size) = (move.down(layout), layout_of(layout).row_bytes())
  shown = down.inside(Span { first: rows.top, end: rows.bottom })
  into[..(shown.first - rows.top) * size].fill(0)
  into[(shown.end - rows.top) * size..rows.count() * size].fill(0)

  last = if rows.bottom == layout.height { layout.height } else { down.source(rows.bottom - 1) }
  needed = Rows {
    top: down.source(rows.top).clamp(0, layout.height),
    bottom: (last + 1).clamp(0, layout.height),
  }

  var y = shown.first
  inspection.read_again(source, edit position, needed, edit scratch, (number, row) => {
    while y < shown.end and down.source(y) == number {
      move_row(layout, move.across(layout), row, edit into.chunk(y - rows.top, size))
      y += 1
    }
  })
}

// Byte `k` of the moved row's pixel `x`. A pixel has `size` bytes in the shot, and any more that it
// has once it's moved are opaque alpha.
spec fn moved_byte(across: Axis, row: [u8], size: Int, x: Int, k: Int) -> Int? {
  if not (0 <= x < across.size and across.has(x)) { return 0 }
  if k < size { Int(try row.get(across.source(x) * size + k)) } else { 255 }
}

fn move_row(layout: Layout, across: Axis, row: [u8], edit out: [u8]) {
  spec moved_size = layout_of(layout).pixel_bytes()

  // Each pixel is an exact copy of the nearest one, or is all zero if that's outside the shot.
  claim every x in 0..across.size {
    every k in 0..moved_size {
      Int(out[x * moved_size + k]) == moved_byte(across, row, layout.pixel_bytes(), x, k)
    }
  }

  match (layout.color, layout.depth) {
    (:gray, :bits8) => move_pixels<1, 2>(across, row, edit out)
    (:gray_alpha, :bits8) => move_pixels<2, 2>(across, row, edit out)
    (:rgb, :bits8) => move_pixels<3, 4>(across, row, edit out)
    (:gray, :bits16) => move_pixels<2, 4>(across, row, edit out)
    (:rgb_alpha, :bits8) | (:gray_alpha, :bits16) => move_pixels<4, 4>(across, row, edit out)
    (:rgb, :bits16) => move_pixels<6, 8>(across, row, edit out)
    (:rgb_alpha, :bits16) => move_pixels<8, 8>(across, row, edit out)
  }
}

simd fn move_pixels<size, moved_size>(across: Axis, row: [u8], edit out: [u8]) {
  require row.size == across.size * size, out.size == across.size * moved_size
  claim every x in 0..across.size {
    every k in 0..moved_size {
      Int(out[x * moved_size + k]) == moved_byte(across, row, size, x, k)
    }
  }

  shown = across.inside(Span { first: 0, end: across.size })
  out[..shown.first * moved_size].fill(0)
  out[shown.end * moved_size..].fill(0)
  var x = shown.first
  while x < shown.end {
    invariant shown.first <= x <= shown.end
    invariant every done in 0..across.size {
      every k in 0..moved_size {
        x <= done < shown.end
          or Int(out[done * moved_size + k]) == moved_byte(across, row, size, done, k)
      }
    }

    count = min(across.run_from(x), shown.end - x)
    copy_run<size, moved_size>(row, across.source(x) - x, x, x + count, edit out)
    x += count
  }
}

// Fills the pixels from `first` up to `end` with those that are `offset` further along the row.
inline fn copy_run<size, moved_size>(
  row: [u8],
  offset: Int,
  first: Size,
  end: Size,
  edit out: [u8],
) {
  claim every x in 0..out.size / moved_size {
    every k in 0..moved_size {
      out[x * moved_size + k]
        == if x < first or x >= end {
          (old out)[x * moved_size + k]
        } else if k < size {
          row[(x + offset) * size + k]
        } else {
          255
        }
    }
  }

  pixels = row[(first + offset) * size..][..(end - first) * size]
  edit run = out[first * moved_size..][..(end - first) * moved_size]
  for x in 0..end - first {
    for k in 0..moved_size {
      run[x * moved_size + k] = if k < size { pixels[x * size + k] } else { 255 }
    }
  }
}

// Takes the alpha off merged pixels again, if the shots had none.
pub fn restore(shot: Layout, take pixels: List<u8>) -> List<u8> {
  spec size = shot.pixel_bytes()
  spec moved_size = layout_of(shot).pixel_bytes()
  claim result.size / size == pixels.size / moved_size
  claim every x in 0..pixels.size / moved_size {
    every k in 0..size { result[x * size + k] == pixels[x * moved_size + k] }
  }

  match (shot.color, shot.depth) {
    (:gray_alpha | :rgb_alpha, _) => pixels
    (:gray, :bits8) => narrow<1, 2>(pixels)
    (:rgb, :bits8) => narrow<3, 4>(pixels)
    (:gray, :bits16) => narrow<2, 4>(pixels)
    (:rgb, :bits16) => narrow<6, 8>(pixels)
  }
}

simd fn narrow<size, moved_size>(pixels: [u8]) -> List<u8> {
  claim result.size == pixels.size / moved_size * size
  claim every x in 0..pixels.size / moved_size {
    every k in 0..size { result[x * size + k] == pixels[x * moved_size + k] }
  }

  count = pixels.size / moved_size
  var out = List<u8>.filled(count * size, 0)
  for x in 0..count {
    for k in 0..size { out[x * size + k] = pixels[x * moved_size + k] }
  }

  out
}
