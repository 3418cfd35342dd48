// Reads a shot as its move places it. A moved shot always has alpha, so the merge treats what falls
// outside the shot like any other empty pixel.

import ./inflate { Scratch }
import ./inspection { Inspection }
import ./moves { Axis, Move, Span }
import ./picture { Layout }
import ./source { Position, Source }
import ./window { Rows }

// The layout that shots have once they're moved.
pub fn layout_of(shot: Layout) -> Layout {
  Layout { ..shot, color: if shot.color is :gray | :gray_alpha { :gray_alpha } else { :rgb_alpha } }
}

// Fills the start of `into` with these rows of the moved shot. After the last of them, the position
// is at the end of the file.
pub fn read(
  source: Source,
  inspection: Inspection,
  move: Move,
  edit position: Position,
  rows: Rows,
  edit into: [u8],
  edit scratch: Scratch,
) {
  layout = source.layout
  (down, size) = (move.down(layout), layout_of(layout).row_bytes())
  shown = down.inside(Span { first: rows.top, end: rows.bottom })
  into[..(shown.first - rows.top) * size].fill(0)
  into[(shown.end - rows.top) * size..rows.count() * size].fill(0)

  last = if rows.bottom == layout.height { layout.height } else { down.source(rows.bottom - 1) }
  needed = Rows {
    top: down.source(rows.top).clamp(0, layout.height),
    bottom: (last + 1).clamp(0, layout.height),
  }

  var y = shown.first
  inspection.read_again(source, edit position, needed, edit scratch, (number, row) => {
    while y < shown.end and down.source(y) == number {
      move_row(layout, move.across(layout), row, edit into.chunk(y - rows.top, size))
      y += 1
    }
  })
}

fn move_row(layout: Layout, across: Axis, row: [u8], edit out: [u8]) {
  match (layout.color, layout.depth) {
    (:gray, :bits8) => move_pixels<1, 2>(across, row, edit out)
    (:gray_alpha, :bits8) => move_pixels<2, 2>(across, row, edit out)
    (:rgb, :bits8) => move_pixels<3, 4>(across, row, edit out)
    (:gray, :bits16) => move_pixels<2, 4>(across, row, edit out)
    (:rgb_alpha, :bits8) | (:gray_alpha, :bits16) => move_pixels<4, 4>(across, row, edit out)
    (:rgb, :bits16) => move_pixels<6, 8>(across, row, edit out)
    (:rgb_alpha, :bits16) => move_pixels<8, 8>(across, row, edit out)
  }
}

// A pixel has `size` bytes in the shot, and any more that it has once it's moved are opaque alpha.
simd fn move_pixels<size, moved_size>(across: Axis, row: [u8], edit out: [u8]) {
  require row.size == across.size * size, out.size == across.size * moved_size

  shown = across.inside(Span { first: 0, end: across.size })
  out[..shown.first * moved_size].fill(0)
  out[shown.end * moved_size..].fill(0)
  var x = shown.first
  while x < shown.end {
    count = min(across.run_from(x), shown.end - x)
    widen<size, moved_size>(
      row[across.source(x) * size..][..count * size],
      edit out[x * moved_size..][..count * moved_size],
    )

    x += count
  }
}

inline fn widen<size, moved_size>(pixels: [u8], edit out: [u8]) {
  require pixels.size / size == out.size / moved_size

  for x in 0..pixels.size / size {
    for k in 0..moved_size {
      out[x * moved_size + k] = if k < size { pixels[x * size + k] } else { 255 }
    }
  }
}

// Takes the alpha off merged pixels again, if the shots had none.
pub fn restore(shot: Layout, take pixels: List<u8>) -> List<u8> {
  match (shot.color, shot.depth) {
    (:gray_alpha | :rgb_alpha, _) => pixels
    (:gray, :bits8) => narrow<1, 2>(pixels)
    (:rgb, :bits8) => narrow<3, 4>(pixels)
    (:gray, :bits16) => narrow<2, 4>(pixels)
    (:rgb, :bits16) => narrow<6, 8>(pixels)
  }
}

simd fn narrow<size, moved_size>(pixels: [u8]) -> List<u8> {
  count = pixels.size / moved_size
  var out = List<u8>.filled(count * size, 0)
  for x in 0..count {
    for k in 0..size { out[x * size + k] = pixels[x * moved_size + k] }
  }

  out
}
