// Undoes PNG's filters on many rows at once.
//
// A pixel needs the one to its left and the two above, so a row can't be spread over a vector.
// Instead each lane takes a row of its own, one pixel behind the lane above it.

import cpu/simd512
import ./picture { Unreadable }
import ./png_filters { Filter }

type Vector = [u8; 64]

// Each mask is 255 in the lanes whose row has that filter. `left` is each lane's last pixel, and
// `corner` is the pixel above that one.
data Front {
  has_paeth: Bool,
  is_all_paeth: Bool,
  sub: Vector = [0; 64],
  up: Vector = [0; 64],
  average: Vector = [0; 64],
  paeth: Vector = [0; 64],
  left: Vector = [0; 64],
  corner: Vector = [0; 64],
}

pub fn rows_at_once(pixel_bytes: Size) -> Size {
  if pixel_bytes <= 4 { 16 } else { 8 }
}

// `lines` has each row after its filter's code, and `above` is the finished row before them.
pub fn undo(lines: [u8], pixel_bytes: Size, above: [u8], edit rows: [u8]) {
  size = above.size
  filters =
    lines.chunks(size + 1).list().map(line => Filter.all.get(line[0]) else fail Unreadable.damaged)
  match pixel_bytes {
    _ if filters.size != rows_at_once(pixel_bytes) => for y, filter in filters {
      start = y * size
      rows.chunk(y, size).copy_from(lines.chunk(y, size + 1)[1..])
      if y == 0 {
        png_filters.undo(filter, pixel_bytes, above, edit rows[..size])
      } else {
        png_filters.undo(
          filter,
          pixel_bytes,
          rows[start - size..start],
          edit rows[start..start + size],
        )
      }
    }
    1 => undo_rows<1, 16>(filters, lines[1..], above, edit rows)
    2 => undo_rows<2, 16>(filters, lines[1..], above, edit rows)
    3 => undo_rows<3, 16>(filters, lines[1..], above, edit rows)
    4 => undo_rows<4, 16>(filters, lines[1..], above, edit rows)
    6 => undo_rows<6, 8>(filters, lines[1..], above, edit rows)
    8 => undo_rows<8, 8>(filters, lines[1..], above, edit rows)
    else => panic("no layout has pixels of this size")
  }
}

// The front moves by leaps of `lanes` pixels. Where it hangs over an end of the rows, it works on a
// copy that has zeros there.
fn undo_rows<pixel, lanes>(filters: [Filter], lines: [u8], above: [u8], edit rows: [u8]) {
  var front = Front {
    has_paeth: filters.has(:paeth),
    is_all_paeth: filters.all(filter => filter is :paeth),
  }

  for k in 0..64 {
    match filters[k * lanes / 64] {
      :unfiltered => {}
      :sub => front.sub[k] = 255
      :up => front.up[k] = 255
      :average => front.average[k] = 255
      :paeth => front.paeth[k] = 255
    }
  }

  (size, leap) = (above.size, lanes * pixel)
  var at: Size = 0
  while at < size + (lanes - 1) * pixel {
    if at > 0 and at + 64 <= size {
      leaps = (size - 64 - at) / leap + 1
      advance<pixel, lanes>(
        edit front,
        leaps,
        above[at..],
        lines[at..],
        size - pixel,
        edit rows[at..],
      )
      at += leaps * leap
      continue
    }

    var top = [u8(0); 64], edge = [u8(0); 16 * 65], done = [u8(0); 16 * 64]
    inside = above[min(at, size)..].first_items(leap)
    top[..inside.size].copy_from(inside)
    each_part<pixel, lanes>(size, at, (lane, from, to, count) => {
      edge[lane + to..][..count].copy_from(lines[lane + from..][..count])
    })

    advance<pixel, lanes>(edit front, 1, top, edge, 64, edit done)
    each_part<pixel, lanes>(size, at, (_, to, from, count) => {
      rows[to..to + count].copy_from(done[from..from + count])
    })

    at += leap
  }
}

// For each lane's part of a leap that's inside its row, gives the lane, where the part is in the
// rows, where it is in the copy, and its size.
inline fn each_part<pixel, lanes>(size: Size, at: Size, visit: fn(Int, Int, Int, Int)) {
  for lane in 0..lanes {
    start = at - lane * pixel
    (first, end) = (max(start, 0), min(start + lanes * pixel, size))
    if first < end {
      visit(lane, lane * size + first, lane * 64 + first - start, end - first)
    }
  }
}

// Each lane's bytes begin `stride` after the last one's, and one more than that in `lines`. Up to
// 64 bytes are written for a leap, and the next overwrites any too many.
simd fn advance<pixel, lanes>(
  edit front: Front,
  leaps: Size,
  above: [u8],
  lines: [u8],
  stride: Size,
  edit bytes: [u8],
) {
  require above.size >= (leaps - 1) * lanes * pixel + 64
  require lines.size >= (leaps - 1) * lanes * pixel + 64 + (lanes - 1) * (stride + 1)
  require bytes.size >= (leaps - 1) * lanes * pixel + 64 + (lanes - 1) * stride

  simd512.enable()
  var state = copy front
  for leap in 0..leaps {
    at = leap * lanes * pixel
    top = spread<pixel, lanes>(above, at)
    var block = [[u8(0); 64]; lanes]
    for lane in 0..lanes {
      block[lane] = spread<pixel, lanes>(lines, at + lane * stride + lane)
      lines.prefetch(at + lane * stride + 160)
    }

    block = transposed<lanes>(block)
    if state.is_all_paeth {
      state.walk<lanes>(top, edit block, (_, left, up, corner) => paeth(left, up, corner))
    } else if state.has_paeth {
      state.walk<lanes>(top, edit block, (k, left, up, corner) => {
        front.simple_guess(k, left, up) | (paeth(left, up, corner) & front.paeth[k])
      })
    } else {
      state.walk<lanes>(top, edit block, (k, left, up, _) => front.simple_guess(k, left, up))
    }

    block = transposed<lanes>(block)
    for lane in 0..lanes {
      var packed = [u8(0); 64]
      for k in 0..64 {
        packed[k] = block[lane][(k / pixel * (64 / lanes) + k % pixel) % 64]
      }

      for k in 0..64 { bytes[at + lane * stride + k] = packed[k] }
      bytes.prefetch(at + lane * stride + 192)
    }
  }

  front = state
}

// `block` has a vector for each step, and `top` has the pixels above the first lane's.
inline fn Front.walk<lanes>(
  edit self,
  top: Vector,
  edit block: [Vector; lanes],
  guess: fn(Int, u8, u8, u8) -> u8,
) {
  width = 64 / lanes
  for step in 0..lanes {
    var up = [u8(0); 64]
    for k in 0..64 {
      up[k] = if k < width { top[step * width + k % width] } else { @left[(k + 64 - width) % 64] }
    }

    for k in 0..64 {
      @left[k] = block[step][k] +% guess(k, @left[k], up[k], @corner[k])
    }

    (block[step], @corner) = (@left, up)
  }
}

inline fn Front.simple_guess(self, k: Int, left: u8, up: u8) -> u8 {
  average = u8((u16(left) + u16(up)) >> 1)
  (left & @sub[k]) | (up & @up[k]) | (average & @average[k])
}

// Paeth's guess, without leaving 8 bits. It's the corner if that's in the middle third between the
// other two, and otherwise whichever of them is further from it.
pub inline fn paeth(left: u8, up: u8, corner: u8) -> u8 {
  (low, high) = (min(left, up), max(left, up))
  (below, over) = (corner.saturating_sub(low), high.saturating_sub(corner))
  low_or_corner = if over <= below.saturating_sub(over) { low } else { corner }
  if below <= over.saturating_sub(below) { high } else { low_or_corner }
}

// Puts each of the first pixels in a lane of its own.
inline fn spread<pixel, lanes>(bytes: [u8], at: Int) -> Vector {
  var packed = [u8(0); 64], out = [u8(0); 64]
  for k in 0..64 { packed[k] = bytes[at + k] }
  for k in 0..64 { out[k] = packed[k / (64 / lanes) * pixel + k % (64 / lanes)] }
  out
}

inline fn transposed<lanes>(block: [Vector; lanes]) -> [Vector; lanes] {
  thrice = zipped<lanes>(zipped<lanes>(zipped<lanes>(block)))
  if lanes == 16 { zipped<lanes>(thrice) } else { thrice }
}

inline fn zipped<lanes>(block: [Vector; lanes]) -> [Vector; lanes] {
  width = 64 / lanes
  var out = [[u8(0); 64]; lanes]
  for row in 0..lanes {
    for k in 0..64 {
      at = row % 2 * 32 + k / (2 * width) * width + k % width
      out[row][k] = if k / width % 2 == 0 {
        block[row / 2][at]
      } else {
        block[(row + lanes) / 2][at]
      }
    }
  }

  out
}
