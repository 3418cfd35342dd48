// PNG's row filters, which store each byte as its difference from a guess, modulo 256.

import cpu/simd512
import ./png_wavefront

// These are in the order of their codes.
pub type Filter = unfiltered | sub | up | average | paeth

// Applies the Paeth filter, which suits photographs.
pub simd fn apply_paeth(pixel_bytes: Size, above: [u8], row: [u8], edit out: [u8]) {
  require above.size == row.size, out.size == row.size, pixel_bytes <= row.size

  simd512.enable()
  for at in 0..pixel_bytes { out[at] = row[at] -% above[at] }
  for left in 0..row.size - pixel_bytes {
    at = left + pixel_bytes
    out[at] = row[at] -% png_wavefront.paeth(row[left], above[at], above[left])
  }
}

pub simd fn undo(filter: Filter, pixel_bytes: Size, above: [u8], edit row: [u8]) {
  require above.size == row.size

  match filter {
    :unfiltered => {}
    :up => for at in 0..row.size { row[at] = row[at] +% above[at] }
    :sub => undo_by(pixel_bytes, above, edit row, (left, _, _) => left)
    :average => undo_by(pixel_bytes, above, edit row, (left, up, _) => (left +% up) >> 1)
    :paeth => undo_by(pixel_bytes, above, edit row, (left, up, corner) => paeth(left, up, corner))
  }
}

// Each pixel depends on the one to its left, so the lanes are the bytes of one pixel.
inline fn undo_by(pixel_bytes: Size, above: [u8], edit row: [u8], guess: fn(i16, i16, i16) -> i16) {
  match pixel_bytes {
    1 => undo_pixels<1>(above, edit row, guess)
    2 => undo_pixels<2>(above, edit row, guess)
    3 => undo_pixels<3>(above, edit row, guess)
    4 => undo_pixels<4>(above, edit row, guess)
    6 => undo_pixels<6>(above, edit row, guess)
    8 => undo_pixels<8>(above, edit row, guess)
    else => panic("no layout has pixels of this size")
  }
}

inline fn undo_pixels<size>(above: [u8], edit row: [u8], guess: fn(i16, i16, i16) -> i16) {
  require above.size == row.size

  var left = [i16(0); size], corner = [i16(0); size]
  for pixel in 0..row.size / size {
    for k in 0..size {
      at = pixel * size + k
      up = i16(above[at])
      byte = row[at] +% u8.wrap(guess(left[k], up, corner[k]))
      row[at] = byte
      (left[k], corner[k]) = (i16(byte), up)
    }
  }
}

// Returns whichever of three bytes is nearest to `left + up - corner`.
inline fn paeth(left: i16, up: i16, corner: i16) -> i16 {
  from_left = distance(up, corner)
  from_up = distance(left, corner)
  from_corner = distance(left +% up, corner +% corner)
  up_or_corner = if from_up <= from_corner { up } else { corner }
  if from_left <= min(from_up, from_corner) { left } else { up_or_corner }
}

inline fn distance(a: i16, b: i16) -> i16 { max(a -% b, b -% a) }
