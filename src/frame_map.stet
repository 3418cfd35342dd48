// Writes the frame map as a PGM file, in which each sample is a shot's number, from 1. Its maximum
// is the number of shots, so a viewer shows the stack from dark to white, and a script gets the
// exact numbers.

import ./chart { Chart }
import ./picture { Layout, Rows }
import ./shot { Shot }

// PGM can't hold a larger number.
pub const max_shots = 65_535

pub fn header(layout: Layout, shot_count: Size) -> Text {
  require 1 <= shot_count <= max_shots

  "P5\n{layout.width} {layout.height}\n{shot_count}\n"
}

spec fn sample_bytes(shot_count: Int) -> Int {
  if shot_count < 256 { 1 } else { 2 }
}

// What a reader of the file finds at this pixel, counting row by row.
pub spec fn number_at(samples: [u8], shot_count: Int, pixel: Int) -> Int? {
  if pixel < 0 or (pixel + 1) * sample_bytes(shot_count) > samples.size { return none }
  if shot_count < 256 {
    Int(samples[pixel])
  } else {
    256 * samples[2 * pixel] + samples[2 * pixel + 1]
  }
}

pub fn samples_of(chart: Chart, width: Size, rows: Rows, shot_count: Size) -> List<u8> {
  claim result.size == rows.count() * width * sample_bytes(shot_count)
  claim every y in rows.top..rows.bottom {
    every x in 0..width {
      number_at(result, shot_count, (y - rows.top) * width + x) == chart.at(x, y) + 1
    }
  }

  var samples = List<u8>()
  samples.reserve(rows.count() * width)
  for y in rows.top..rows.bottom {
    invariant samples.size == (y - rows.top) * width * sample_bytes(shot_count)

    add_row(chart.from(0, y)[..width], shot_count, edit samples)
  }

  samples
}

simd fn add_row(row: [Shot], shot_count: Size, edit file: List<u8>) {
  proved require file.size % sample_bytes(shot_count) == 0
  claim file.size == old file.size + row.size * sample_bytes(shot_count)
  claim every pixel in 0..old file.size / sample_bytes(shot_count) {
    number_at(file, shot_count, pixel) == number_at(old file, shot_count, pixel)
  }

  claim every x in 0..row.size {
    number_at(file, shot_count, old file.size / sample_bytes(shot_count) + x) == row[x] + 1
  }

  if shot_count < 256 {
    for shot in row { file.push(u8(shot + 1)) }
  } else {
    for shot in row { file.put_be16(shot + 1) }
  }
}

test "a sample takes two bytes once there are 256 shots" {
  layout = Layout { width: 2, height: 1, color: :rgb, depth: :bits8 }
  var narrow = header(layout, 255).into_bytes(), wide = header(layout, 256).into_bytes()
  add_row([0, 254], 255, edit narrow)
  add_row([0, 255], 256, edit wide)
  expect narrow == concat(["P5\n2 1\n255\n", [1, 255]])
  expect wide == concat(["P5\n2 1\n256\n", [0, 1, 1, 0]])
}
