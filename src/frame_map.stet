// Writes the frame map as a PGM file, in which each sample is a shot's number, from 1. Its maximum
// is the number of shots, so a viewer shows the stack from dark to white, and a script gets the
// exact numbers.

import ./contest { Shot }
import ./picture { Layout }

// PGM can't hold a larger number.
pub const max_shots = 65_535

pub fn header(layout: Layout, shot_count: Size) -> Text {
  require 1 <= shot_count <= max_shots

  "P5\n{layout.width} {layout.height}\n{shot_count}\n"
}

pub simd fn add_row(row: [Shot], shot_count: Size, edit file: List<u8>) {
  if shot_count < 256 {
    for shot in row { file.push(u8(shot + 1)) }
  } else {
    for shot in row { file.put_be16(shot + 1) }
  }
}

test "a sample takes two bytes once there are 256 shots" {
  layout = Layout { width: 2, height: 1, color: :rgb, depth: :bits8 }
  var narrow = header(layout, 255).into_bytes(), wide = header(layout, 256).into_bytes()
  add_row([0, 254], 255, edit narrow)
  add_row([0, 255], 256, edit wide)
  expect narrow == concat(["P5\n2 1\n255\n", [1, 255]])
  expect wide == concat(["P5\n2 1\n256\n", [0, 1, 1, 0]])
}
