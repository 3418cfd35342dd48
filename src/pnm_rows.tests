import ./inflate { Scratch }
import ./model
import ./picture { Depth, Picture, Rows }
import ./source { Source }

type Few = Int where 1 <= it <= 20

fn read_in_strips(file: [u8], strip_height: Size) -> Picture {
  shot = Source.of(:held(file))
  var position = copy shot.start, scratch = Scratch.new(), bytes = List<u8>()
  var strip = List<u8>.filled(strip_height * shot.layout.row_bytes(), 0)
  for top in 0..shot.layout.height by strip_height {
    rows = Rows { top, bottom: min(top + strip_height, shot.layout.height) }
    _ = shot.read(edit position, rows, edit strip, edit scratch, group => bytes.extend(group))
  }

  Picture { layout: shot.layout, bytes }
}

test "any strips give the picture, after a comment of any length" (
  width: Few,
  height: Few,
  depth: Depth,
  strip_height: Few,
  comment: u16,
) {
  picture = model.noise(Layout { width, height, color: :rgb, depth }, comment)
  maximum = if depth is :bits8 { 255 } else { 65_535 }
  file = concat(["P6 #{"-".repeat(comment)}\n{width} {height} {maximum}\n", picture.bytes])
  expect read_in_strips(file, strip_height) == picture
  expect read_in_strips(file[..file.size - 1], strip_height) fails :truncated
}

test "a header may be cut anywhere by the first read" {
  file = "P5{" ".repeat(each(240..=256))}1 1 65535\nab"
  expect read_in_strips(file, 1).bytes == "ab".bytes
}

test "a strip that's larger than a group is read whole" {
  picture = model.noise(Layout { width: 9000, height: 50, color: :gray, depth: :bits8 }, 1)
  expect read_in_strips(concat(["P5 9000 50 255\n", picture.bytes]), 24) == picture
}

test "the checksum of a strip covers each of its groups" {
  (rows, blank) = (Rows { top: 0, bottom: 50 }, List<u8>.filled(9000 * 50, 0))
  var file = concat(["P5 9000 50 255\n", blank]), checksums = Set<u32>()
  for row in [0, 24, 49] {
    file[100 + 9000 * row] = 1
    shot = Source.of(:held(file))
    var position = copy shot.start, strip = copy blank, scratch = Scratch.new()
    checksums.add(shot.read(edit position, rows, edit strip, edit scratch, _ => {}))
  }

  expect checksums.size == 3
}
