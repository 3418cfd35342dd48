// Reads Netpbm's binary formats, PGM (P5) and PPM (P6).
must not panic

import ./picture { Color, Depth, Layout, Picture, Side, Unreadable }

const digits = ascii_set("0123456789")
const blanks = ascii_set(" \t\r\n")
const line_ends = ascii_set("\r\n")

// Takes the file, so that its memory can become the picture's.
pub fn decode(take file: List<u8>) -> Picture {
  color: Color = match file[..] {
    ['P', '5', ..] => :gray
    ['P', '6', ..] => :rgb
    else => fail Unreadable.unknown_format
  }

  var at: Size = 2
  width = Side.of(read_number(file, edit at)) else fail Unreadable.bad_header
  height = Side.of(read_number(file, edit at)) else fail Unreadable.bad_header
  depth: Depth = match read_number(file, edit at) {
    255 => :bits8
    65_535 => :bits16
    else => fail Unreadable.odd_maximum
  }

  // Exactly one blank ends the header, since the first sample may look like another.
  separator = file.get(at) else fail Unreadable.truncated
  if not blanks.has(separator) { fail Unreadable.bad_header }
  file.remove_range(0, at + 1)

  layout = Layout { width, height, color, depth }
  expected = i128(layout.row_bytes()) * height
  if file.size < expected { fail Unreadable.truncated }
  if file.size > expected { fail Unreadable.extra_data }
  Picture { layout, bytes: file }
}

// Reads the header's next number, after any blanks and comments.
fn read_number(file: [u8], edit at: Size) -> Int {
  require at <= file.size
  claim at <= file.size

  at = file.skip(at, blanks)
  while file.get(at) == '#' {
    at = file.skip(at + file[at..].find_in_or_end(line_ends), blanks)
  }

  if at == file.size { fail Unreadable.truncated }
  start = at
  at = file.skip(start, digits)
  file[start..at].parse_digits(10) else fail Unreadable.bad_header
}
