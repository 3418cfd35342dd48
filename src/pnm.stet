// Reads Netpbm's binary formats, PGM (P5) and PPM (P6).
must not panic

import ./picture { Color, Depth, Layout, Picture, Side, Unreadable }

const digits = ascii_set("0123456789")
const blanks = ascii_set(" \t\r\n")
const line_ends = ascii_set("\r\n")

// Takes the file, so that its memory can become the picture's.
pub fn decode(take file: List<u8>) -> Picture {
  (layout, header_size) = read_header(file, file.size)
  file.remove_range(0, header_size)
  Picture { layout, bytes: file }
}

// Returns the layout and the size of the header. `file` needs only the first of the file's bytes.
pub fn read_header(file: [u8], file_size: Size) -> (Layout, Size) {
  claim if succeeds {
    result.1 <= file.size and file_size - result.1 == i128(result.0.row_bytes()) * result.0.height
  }

  color: Color = match file[..] {
    ['P', '5', ..] => :gray
    ['P', '6', ..] => :rgb
    else => fail Unreadable.unknown_format
  }

  var at: Size = 2
  width = Side.of(read_number(file, edit at)) else fail Unreadable.bad_header
  height = Side.of(read_number(file, edit at)) else fail Unreadable.bad_header
  depth: Depth = match read_number(file, edit at) {
    255 => :bits8
    65_535 => :bits16
    else => fail Unreadable.odd_maximum
  }

  // Exactly one blank ends the header, since the first sample may look like another.
  separator = file.get(at) else fail Unreadable.truncated
  if not blanks.has(separator) { fail Unreadable.bad_header }

  layout = Layout { width, height, color, depth }
  expected = i128(layout.row_bytes()) * height + at + 1
  if file_size < expected { fail Unreadable.truncated }
  if file_size > expected { fail Unreadable.extra_data }
  (layout, at + 1)
}

// Reads the header's next number, after any blanks and comments.
fn read_number(file: [u8], edit at: Size) -> Int {
  require at <= file.size
  claim at <= file.size

  at = file.skip(at, blanks)
  while file.get(at) == '#' {
    at = file.skip(at + file[at..].find_in_or_end(line_ends), blanks)
  }

  if at == file.size { fail Unreadable.truncated }
  start = at
  at = file.skip(start, digits)
  file[start..at].parse_digits(10) else fail Unreadable.bad_header
}
