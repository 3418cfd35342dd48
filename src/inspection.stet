// Reads a shot through before it's aligned, for what has to be known before any move.

import crc
import ./inflate { Scratch }
import ./observer { Observer }
import ./picture { Rows, Unreadable }
import ./screening { Metering }
import ./sharpness { Detail }
import ./source { Position, Source }

// Aligning reads the rows again in other groups, so each has a checksum of its own.
pub data Inspection { metering: Metering, checksums: List<u32> }

pub fn Inspection.of(source: Source) -> Inspection {
  layout = source.layout
  var position = copy source.start, observer = Observer.new(layout), checksums = List<u32>()
  var pixels = List<u8>.filled(min(strip_height, layout.height) * layout.row_bytes(), 0)
  var detail = List<Detail>()
  var scratch = Scratch.new()
  for top in 0..layout.height by strip_height {
    rows = Rows { top, bottom: min(top + strip_height, layout.height) }
    observer.start_strip(rows, edit detail)
    _ = source.read(edit position, rows, edit pixels, edit scratch, group => {
      observer.add_rows(group, edit detail)
      for row in group.chunks(layout.row_bytes()) { checksums.push(crc.crc32(0, row)) }
    })
  }

  Inspection { metering: observer.metering(), checksums }
}

const strip_height = 32

// Passes on each of these rows, with its number, and fails if one isn't as it was. They have to
// begin no earlier than the last row that was read from this position.
pub fn Inspection.read_again(
  self,
  source: Source,
  edit position: Position,
  rows: Rows,
  edit scratch: Scratch,
  visit: fn(Size, [u8]),
) {
  var first = rows.top

  // A PNG can't skip rows or go back, but it keeps its latest one.
  if position is :in_png(reader) {
    if rows.top < reader.rows_read { visit(rows.top, reader.above) }
    first = reader.rows_read
  }

  size = source.layout.row_bytes()
  var pixels = List<u8>.filled(min(strip_height, rows.bottom - first) * size, 0)
  for top in first..rows.bottom by strip_height {
    strip = Rows { top, bottom: min(top + strip_height, rows.bottom) }
    _ = source.read(edit position, strip, edit pixels, edit scratch, _ => {})
    for y in max(top, rows.top)..strip.bottom {
      row = pixels.chunk(y - top, size)
      if crc.crc32(0, row) != @checksums[y] { fail Unreadable.damaged }
      visit(y, row)
    }
  }
}
