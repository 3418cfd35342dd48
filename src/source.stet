// Reads a shot a few rows at a time, whichever format it's in.

import ./inflate { Scratch }
import ./origin { Origin }
import ./picture { Layout, Rows }
import ./png { Chunk }
import ./png_rows
import ./pnm_rows

// What it takes to carry on reading from some row. A copy reads the same rows again.
pub type Position = in_png(Box<png_rows.Reader>) | in_pnm(pnm_rows.Reader)

pub data Source { origin: Origin, layout: Layout, start: Position }

// The shot can't be used. Reading it whole will show why.
pub data Unusable { shot: Size }

// This is enough for a PNG's header, and for most of the others.
const head_bytes = 256

pub fn Source.of(take origin: Origin) -> Source {
  (layout, start) = read_header(origin)
  Source { origin, layout, start }
}

fn read_header(origin: Origin) -> (Layout, Position) {
  // No file can crash this, whatever its format.
  claim never panics
  claim if succeeds and result.1 is :in_pnm(found) { found.layout == result.0 }

  (opened, size) = (origin.open(), origin.size())
  head = opened.first_bytes(min(head_bytes, size))
  if head.starts_with(png.signature) {
    reader = png_rows.Reader.new(head, size)
    return (reader.layout, :in_png(Box.of(reader)))
  }

  reader = pnm_rows.Reader.new(opened, size, head)
  (reader.layout, :in_pnm(reader))
}

// Reads the rows that come next to the start of `into`, and passes them to `visit` in multiples of
// eight. Returns a checksum, which is the same whenever the same rows are read from that position.
pub fn Source.read(
  self,
  edit position: Position,
  rows: Rows,
  edit into: [u8],
  edit scratch: Scratch,
  visit: fn([u8]),
) -> u32 {
  opened = @origin.open()
  match edit position {
    :in_png(reader) => reader.read(
      edit into[..rows.count() * @layout.row_bytes()],
      edit scratch,
      (at, edit piece) => opened.read_at(at, edit piece),
      visit,
    )
    :in_pnm(reader) => {
      var done = pnm_rows.ReadSoFar {}
      while reader.next_group(opened, rows.top, rows.count(), edit into, edit done)
          is some((start, end)) {
        visit(into[start..end])
      }

      done.checksum
    }
  }
}

// `position` has to be past the last row.
pub fn Source.display(self, position: Position) -> List<Chunk> {
  :in_png(reader) = position else return []
  opened = @origin.open()
  reader.display((at, edit into) => opened.read_at(at, edit into))
}
