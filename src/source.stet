// Reads a shot a few rows at a time, whichever format it's in.

import cli
import crc
import io
import ./inflate { Scratch }
import ./picture { Layout, Unreadable }
import ./png { Chunk }
import ./png_rows
import ./pnm
import ./window { Rows }

// A file is opened for each read, since a stack can have more shots than can be open at once. A
// pipe has to be held, as it can't be read in parts.
pub type Origin = on_disk(file: cli.File, stat: io.Stat) | held(List<u8>)

// What it takes to carry on reading from some row. A copy reads the same rows again.
pub type Position = in_png(Box<png_rows.Reader>) | in_pnm(header_size: Size)

pub data Source { origin: Origin, layout: Layout, start: Position }

// The shot can't be used. Reading it whole will show why.
pub data Unusable { shot: Size }

// This many bytes stay in the cache until they've been measured.
const group_bytes = 1 << 17

pub fn Source.of(take origin: Origin) -> Source {
  (layout, start) = read_header(origin)
  Source { origin, layout, start }
}

fn read_header(origin: Origin) -> (Layout, Position) {
  (opened, size) = (origin.open(), origin.size())
  var head = List<u8>()

  // Comments can make a PPM's header any length.
  loop {
    head.grow_to(min(16 * head.size + 256, size), 0)
    opened.read_at(0, edit head)
    if head.starts_with(png.signature) {
      reader = png_rows.Reader.new(head, size)
      return (reader.layout, :in_png(Box.of(reader)))
    }

    (layout, header_size) = pnm.read_header(head, size) catch reason {
      if head.size == size { fail reason }
      continue
    }

    return (layout, :in_pnm(header_size))
  }
}

// Reads the rows that come next to the start of `into`, and passes them to `visit` in multiples of
// eight. Returns a checksum, which is the same whenever the same rows are read from that position.
pub fn Source.read(
  self,
  edit position: Position,
  rows: Rows,
  edit into: [u8],
  edit scratch: Scratch,
  visit: fn([u8]),
) -> u32 {
  (opened, size) = (@origin.open(), @layout.row_bytes())
  edit bytes = into[..rows.count() * size]
  match edit position {
    :in_png(reader) => reader.read(
      edit bytes,
      edit scratch,
      (at, edit piece) => opened.read_at(at, edit piece),
      visit,
    )
    :in_pnm(header_size) => {
      var checksum = u32(0)
      step = group_bytes.ceil_div(size).round_up(8) * size
      for start in 0..bytes.size by step {
        edit group = bytes[start..].first_items(step)
        opened.read_at(header_size + rows.top * size + start, edit group)
        checksum = crc.crc32(checksum, group)
        visit(group)
      }

      checksum
    }
  }
}

// `position` has to be past the last row.
pub fn Source.display(self, position: Position) -> List<Chunk> {
  :in_png(reader) = position else return []
  opened = @origin.open()
  reader.display((at, edit into) => opened.read_at(at, edit into))
}

type Opened = file(io.File) | bytes([u8])

fn Origin.open(self) -> Opened {
  match self {
    :on_disk(file, _) => :file(io.open(file.path()))
    :held(bytes) => :bytes(bytes)
  }
}

fn Origin.size(self) -> Size {
  match self {
    :on_disk(_, stat) => Size(stat.size)
    :held(bytes) => bytes.size
  }
}

fn Opened.read_at(self, at: Size, edit into: [u8]) {
  match self {
    :file(file) => if file.read_at(at, edit into) < into.size { fail Unreadable.truncated }
    :bytes(bytes) => into.copy_from(bytes[at..at + into.size])
  }
}
