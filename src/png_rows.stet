// Reads a PNG a few rows at a time, without holding the file. It accepts just the files that
// `png.decode` does, but may give another reason for refusing one.
//
// A `read_at` argument fills its slice from an offset in the file.

import crc
import ./inflate { Bookmark, Inflater, Scratch }
import ./picture { Layout, Unreadable }
import ./png { Chunk, Role, head_size }
import ./png_wavefront

// The chunk that a walk through the file is in. `checksum` is that of its bytes so far.
data Inside { role: Role, left: Size, checksum: u32 }

// A place in the file, which has `data_offset` bytes of compressed data before it.
data Place { offset: Size, data_offset: Size = 0, inside: Inside? = none, is_at_end: Bool = false }

// `places` has where the latest reads began, so that one can be made again. `display` has the
// offset of each chunk that says how to show the pixels.
data Walk { file_size: Size, place: Place, places: List<Place> = [], display: List<Size> = [] }

// A copy carries on from the same row. `above` is the latest one that was read.
pub type Reader {
  pub readonly layout: Layout,
  walk: Walk,
  mark: Bookmark,
  pub readonly above: List<u8>,
  pub readonly rows_read: Size = 0,
}

pub fn Reader.new(head: [u8], file_size: Size) -> Reader {
  layout = png.read_layout(head)

  // This comes before anything is allocated for the size that the header gives.
  if i128(layout.row_bytes()) * layout.height > i128(file_size) * inflate.max_ratio {
    fail Unreadable.truncated
  }

  Reader {
    layout,
    walk: Walk { file_size, place: Place { offset: head_size } },
    mark: Bookmark.new(),
    above: List.filled(layout.row_bytes(), 0),
  }
}

// Fills `rows` as `Source.read` does. After the last row, it checks the rest of the file.
pub fn Reader.read<E>(
  edit self,
  edit rows: [u8],
  edit scratch: Scratch,
  read_at: fn(Size, edit [u8]) fails E,
  visit: fn([u8]),
) -> u32 {
  size = @above.size
  (count, step) = (rows.size / size, png_wavefront.rows_at_once(@layout.pixel_bytes()) * size)
  edit walk = @walk
  walk.rewind(@mark.offset())
  mark = replace(edit @mark, Bookmark.new())
  var inflater = Inflater.resume(mark, walk.place.data_offset, rows.size + count, edit scratch)
  for start in 0..rows.size by step {
    edit group = rows[start..].first_items(step)
    inflater.read(
      group.size + group.size / size,
      (edit into) => walk.next_data(edit into, read_at),
      lines => {
        png_wavefront.undo(lines, @layout.pixel_bytes(), @above, edit group)
      },
    )

    @above.copy_from(group.last_items(size))
    visit(group)
  }

  @rows_read += count
  if @rows_read == @layout.height {
    inflater.finish((edit into) => walk.next_data(edit into, read_at))
  }

  @mark = inflater.into_bookmark(edit scratch)
  @mark.checksum
}

// Returns the chunks that say how to show the pixels. Some may come after the last row.
pub fn Reader.display<E>(self, read_at: fn(Size, edit [u8]) fails E) -> List<Chunk> {
  require @walk.place.is_at_end

  @walk.display.map(offset => {
    var bytes = List<u8>.filled(4, 0)
    read_at(offset, edit bytes)
    size = 12 + Int(bytes.load_be32(0))
    if size > @walk.file_size - offset { fail Unreadable.truncated }
    bytes.grow_to(size, 0)
    read_at(offset, edit bytes)
    png.whole_chunk(bytes)
  })
}

// Goes back to the last read that began at or before this byte of the compressed data.
fn Walk.rewind(edit self, data_offset: Size) {
  while @place.data_offset > data_offset {
    @place = @places.pop() else panic("the inflater never goes back")
  }

  @places.clear()
}

// Reads on through the file, and moves any compressed data to the start of `into`. Returns its
// size, or none after the last chunk.
fn Walk.next_data<E>(edit self, edit into: [u8], read_at: fn(Size, edit [u8]) fails E) -> Size? {
  if @place.is_at_end { return none }

  size = min(into.size, @file_size - @place.offset)
  read_at(@place.offset, edit into[..size])
  @sift(edit into[..size])
}

fn Walk.sift(edit self, edit piece: [u8]) -> Size {
  @places.push(@place)
  edit place = @place
  var at: Size = 0, kept: Size = 0
  while not place.is_at_end {
    if edit place.inside is some(chunk) {
      count = min(chunk.left, piece.size - at)
      chunk.checksum = crc.crc32(chunk.checksum, piece[at..at + count])
      if chunk.role is :pixels {
        if kept < at { piece.copy_items(at, kept, count) }
        kept += count
      }

      (at, chunk.left) = (at + count, chunk.left - count)
      expected = piece.be32(at) else break
      if expected != chunk.checksum { fail Unreadable.damaged }
      place.is_at_end = chunk.role is :end
      (at, place.inside) = (at + 4, none)
    } else {
      name = piece.slice(at + 4, at + 8) else break
      role = png.role_of(name)
      if role is :display and place.offset + at > (@display.last() else 0) {
        @display.push(place.offset + at)
      }

      place.inside = Inside { role, left: piece.load_be32(at), checksum: crc.crc32(0, name) }
      at += 8
    }
  }

  if at == 0 { fail Unreadable.truncated }
  (place.offset, place.data_offset) = (place.offset + at, place.data_offset + kept)
  kept
}
