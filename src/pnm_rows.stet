// Reads a PGM or PPM a few rows at a time, without holding the file.
must not panic

import crc
import ./origin { Opened }
import ./picture { Layout }
import ./pnm

// Every offset in the file is a Size.
pub data Reader { layout: Layout, header_size: Size }
  where header_size + i128(layout.row_bytes()) * layout.height <= 1 << 56

// This many bytes stay in the cache until they've been measured.
const group_bytes = 1 << 17

// `start` is the first of the file's bytes.
pub fn Reader.new(file: Opened, file_size: Size, take start: List<u8>) -> Reader {
  var head = start

  // Comments can make the header any length.
  loop {
    (layout, header_size) = pnm.read_header(head, file_size) catch reason {
      if head.size == file_size or reason is :unknown_format { fail reason }
      head = file.first_bytes(min(16 * head.size + 256, file_size))
      continue
    }

    return Reader { layout, header_size }
  }
}

// How much of some rows has been read.
pub data ReadSoFar { bytes: Size = 0, checksum: u32 = 0 }

// Reads the next multiple of eight of the `count` rows from `top` to its place in `into`, and
// returns where that starts and ends. Returns none once they've all been read.
pub fn Reader.next_group(
  self,
  file: Opened,
  top: Size,
  count: Size,
  edit into: [u8],
  edit done: ReadSoFar,
) -> (Size, Size)? {
  require top + count <= @layout.height, into.size >= i128(count) * @layout.row_bytes()
  claim if succeeds and result is some(group) { group.0 < group.1 <= into.size }

  (size, start) = (@layout.row_bytes(), done.bytes)
  end = min(start + group_bytes.ceil_div(size).round_up(8) * size, count * size)
  if end <= start { return none }

  file.read_at(@header_size + top * size + start, edit into[start..end])
  done = ReadSoFar { bytes: end, checksum: crc.crc32(done.checksum, into[start..end]) }
  (start, end)
}
