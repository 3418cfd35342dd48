// Reads and writes the kinds of PNG that photographs come in: gray or RGB, with or without alpha,
// at 8 or 16 bits, and not interlaced.

import crc
import cursor
import gzip
import ./adler
import ./deflate
import ./picture { Color, Depth, Layout, Picture, Side, Unreadable }
import ./png_filters { Filter }

pub const signature: [u8; 8] = [0x89, 'P', 'N', 'G', '\r', '\n', 0x1a, '\n']

// The size of the signature and the header chunk.
pub const head_size = 33

// These chunks say how to show the pixels, so a picture that lost them would change its colors,
// its size in print or its orientation.
const display_chunks: List<Text> = ["cHRM", "cICP", "eXIf", "gAMA", "iCCP", "pHYs", "sRGB"]

pub data Chunk { name: List<u8>, body: List<u8> }

// `display` has the file's `display_chunks`.
pub data Photo { picture: Picture, display: List<Chunk> = [] }

table color_code(color: Color) -> u8 {
  :gray       => 0
  :rgb        => 2
  :gray_alpha => 4
  :rgb_alpha  => 6
}

// What a chunk after the header is for.
pub type Role = pixels | display | end | skipped

pub fn role_of(name: [u8]) -> Role {
  if name == "IDAT".bytes { return :pixels }
  if name == "IEND".bytes { return :end }
  if display_chunks.any(kept => kept.bytes == name) { return :display }

  // Only an alpha channel makes a pixel empty, so this color would leave holes in the picture.
  if name == "tRNS".bytes { fail Unreadable.transparent_color }

  // A capital marks a chunk that can't be skipped. In an RGB file, a palette is only a hint.
  if name is ['A'..='Z', ..] and name != "PLTE".bytes { fail Unreadable.unsupported_png }
  :skipped
}

// This is the plain reader, which says what's wrong with a file. The merge uses png_rows.stet.
pub fn decode(file: [u8]) -> Photo {
  layout = read_layout(file) catch Unreadable(reason) {
    // The cure for a transparent color is also the cure for a palette, which often has one.
    is_transparent = reason is :unsupported_png and has_chunk(file, "tRNS")
    fail if is_transparent { Unreadable.transparent_color } else { reason }
  }

  var chunks = cursor.new(file[head_size..]), compressed = List<u8>(), display = List<Chunk>()
  loop {
    (name, body) = read_chunk(edit chunks)
    match role_of(name) {
      :pixels => compressed.extend(body)
      :display => display.push(Chunk { name: copy name, body: copy body })
      :end => break
      :skipped => {}
    }
  }

  Photo { picture: unpack(layout, compressed), display }
}

// It only looks as far as the file is sound.
fn has_chunk(file: [u8], wanted: [u8]) -> Bool {
  var chunks = cursor.new(file[signature.size..])
  loop {
    (name, _) = read_chunk(edit chunks) catch _ { return false }
    if name == wanted { return true }
    if name == "IEND".bytes { return false }
  }
}

pub fn read_layout(file: [u8]) -> Layout {
  first = whole_chunk(file.strip_prefix(signature) else fail Unreadable.unknown_format)
  if first.name != "IHDR".bytes { fail Unreadable.bad_header }
  read_header(first.body)
}

// Returns the chunk that these bytes begin with.
pub fn whole_chunk(bytes: [u8]) -> Chunk {
  var chunks = cursor.new(bytes)
  (name, body) = read_chunk(edit chunks)
  Chunk { name: copy name, body: copy body }
}

// Returns the chunk's name and its body.
fn read_chunk(edit chunks: cursor.Cursor) -> ([u8], [u8]) {
  size = chunks.be32() catch _ { fail Unreadable.truncated }
  contents = chunks.bytes(4 + Int(size)) catch _ { fail Unreadable.truncated }
  checksum = chunks.be32() catch _ { fail Unreadable.truncated }
  if checksum != crc.crc32(0, contents) { fail Unreadable.damaged }
  (contents[..4], contents[4..])
}

fn read_header(header: [u8]) -> Layout {
  if header.size != 13 { fail Unreadable.bad_header }
  width = Side.of(header.load_be32(0)) else fail Unreadable.bad_header
  height = Side.of(header.load_be32(4)) else fail Unreadable.bad_header

  // The zeros are the methods of compression, filtering and interlacing.
  [bits, code, 0, 0, 0] = header[8..] else fail Unreadable.unsupported_png
  depth =
    Depth.all.first_where(it => 8 * Int(it.bytes) == bits) else fail Unreadable.unsupported_png
  color = Color.all.first_where(it => color_code(it) == code) else fail Unreadable.unsupported_png
  Layout { width, height, color, depth }
}

// Decompresses the rows, and then drops their filter bytes and undoes their filters in place.
fn unpack(layout: Layout, compressed: [u8]) -> Picture {
  row_bytes = layout.row_bytes()
  size = Size.of(i128(row_bytes + 1) * layout.height) else fail Unreadable.bad_header
  var bytes = gzip.decompress(compressed, size, :zlib) catch _ { fail Unreadable.damaged }
  if bytes.size != size { fail Unreadable.truncated }

  blank_row = List<u8>.filled(row_bytes, 0)
  for y in 0..layout.height {
    start = y * row_bytes
    filter = Filter.all.get(bytes[start + y]) else fail Unreadable.damaged
    bytes.copy_items(start + y + 1, start, row_bytes)
    if y == 0 {
      png_filters.undo(filter, layout.pixel_bytes(), blank_row, edit bytes[..row_bytes])
    } else {
      png_filters.undo(
        filter,
        layout.pixel_bytes(),
        bytes[start - row_bytes..start],
        edit bytes[start..start + row_bytes],
      )
    }
  }

  bytes.truncate(row_bytes * layout.height)
  Picture { layout, bytes }
}

// A file is its head, then each band after its lead-in, and then the tail.
pub fn head(layout: Layout, display: [Chunk]) -> List<u8> {
  var header = List<u8>()
  header.put_be32(u32(layout.width))
  header.put_be32(u32(layout.height))
  header.extend([8 * layout.depth.bytes, color_code(layout.color), 0, 0, 0])

  var file: List<u8> = copy signature[..]
  write_chunk(edit file, "IHDR", header)
  for chunk in display { write_chunk(edit file, chunk.name, chunk.body) }
  write_chunk(edit file, "IDAT", zlib_header)
  file
}

const zlib_header: [u8; 2] = [0x78, 1]

// Some rows, compressed without the rest of the picture. The first is only kept, since its filter
// needs the row above. `checksum` and `size` are those of the others, once they're filtered.
pub type Band {
  pub readonly chunks: List<u8> = [],
  checksum: u32 = adler.start,
  size: Size = 0,
  first_row: List<u8>,
  last_row: List<u8>,
}

pub fn Band.of(layout: Layout, rows: [u8]) -> Band {
  size = layout.row_bytes()
  (count, batch) = (rows.size / size, max(deflate.block_size / (size + 1), 1))
  var band = Band { first_row: copy rows[..size], last_row: copy rows.last_items(size) }
  var lines = List<u8>.filled(min(batch, count - 1) * (size + 1), u8(Int(Filter.paeth)))
  band.chunks.reserve(rows.size)
  for first in 1..count by batch {
    end = min(first + batch, count)
    for y in first..end {
      edit line = lines.chunk(y - first, size + 1)
      png_filters.apply_paeth(
        layout.pixel_bytes(),
        rows.chunk(y - 1, size),
        rows.chunk(y, size),
        edit line[1..],
      )
    }

    for block in lines[..(end - first) * (size + 1)].chunks(deflate.block_size) { band.add(block) }
  }

  band
}

fn Band.add(edit self, filtered: [u8]) {
  start = @chunks.size
  @chunks.put_be32(0)
  @chunks.extend("IDAT")
  deflate.compress(filtered, edit @chunks)
  @chunks.store_be32(start, u32(@chunks.size - start - 8))
  @chunks.put_be32(crc.crc32(0, @chunks[start + 4..]))
  (@checksum, @size) = (adler.update(@checksum, filtered), @size + filtered.size)
}

pub type Joiner { layout: Layout, last_row: List<u8>, checksum: u32 = adler.start }

pub fn Joiner.new(layout: Layout) -> Joiner {
  Joiner { layout, last_row: List.filled(layout.row_bytes(), 0) }
}

// Returns the chunks for the next band's first row.
pub fn Joiner.lead_in(edit self, band: Band) -> List<u8> {
  seam = Band.of(@layout, @last_row + band.first_row)
  @checksum = adler.join(adler.join(@checksum, seam.checksum, seam.size), band.checksum, band.size)
  @last_row.copy_from(band.last_row)
  seam.chunks
}

pub fn Joiner.tail(self) -> List<u8> {
  var file = List<u8>()
  write_chunk(edit file, "IDAT", concat([deflate.stream_end, @checksum.be_bytes()]))
  write_chunk(edit file, "IEND", [])
  file
}

fn write_chunk(edit file: List<u8>, name: [u8], body: [u8]) {
  file.put_be32(u32(body.size))
  file.extend(name)
  file.extend(body)
  file.put_be32(crc.crc32(crc.crc32(0, name), body))
}
