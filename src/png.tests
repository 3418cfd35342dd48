import random
import ./inflate { Scratch }
import ./model
import ./png_rows { Reader }

type Extent = Int where 1 <= it <= 12

// Writes a whole picture as one band. Other modules' tests use this too.
pub fn encode(picture: Picture, display: [Chunk]) -> List<u8> {
  var joiner = Joiner.new(picture.layout)
  band = Band.of(picture.layout, picture.bytes)
  concat([head(picture.layout, display), joiner.lead_in(band), band.chunks, joiner.tail()])
}

// Filters the rows in the words of the PNG standard, each by a filter chosen at random.
fn plainly_filtered(picture: Picture, seed: Int) -> List<u8> {
  var rng = random.new(seed), out = List<u8>()
  step = picture.layout.pixel_bytes()
  for y in 0..picture.layout.height {
    filter = rng.below(5)
    out.push(u8(filter))
    for at, byte in picture.row(y) {
      a = if at >= step { Int(picture.row(y)[at - step]) } else { 0 }
      b = if y > 0 { Int(picture.row(y - 1)[at]) } else { 0 }
      c = if at >= step and y > 0 { Int(picture.row(y - 1)[at - step]) } else { 0 }
      (pa, pb, pc) = ((b - c).abs(), (a - c).abs(), (a + b - 2 * c).abs())
      paeth = if pa <= pb and pa <= pc { a } else if pb <= pc { b } else { c }
      out.push(u8.wrap(Int(byte) - [0, a, b, (a + b) / 2, paeth][filter]))
    }
  }

  out
}

// `kind` is the header's last five bytes. The data is split between two chunks.
fn png_file(
  width: Int,
  height: Int,
  kind: [u8],
  rows: [u8],
  extra_chunk: Str = "tEXt",
) -> List<u8> {
  var file: List<u8> = copy signature[..]
  write_chunk(edit file, "IHDR", concat([u32(width).be_bytes(), u32(height).be_bytes(), kind]))
  write_chunk(edit file, extra_chunk, "abc")
  compressed = gzip.compress(rows, :zlib)
  write_chunk(edit file, "IDAT", compressed[..3])
  write_chunk(edit file, "IDAT", compressed[3..])
  write_chunk(edit file, "IEND", [])
  file
}

// Reads up to 20 rows at a time, and reads each lot a second time from a copy of the reader.
fn by_rows(file: [u8]) -> Photo {
  var reader = Reader.new(file.first_items(head_size), file.size), bytes = List<u8>()
  layout = reader.layout
  var scratch = Scratch.new()
  for top in 0..layout.height by 20 {
    var again = copy reader
    var rows = List<u8>.filled(min(20, layout.height - top) * layout.row_bytes(), 0)
    checksum = read_rows(edit reader, file, edit rows, edit scratch)
    bytes.extend(rows)
    expect read_rows(edit again, file, edit rows, edit scratch) == checksum
    expect bytes.ends_with(rows)
  }

  display = reader.display((at, edit into) => into.copy_from(file[at..at + into.size]))
  Photo { picture: Picture { layout, bytes }, display }
}

fn read_rows(edit reader: Reader, file: [u8], edit rows: [u8], edit scratch: Scratch) -> u32 {
  reader.read(
    edit rows,
    edit scratch,
    (at, edit into) => into.copy_from(file[at..at + into.size]),
    _ => {},
  )
}

// Decodes a file plainly, and checks that reading it by rows comes to the same.
fn by_both(file: [u8]) -> Photo {
  photo = decode(file) catch reason {
    expect by_rows(file) fails _
    fail reason
  }

  expect (some(by_rows(file)) catch _ { none }) == photo
  photo
}

const gray8: List<u8> = [8, 0, 0, 0, 0]

test "reads every filter in every layout" (
  width: Extent,
  height: Extent,
  color: Color,
  depth: Depth,
  seed: u32,
) {
  picture = model.noise(Layout { width, height, color, depth }, seed)
  kind: List<u8> = [8 * depth.bytes, [u8(0), 4, 2, 6][color.channels - 1], 0, 0, 0]
  expect by_both(png_file(width, height, kind, plainly_filtered(picture, seed)))
    == Photo { picture }
}

test "reads back what it writes" (
  width: Extent,
  height: Extent,
  color: Color,
  depth: Depth,
  seed: u32,
) {
  picture = model.noise(Layout { width, height, color, depth }, seed)
  display: List<Chunk> = [Chunk { name: "sRGB".bytes, body: [1] }]
  expect by_both(encode(picture, display)) == Photo { picture, display }
}

test "keeps a color profile, and skips a comment or a suggested palette" {
  expect by_both(png_file(1, 1, gray8, [0, 7], "iCCP")).display
    == [Chunk { name: "iCCP".bytes, body: "abc".bytes }]
  expect by_both(png_file(1, 1, gray8, [0, 7], each("tEXt", "PLTE"))).display == []
}

test "refuses the kinds that it can't read" {
  expect by_both(png_file(1, 1, [8, 3, 0, 0, 0], [0, 7])) fails :unsupported_png  // a palette
  expect by_both(png_file(1, 1, [4, 0, 0, 0, 0], [0, 7])) fails :unsupported_png  // 4 bits
  expect by_both(png_file(1, 1, [8, 0, 0, 0, 1], [0, 7])) fails :unsupported_png  // interlaced
  expect by_both(png_file(1, 1, gray8, [0, 7], "NEWS")) fails :unsupported_png
  expect by_both(png_file(1, 1, gray8, [0, 7], "tRNS")) fails :transparent_color
}

test "refuses data that doesn't fit the header" {
  expect by_both(png_file(0, 1, gray8, [0])) fails :bad_header
  expect by_both(png_file(2_147_483_647, 2_147_483_647, [16, 6, 0, 0, 0], [0])) fails :bad_header
  expect by_both(png_file(1_000_000, 1_000_000, gray8, [0, 7])) fails :truncated
  expect by_both(png_file(1, 1, gray8, [0, 7, 7])) fails :damaged
  expect by_both(png_file(1, 1, gray8, [5, 7])) fails :damaged
}

test "notices a change to any byte, and a cut at any point" {
  file = png_file(2, 1, gray8, [0, 7, 9])
  for at in 0..file.size {
    var changed = copy file
    changed[at] ^= 0x10
    expect by_both(changed) fails _
    expect by_both(file[..at]) fails _
  }
}

// Random damage seldom gets past a checksum, so these files are made with the right ones.
test "any rows are read if they have the right size and known filters, and are refused if not" (
  rows: List<u8>,
  is_short: Bool,
) {
  width = max(rows.size - 1, 1) + Int(is_short)
  file = png_file(width, 1, gray8, rows)
  if rows.size != width + 1 {
    expect by_both(file) fails :truncated
  } else if rows[0] > 4 {
    expect by_both(file) fails :damaged
  } else {
    expect by_both(file).picture.bytes.size == width
  }
}

test "reads a long file in chunks of any size, and keeps a chunk that follows the rows" (
  seed: u32,
) {
  var rng = random.new(seed)
  picture = model.noise(Layout { width: 500, height: 50, color: :rgb, depth: :bits8 }, seed)
  (before, after) = (
    Chunk { name: "iCCP".bytes, body: List.filled(rng.below(70_000), 1) },
    Chunk { name: "eXIf".bytes, body: [2] },
  )

  var file = copy png_file(500, 50, [8, 2, 0, 0, 0], [])[..head_size]
  write_chunk(edit file, before.name, before.body)
  compressed = gzip.compress(plainly_filtered(picture, seed), :zlib, :fast)
  for body in compressed.chunks(1 + rng.below(1 << rng.below(18))) {
    write_chunk(edit file, "IDAT", body)
    if rng.below(9) == 0 { write_chunk(edit file, "IDAT", []) }
  }

  write_chunk(edit file, after.name, after.body)
  write_chunk(edit file, "IEND", [])
  expect by_both(file + "ignored".bytes) == Photo { picture, display: [before, after] }
}
