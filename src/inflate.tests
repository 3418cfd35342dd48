import gzip
import random

// Reads `size` bytes, in pieces of any size, going back to a bookmark after each.
fn inflated(stream: [u8], size: Size, seed: Int) -> List<u8> {
  var rng = random.new(seed), out = List<u8>.filled(size, 0), done = 0, mark = Bookmark.new()
  var scratch = Scratch.new()
  loop {
    count = min(rng.below(1 << (4 + rng.below(17))), size - done)
    piece = 1 + rng.below(piece_size)
    var at: Size = rng.below(mark.offset() + 1)
    var inflater = Inflater.resume(mark, at, count, edit scratch)
    inflater.read(
      count,
      (edit into) => feed(stream, edit at, edit into[..piece]),
      bytes => out[done..done + count].copy_from(bytes),
    )
    done += count
    if done == size {
      inflater.finish((edit into) => feed(stream, edit at, edit into))
      return out
    }

    mark = inflater.into_bookmark(edit scratch)
  }
}

fn feed(stream: [u8], edit at: Size, edit into: [u8]) -> Size? {
  piece = stream[at..].first_items(into.size)
  if piece.is_empty() { return none }
  into[..piece.size].copy_from(piece)
  at += piece.size
  piece.size
}

fn expect_same_as_gzip(stream: [u8], size: Size, seed: Int) {
  plain: List<u8>? = some(gzip.decompress(stream, size, :zlib)) catch _ { none }
  if plain is some(bytes) and bytes.size == size {
    expect inflated(stream, size, seed) == bytes
  } else {
    expect inflated(stream, size, seed) fails _
  }
}

// Stretches of faint noise, strong noise, runs and repeats.
fn any_bytes(size: Size, seed: Int) -> List<u8> {
  var rng = random.new(seed), bytes = List<u8>()
  while bytes.size < size {
    (spread, period) = (1 << rng.below(9), 1 + rng.below(1 << rng.below(16)))
    is_repeat = rng.below(3) == 0 and period <= bytes.size
    for _ in 0..min(rng.below(1 << rng.below(17)), size - bytes.size) {
      noise = if rng.below(100) == 0 { rng.below(256) } else { rng.below(spread) }
      bytes.push(if is_repeat { bytes[bytes.size - period] } else { u8(noise) })
    }
  }

  bytes
}

test "reads what gzip writes" (size: u16, seed: u32) {
  bytes = any_bytes(size, seed)
  expect inflated(gzip.compress(bytes, :zlib), size, seed) == bytes
}

test "reads a stream that's longer than its buffers" {
  seed = each(0..4)
  bytes = if seed == 0 { List.filled(900_000, u8(7)) } else { any_bytes(900_000, seed) }
  expect inflated(gzip.compress(bytes, :zlib, :fast), bytes.size, seed) == bytes
}

test "a stream that's changed, cut or added to fares as it does with gzip" (size: u16, seed: u32) {
  var rng = random.new(seed), stream = gzip.compress(any_bytes(size / 4, seed), :zlib)
  at = rng.below(min(stream.size, 1 << rng.below(16)))
  match rng.below(3) {
    0 => stream[at] ^= u8(1 << rng.below(8))
    1 => stream.truncate(stream.size - at)
    else => stream.extend(List.filled(at, u8(rng.below(2))))
  }

  expect_same_as_gzip(stream, size / 4, seed)
}

data BitWriter { bytes: List<u8> = [0x78, 1], bits: Int = 0 }

fn BitWriter.put(edit self, value: Int, count: Int) {
  for bit in 0..count {
    if @bits % 8 == 0 { @bytes.push(0) }
    @bytes[@bytes.size - 1] |= u8(((value >> bit) & 1) << (@bits % 8))
    @bits += 1
  }
}

data Code { sizes: List<Int>, words: List<Int>, used: List<Int> }

fn BitWriter.put_symbol(edit self, code: Code, symbol: Int) {
  for bit in reverse 0..code.sizes[symbol] { @put(code.words[symbol] >> bit, 1) }
}

// A code of any shape for up to `count` symbols, which include `first`. A few have a word to spare.
fn any_code(edit rng: random.Rng, count: Size, first: Size) -> Code {
  var leaves: List<Int> = [1, 1]
  for _ in 0..rng.below(2) * rng.below(count - 1) + rng.below(2) {
    at = if rng.below(2) == 0 { leaves.size - 1 } else { rng.below(leaves.size) }
    if leaves[at] == 15 or leaves.size == count { continue }
    leaves[at] += 1
    leaves.push(leaves[at])
  }

  if rng.below(8) == 0 { _ = leaves.pop() }
  var others = List.filled_by(count, symbol => symbol).filter(symbol => symbol != first)
  rng.shuffle(edit others)
  var used: List<Int> = [first]
  used.extend(others[..leaves.size - 1])
  var sizes = List.filled(count, 0), words = List.filled(count, 0), word = 0
  for k, symbol in used { sizes[symbol] = leaves[k] }
  for size in 1..=15 {
    for symbol in 0..count {
      if sizes[symbol] == size { (words[symbol], word) = (word, word + 1) }
    }

    word *= 2
  }

  Code { sizes, words, used }
}

// No compressor would use its longest codes as often as this does.
test "a block with any codes fares as it does with gzip" (symbols: u16, seed: u32) {
  var rng = random.new(seed), writer = BitWriter {}, out = List<u8>()
  (literals, distances) = (any_code(edit rng, 286, 256), any_code(edit rng, 30, 0))
  for (value, bits) in [(5, 3), (29, 5), (29, 5), (15, 4)] { writer.put(value, bits) }
  for symbol in header_order {
    writer.put(if symbol < 16 { 4 } else { 0 }, 3)
  }

  for size in literals.sizes + distances.sizes { writer.put(u8(size).reverse_bits() >> 4, 4) }
  for _ in 0..symbols / 8 {
    symbol = literals.used[rng.below(literals.used.size)]
    far = distances.used[rng.below(distances.used.size)]
    if symbol < 256 {
      writer.put_symbol(literals, symbol)
      out.push(u8(symbol))
    } else if symbol > 256 {
      (length, distance) = (huffman.lengths[symbol - 257], huffman.distances[far])
      (longer, further) = (rng.below(1 << length.extra_bits), rng.below(1 << distance.extra_bits))
      if distance.base + further > out.size { continue }
      writer.put_symbol(literals, symbol)
      writer.put(longer, length.extra_bits)
      writer.put_symbol(distances, far)
      writer.put(further, distance.extra_bits)
      for _ in 0..length.base + longer { out.push(out[out.size - distance.base - further]) }
    }
  }

  writer.put_symbol(literals, 256)
  writer.bytes.put_be32(adler.update(adler.start, out))
  expect_same_as_gzip(writer.bytes, out.size, seed)
}
