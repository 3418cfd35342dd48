// Compresses filtered rows (RFC 1951). A camera's noise leaves nothing to match, so this only looks
// for runs of zeros, and otherwise relies on Huffman codes.

import ./huffman { end_of_block }
import ./inflate { header_order }

// Each block gets codes of its own.
pub const block_size = 200_000

// Four codes then fit in a word, beside the bits that are left from the last byte.
const max_code_bits = 14
const symbol_count = 286

// Runs are looked for in steps of this many bytes, and only one step in eight is counted.
const step_size = 32
const sampling = 8

// An empty last block.
pub const stream_end: [u8; 5] = [1, 0, 0, 0xff, 0xff]

type CodeSize = u8 where it <= max_code_bits
data Code { words: [u16; symbol_count], sizes: [CodeSize; symbol_count] }

// Adds blocks that stand for `bytes`. They end on a whole byte and refer to nothing before them, so
// that parts of a stream can be compressed separately.
pub fn compress(bytes: [u8], edit out: List<u8>) {
  for block in bytes.chunks(block_size) {
    start = out.size
    add_coded(block, edit out)
    if out.size - start > block.size {
      out.truncate(start)
      add_stored(block, edit out)
    }
  }
}

fn add_stored(bytes: [u8], edit out: List<u8>) {
  for block in bytes.chunks(65_535) {
    out.push(0)
    out.put_le16(u16(block.size))
    out.put_le16(~u16(block.size))
    out.extend(block)
  }
}

fn add_coded(block: [u8], edit out: List<u8>) {
  code = Code.of(estimated_counts(block))
  var room = List<u8>.filled(block.size * max_code_bits / 8 + 256, 0), writer = Writer {}
  writer.put_header(code, edit room)
  var at: Size = 0
  while at < block.size {
    at += writer.put_literals(code, block[at..], edit room)
    if at < block.size { at += writer.put_zeros(code, block[at..], edit room) }
  }

  // An empty stored block pads it to a whole byte.
  writer.put_symbol(code, end_of_block, edit room)
  writer.put(0, 3 + 7, edit room)
  out.extend(room[..writer.at])
  out.put_be32(0xffff)
}

// Every symbol is counted at least once, since it may be among the bytes that were skipped.
fn estimated_counts(block: [u8]) -> [Int; symbol_count] {
  var counts = [1; symbol_count], blank_steps = 0
  for at in 0..block.size by step_size * sampling {
    if is_blank(block, at) {
      blank_steps += 1
    } else {
      for byte in block[at..].first_items(step_size) { counts[byte] += 1 }
    }
  }

  counts[symbol_count - 1] += blank_steps
  counts
}

inline fn is_blank(bytes: [u8], at: Size) -> Bool {
  at + step_size <= bytes.size
    and (bytes.load_le64(at) | bytes.load_le64(at + 8)) == 0
    and (bytes.load_le64(at + 16) | bytes.load_le64(at + 24)) == 0
}

fn Code.of(counts: [Int; symbol_count]) -> Code {
  var order = List.filled_by(symbol_count, symbol => symbol)
  order.sort_by_int(symbol => counts[symbol])

  // Making the rarest symbols more common shortens their codes.
  var least = 1, depths = huffman_depths(order.map(symbol => counts[symbol]))
  while depths.any(depth => depth > max_code_bits) {
    least *= 2
    depths = huffman_depths(order.map(symbol => max(counts[symbol], least)))
  }

  var code = Code { words: [0; symbol_count], sizes: [0; symbol_count] }
  var next = [0; max_code_bits + 2]
  for rank, symbol in order {
    code.sizes[symbol] = CodeSize(depths[rank])
    next[depths[rank] + 1] += 1
  }

  for size in 1..=max_code_bits { next[size] = 2 * (next[size - 1] + next[size]) }
  for symbol in 0..symbol_count {
    size = code.sizes[symbol]
    code.words[symbol] = u16(u32(next[size]).reverse_bits() >> (32 - size))
    next[size] += 1
  }

  code
}

// Returns each leaf's depth in a Huffman tree. The counts have to be in rising order.
fn huffman_depths(counts: [Int]) -> List<Int> {
  leaves = counts.size
  var weights = copy counts, parents = List.filled(2 * leaves - 1, 0), leaf = 0, branch = leaves
  for parent in leaves..2 * leaves - 1 {
    var weight = 0
    for _ in 0..2 {
      is_leaf = leaf < leaves and (branch == parent or weights[leaf] <= weights[branch])
      lightest = if is_leaf { leaf } else { branch }
      if is_leaf { leaf += 1 } else { branch += 1 }
      parents[lightest] = parent
      weight += weights[lightest]
    }

    weights.push(weight)
  }

  var depths = List.filled(parents.size, 0)
  for node in reverse 0..parents.size - 1 { depths[node] = depths[parents[node]] + 1 }
  depths.truncate(leaves)
  depths
}

// `pending` has `count` bits that belong in the byte `at`.
data Writer { at: Size = 0, pending: u64 = 0, count: Spare = 0 }
type Spare = Int where 0 <= it < 8

inline fn Writer.put(edit self, value: u64, bits: Int, edit room: [u8]) {
  require 0 <= bits <= 56

  (word, total) = (@pending | (value << @count), @count + bits)
  room.store_le64(@at, word)
  (@at, @pending, @count) = (@at + (total >> 3), word >> (total & 56), total & 7)
}

inline fn Writer.put_symbol(edit self, code: Code, symbol: Size, edit room: [u8]) {
  @put(code.words[symbol], code.sizes[symbol], edit room)
}

// The header spends four bits on the size of each code. It has two distances, of one bit each.
fn Writer.put_header(edit self, code: Code, edit room: [u8]) {
  for (value, bits) in [(4, 3), (symbol_count - 257, 5), (1, 5), (header_order.size - 4, 4)] {
    @put(u64(value), bits, edit room)
  }

  for symbol in header_order {
    @put(if symbol < 16 { 4 } else { 0 }, 3, edit room)
  }

  for size in code.sizes { @put(u8(size).reverse_bits() >> 4, 4, edit room) }
  for _ in 0..2 { @put(u8(1).reverse_bits() >> 4, 4, edit room) }
}

// Writes the bytes up to the first blank step, and returns how many there were.
simd fn Writer.put_literals(edit self, code: Code, bytes: [u8], edit room: [u8]) -> Size {
  var writer = copy self, at: Size = 0
  while at + step_size <= bytes.size and not is_blank(bytes, at) {
    for four in 0..step_size / 4 {
      var word = u64(0), bits = 0
      for k in 0..4 {
        byte = bytes[at + 4 * four + k]
        word |= u64(code.words[byte]) << bits
        bits += code.sizes[byte]
      }

      writer.put(word, bits, edit room)
    }

    at += step_size
  }

  if at + step_size > bytes.size {
    for byte in bytes[at..] { writer.put_symbol(code, byte, edit room) }
    at = bytes.size
  }

  self = writer
  at
}

// Writes the blank steps that the bytes begin with, and returns their size.
fn Writer.put_zeros(edit self, code: Code, bytes: [u8], edit room: [u8]) -> Size {
  var size: Size = 0
  while is_blank(bytes, size) { size += step_size }

  @put_symbol(code, 0, edit room)
  var left = size - 1
  while huffman.lengths.find_last_where(range => range.base <= left) is some(index) {
    (range, length) = (huffman.lengths[index], min(left, 258))
    @put_symbol(code, end_of_block + 1 + index, edit room)

    // The last bit is the code for a distance of 1.
    @put(u64(length - range.base), range.extra_bits + 1, edit room)
    left -= length
  }

  for _ in 0..left { @put_symbol(code, 0, edit room) }
  size
}
