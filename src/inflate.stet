// Decompresses a zlib stream (RFC 1950 and 1951) a piece at a time. It can stop anywhere, and carry
// on from a small bookmark as often as it's asked to.

import ./adler
import ./huffman { Alphabet, CodeBits, Codes, Entry, bits_of, end_of_block, max_symbols }
import ./inflate_lanes {
  Buffer, Copies, Input, bits_at, buffer_size, copy_token, input_margin, input_size, lane_count,
  max_stride, min_stride, output_size, token_at,
}
import ./picture { Unreadable }

// How far back a match can reach.
const window_size = 1 << 15

// No stream expands by more than this.
pub const max_ratio = 1032

// A source is asked for this many bytes at a time.
pub const piece_size = 1 << 15

// Less output than this isn't worth stopping for.
const min_output = 4096

// No block's header is longer.
const max_header_bits = 8 * 1024

// A header gives the sizes of its own codes in this order.
pub const header_order: [u8; 19] = [
  16, 17, 18, 0, 8, 7, 9, 6, 10, 5, 11, 4, 12, 3, 13, 2, 14, 1, 15,
]

type Stage = at_start | between_blocks | stored(left: Size) | coded | at_end

// The sizes of a block's codes: first those for literals and lengths, and then those for distances.
data Sizes {
  bits: [CodeBits; max_symbols + 32] = [0; max_symbols + 32],
  literals: Size = 0,
  total: Size = 0,
}

// What the stream has been like so far, from which to guess how much to give the lanes.
data Pace {
  block_start: Size = 0,
  last_block_bits: Size = 1 << 16,
  stride: Size = max_stride,
  bits: Size = 1,
  bytes: Size = 1,
}

// `recent` has the latest output, of which the last `unread` bytes haven't been handed over.
pub type Bookmark {
  bit: Size = 0,
  stage: Stage = :at_start,
  is_last_block: Bool = false,
  sizes: Sizes = Sizes {},
  pace: Pace = Pace {},
  pub readonly checksum: u32 = adler.start,
  recent: List<u8> = [],
  unread: Size = 0,
}

pub fn Bookmark.new() -> Bookmark { Bookmark {} }

// The first of the stream's bytes that's still needed.
pub fn Bookmark.offset(self) -> Size { @bit / 8 }

// `input` has `input_count` of the stream's bytes, from `input_offset`. `buffer` has `filled` bytes
// of output, of which `handed` have been read. `wanted` is how many more are expected to be.
pub type Inflater {
  mark: Bookmark,
  space: Box<Space>,
  input_offset: Size,
  input_count: Size = 0,
  is_drained: Bool = false,
  filled: Size,
  handed: Size,
  wanted: Int,
}

data Space {
  input: Box<Input>,
  buffer: Box<Buffer>,
  codes: Codes,
  copies: Copies,
  header: Alphabet,
}

// Holds an inflater's working memory between one use and the next.
pub type Scratch { space: Box<Space>? = none }

pub fn Scratch.new() -> Scratch { Scratch {} }

fn new_space() -> Box<Space> {
  Box.of(Space {
    input: Box.of([u8(0); input_size + input_margin]),
    buffer: Box.of([u8(0); buffer_size + 64]),
    codes: Codes.new(),
    copies: Copies.new(),
    header: Alphabet.new(),
  })
}

// The source has to carry on from the stream's byte `offset`.
pub fn Inflater.resume(
  take mark: Bookmark,
  offset: Size,
  wanted: Size,
  edit scratch: Scratch,
) -> Inflater {
  require offset <= mark.offset()

  (filled, handed) = (mark.recent.size, mark.recent.size - mark.unread)
  var space = scratch.space.take() else new_space()
  space.buffer[..filled].copy_from(mark.recent)
  var inflater = Inflater { mark, space, input_offset: offset, filled, handed, wanted }
  if inflater.mark.stage is :coded { inflater.build_codes() }
  inflater
}

pub fn Inflater.into_bookmark(take self, edit scratch: Scratch) -> Bookmark {
  first = @first_needed()
  var mark = take @mark
  mark.recent.clear()
  mark.recent.extend(@space.buffer[first..@filled])
  mark.unread = @filled - @handed
  scratch.space = take @space
  mark
}

// The most that can be read without a copy.
const max_read = 300_000

// Passes the next `count` bytes to `visit`. `source` puts more of the stream at the start of the
// slice that it's given, and returns how many bytes, or none at the end.
pub fn Inflater.read<E>(
  edit self,
  count: Size,
  source: fn(edit [u8]) -> Size? fails E,
  visit: fn([u8]) fails Unreadable,
) {
  if count > max_read {
    var whole = List<u8>()
    while whole.size < count {
      whole.extend(@next(min(count - whole.size, max_read), source))
    }

    visit(whole)
  } else {
    visit(@next(count, source))
  }
}

fn Inflater.next<E>(edit self, count: Size, source: fn(edit [u8]) -> Size? fails E) -> edit [u8]
    fails E | Unreadable {
  @make_room(count)
  while @filled - @handed < count {
    if @mark.stage is :at_end { fail Unreadable.truncated }
    @advance(source)
  }

  (@handed, @wanted) = (@handed + count, @wanted - count)
  @space.buffer[@handed - count..@handed]
}

// Where the output that's still needed begins.
fn Inflater.first_needed(self) -> Size { min(@handed, max(@filled - window_size, 0)) }

fn Inflater.make_room(edit self, count: Size) {
  if @handed + count <= max_read + window_size { return }

  first = @first_needed()
  @space.buffer.copy_items(first, 0, @filled - first)
  (@filled, @handed) = (@filled - first, @handed - first)
}

// Fails unless the stream ends here, with the right checksum.
pub fn Inflater.finish<E>(edit self, source: fn(edit [u8]) -> Size? fails E) {
  @make_room(1)
  while @handed == @filled and @mark.stage is not :at_end { @advance(source) }
  @refill(8, source)
  if @handed < @filled or @bits_left() > 0 { fail Unreadable.damaged }
}

fn Inflater.advance<E>(edit self, source: fn(edit [u8]) -> Size? fails E) {
  start = @filled
  stretch = if @mark.stage is :coded { @next_stretch() } else { max_header_bits }
  @refill(stretch + 8 * input_margin, source)
  match @mark.stage {
    :at_start => @read_stream_header()
    :between_blocks => if @mark.is_last_block { @read_checksum() } else { @read_block_header() }
    :stored(left) => @copy_stored(left)
    :coded => @decode(stretch)
    :at_end => {}
  }

  if @bits_left() < 0 { fail Unreadable.damaged }
  @mark.checksum = adler.update(@mark.checksum, @space.buffer[start..@filled])
}

// The position of the next bit in `input`.
inline fn Inflater.input_bit(self) -> Size { @mark.bit - 8 * @input_offset }

// It's negative if the decoder has run off the end of the stream, into the input's margin.
inline fn Inflater.bits_left(self) -> Int { 8 * @input_count - @input_bit() }

fn Inflater.refill<E>(edit self, bits: Size, source: fn(edit [u8]) -> Size? fails E) {
  while @bits_left() < bits and not @is_drained {
    if @input_count + piece_size + max_header_bits / 8 > input_size {
      used = min(@input_bit() / 8, @input_count)
      @space.input.copy_items(used, 0, @input_count - used)
      (@input_offset, @input_count) = (@input_offset + used, @input_count - used)
    }

    match source(edit @space.input[@input_count..@input_count + piece_size]) {
      some(count) => @input_count += count
      none => @is_drained = true
    }
  }

  if @bits_left() < 0 { fail Unreadable.damaged }
}

inline fn Inflater.take_bits(edit self, count: Int) -> Size {
  bits = bits_at(@space.input, @input_bit()) & ((u64(1) << count) - 1)
  @mark.bit += count
  Size(bits)
}

fn Inflater.read_stream_header(edit self) {
  (method, flags) = (@take_bits(8), @take_bits(8))
  is_deflate = method & 15 == 8 and method >> 4 <= 7
  has_dictionary = flags & 32 != 0
  if not is_deflate or has_dictionary or (256 * method + flags) % 31 != 0 {
    fail Unreadable.damaged
  }

  @mark.stage = :between_blocks
}

fn Inflater.read_checksum(edit self) {
  @mark.bit = @mark.bit.round_up(8)
  if u32(@take_bits(32)).swap_bytes() != @mark.checksum { fail Unreadable.damaged }
  @mark.stage = :at_end
}

fn Inflater.read_block_header(edit self) {
  @mark.is_last_block = @take_bits(1) == 1
  match @take_bits(2) {
    0 => {
      @mark.bit = @mark.bit.round_up(8)
      size = @take_bits(16)
      if size + @take_bits(16) != 0xffff { fail Unreadable.damaged }
      @mark.stage = :stored(size)
      return
    }
    1 => @mark.sizes = fixed_sizes
    2 => @mark.sizes = @read_sizes()
    else => fail Unreadable.damaged
  }

  @build_codes()
  (@mark.stage, @mark.pace.block_start) = (:coded, @mark.bit)
}

const fixed_sizes = make_fixed_sizes()

fn make_fixed_sizes() -> Sizes {
  var bits = [CodeBits(8); max_symbols + 32]
  bits[144..256].fill(9)
  bits[256..280].fill(7)
  bits[max_symbols..].fill(5)
  Sizes { bits, literals: max_symbols, total: max_symbols + 32 }
}

simd fn Inflater.read_sizes(edit self) -> Sizes {
  (literals, distances) = (257 + @take_bits(5), 1 + @take_bits(5))
  if literals > 286 or distances > 30 { fail Unreadable.damaged }
  var header_sizes = [CodeBits(0); 19], table = [Entry(0); 128]
  for symbol in header_order[..4 + @take_bits(4)] { header_sizes[symbol] = CodeBits(@take_bits(3)) }
  @space.header.assign(header_sizes)
  covered = @space.header.fill(edit table, 7, (symbol, size) => u32(symbol) * 256 + size)
  if covered < table.size { fail Unreadable.damaged }

  total = literals + distances
  var sizes = Sizes { literals, total }, count = 0, at = @input_bit(), bits = u64(0), reload_at = 0
  while count < total {
    if at >= reload_at { (bits, reload_at) = (bits_at(@space.input, at), at + 42) }
    entry = table[Int(bits & 127)]
    (symbol, size) = (entry >> 8, Int(entry & 63))
    (bits, at) = (bits >> size, at + size)
    if symbol < 16 {
      sizes.bits[count] = CodeBits(symbol)
      count += 1
      continue
    }

    // These symbols repeat the last size, or 0.
    (least, extra_bits) = if symbol == 16 {
      (3, 2)
    } else if symbol == 17 {
      (3, 3)
    } else {
      (11, 7)
    }

    end = count + least + Int(bits & ((u64(1) << extra_bits) - 1))
    if end > total or (symbol == 16 and count == 0) { fail Unreadable.damaged }
    if symbol == 16 {
      last = sizes.bits[count - 1]
      for k in 0..6 {
        sizes.bits[count + k] = if count + k < end { last } else { 0 }
      }
    }

    (bits, at, count) = (bits >> extra_bits, at + extra_bits, end)
  }

  if sizes.bits[end_of_block] == 0 { fail Unreadable.damaged }
  @mark.bit = 8 * @input_offset + at
  sizes
}

fn Inflater.build_codes(edit self) {
  sizes = @mark.sizes
  @space.codes.assign(sizes.bits[..sizes.literals], sizes.bits[sizes.literals..sizes.total])
}

fn Inflater.copy_stored(edit self, left: Size) {
  count = min(min(left, max(@wanted, min_output)), min(@bits_left() / 8, output_size - @filled))
  if count == 0 and left > 0 { fail Unreadable.damaged }
  (from, to) = (@input_bit() / 8, @filled)
  edit space = @space
  space.buffer[to..to + count].copy_from(space.input[from..from + count])
  (@filled, @mark.bit) = (to + count, @mark.bit + 8 * count)
  @mark.stage = if count == left { :between_blocks } else { :stored(left - count) }
}

// Guesses how many bits to decode next. Work past the end of the block is wasted, as is output that
// there's no room for. A block is usually about as long as the one before it.
fn Inflater.next_stretch(self) -> Size {
  pace = @mark.pace
  likely = pace.last_block_bits + pace.last_block_bits / 32 - (@mark.bit - pace.block_start)
  in_block = max(likely.abs(), pace.last_block_bits / 8)
  least = lane_count * min_stride
  for_reader = @wanted.clamp(min_output, output_size) * pace.bits / pace.bytes * 33 / 32 + 1
  for_room = (output_size - @filled) * pace.bits / pace.bytes * 7 / 8
  min(min(max(in_block, least), for_reader), min(for_room + 1, lane_count * pace.stride))
}

fn Inflater.decode(edit self, stretch: Size) {
  (first_bit, first_byte) = (@mark.bit, @filled)

  // With whole bytes between them, the lanes are in step even if every code has 8 bits.
  stride = min(stretch, @bits_left()) / lane_count / 8 * 8
  if stride >= min_stride {
    @decode_in_lanes(stride)
  } else {
    @decode_until(@input_bit() + min(stretch, @bits_left() + 1))
  }

  edit pace = @mark.pace
  (pace.bits, pace.bytes) =
    (pace.bits / 2 + @mark.bit - first_bit, pace.bytes / 2 + @filled - first_byte + 1)
  if @mark.stage is not :coded { pace.last_block_bits = @mark.bit - pace.block_start }
}

// Decodes a symbol at a time, up to this bit of the input or just past it. It stops early at the
// end of the block, or if the output is full.
simd fn Inflater.decode_until(edit self, end: Size) {
  var at = @input_bit(), filled = @filled
  edit space = @space
  while at < end and filled < output_size {
    match space.codes.decode(bits_at(space.input, at)) {
      :token(token) => {
        copy_token(token, edit space.buffer, edit filled)
        at += bits_of(token)
      }
      :end(bits) => {
        at += bits
        @mark.stage = :between_blocks
        break
      }
      :invalid => fail Unreadable.damaged
    }
  }

  (@mark.bit, @filled) = (8 * @input_offset + at, filled)
}

fn Inflater.decode_in_lanes(edit self, stride: Size) {
  first = u32(@input_bit())
  lanes = inflate_lanes.decode(@space.codes, @space.input, first, u32(stride), edit @space.buffer)
  busiest = max(lanes.most_steps, 1)
  @mark.pace.stride =
    (stride * inflate_lanes.max_steps * 7 / 8 / busiest).clamp(min_stride, max_stride)

  for lane in 0..lane_count {
    // Whichever is behind, the stream or the lane, moves on until the two meet.
    inflate_lanes.Lane { start, end, steps } = lanes.get(lane)
    var at: Size = start, step: Size = 0
    while at != @input_bit() and step < steps {
      if at < @input_bit() {
        at += bits_of(token_at(@space.buffer, lane, step))
        step += 1
      } else {
        @decode_until(at)
        if @mark.stage is not :coded or @filled >= output_size { return }
      }
    }

    if step == steps { continue }
    stopped = @space.copies.copy_out(lane, step, steps, edit @space.buffer, edit @filled)
    if stopped < steps {
      for done in step..stopped { @mark.bit += bits_of(token_at(@space.buffer, lane, done)) }
      return
    }

    @mark.bit = 8 * @input_offset + end
  }

  // The last lane has often stopped at the end of the block.
  @decode_until(@input_bit() + 1)
}
