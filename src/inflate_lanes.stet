// Decodes a stretch of a deflate block in many vector lanes at once.
//
// Each lane starts at a guess, which is seldom where a code begins. But Huffman codes fall into
// step by themselves, so after a few wrong tokens it's almost always reading the real ones. Nothing
// here is trusted: the inflater only uses a lane's tokens from a bit that it has itself reached.

import masks
import cpu/simd
import cpu/simd512
import ./huffman {
  Codes, Entry, Table, Token, bits_of, bits_shift, distance_of, joined, length_of, literals_of,
  max_quick_bits, one_literal, root_size, second_index,
}
import ./picture { Unreadable }
import ./window { slid }

// A lookup takes so long that it takes three vectors to keep the processor busy.
pub const lane_count = 48

// Lanes take this many steps to fall into step, and cover about this many bits meanwhile.
const warm_up_steps = 12
const warm_up_bits = 160

// The fewest and most bits that are worth giving to a lane.
pub const min_stride = 256
pub const max_stride = 8192

// A lane can read this many bytes past the end of its stretch.
pub const input_margin = 128
pub const input_size = 1 << 17
pub type Input = [u8; input_size + input_margin]

// The buffer has the output, and then each lane's tokens. So a literal is copied just as a match
// is.
pub const max_steps = 512
const lane_bytes = 4 * (max_steps + 16)
pub const buffer_size = 1 << 19
const tokens_start = buffer_size - lane_count * lane_bytes
pub type Buffer = [u8; buffer_size + 64]
type Offset = u32 where it < buffer_size

// Most tokens are carried out by copying this many bytes, and the next overwrites any too many.
const copy_size = 16
const batch_size = 256

// Output can be started anywhere before this.
pub const output_size = tokens_start - (batch_size + 1) * copy_size - 258

type Vector = [u32; 16]
type Row = [Vector; 3]

pub type Lanes { starts: Row, ends: Row, steps: Row, pub readonly most_steps: Size }

// A lane's tokens cover the input's bits from its start up to its end.
pub data Lane { start: Size, end: Size, steps: Size }

pub fn Lanes.get(self, lane: Size) -> Lane {
  (part, k) = (lane / 16, lane % 16)
  Lane { start: @starts[part][k], end: @ends[part][k], steps: @steps[part][k] }
}

// Sixteen lanes, part way through a step. `low`, `high` and `next` are the input's 32-bit word that
// has the bit `at`, and the two after it. `rest` has the bits after those of the first entry.
data Cursors {
  at: Vector,
  limits: Vector,
  low: Vector,
  high: Vector,
  next: Vector = [0; 16],
  rest: Vector = [0; 16],
  first: [Entry; 16] = [0; 16],
  second: [Entry; 16] = [0; 16],
  third: [Entry; 16] = [0; 16],
}

// Decodes about `stride` bits in each lane, beginning with the code at the bit `first`.
pub simd fn decode(
  codes: Codes,
  input: Input,
  first: u32,
  stride: u32,
  edit buffer: Buffer,
) -> Lanes {
  require min_stride <= stride <= max_stride, Int(first) + lane_count * stride <= 8 * input_size

  simd512.enable()
  last = [first + lane_count * stride; 16]
  var starts = [last; 3], limits = [last; 3], steps = [[u32(0); 16]; 3], tokens = [steps; 16]
  for part in 0..3 {
    for k in 0..16 {
      starts[part][k] = first + (max(u32(16 * part + k) * stride, warm_up_bits) - warm_up_bits)
    }
  }

  take_steps(codes, input, limits, edit starts, edit tokens[..warm_up_steps])
  for k in 0..16 {
    starts[0][k] = if k == 0 { first } else { starts[0][k] }
  }

  for part in 0..3 {
    next = slid(starts[part], if part < 2 { starts[(part + 1) % 3] } else { last }, 1)
    for k in 0..16 { limits[part][k] = max(starts[part][k], next[k]) }
  }

  var ends = starts, taken = 0
  while taken < max_steps and lanes_where((part, k) => ends[part][k] != limits[part][k]) != 0 {
    take_steps(codes, input, limits, edit ends, edit tokens)

    // A lane that has met a rare symbol is helped past it, or else ends there.
    var stuck =
      lanes_where((part, k) => (tokens[15][part][k] == 0) & (ends[part][k] != limits[part][k]))
    while stuck != 0 {
      (part, k) = (masks.first_set_bit(stuck) / 16, masks.first_set_bit(stuck) % 16)
      stuck = masks.clear_first_set_bit(stuck)
      token = if codes.decode(bits_at(input, ends[part][k])) is :token(found) { found } else { 0 }
      tokens[15][part][k] = token
      ends[part][k] += bits_of(token)
      if token == 0 or ends[part][k] > limits[part][k] { limits[part][k] = ends[part][k] }
    }

    store_by_lane(tokens, taken, edit steps, edit buffer)
    taken += 16
  }

  // `copy_out` reads whole vectors of tokens.
  for lane in 0..lane_count { buffer[token_offset(lane, taken)..][..64].fill(0) }
  Lanes { starts, ends, steps, most_steps: taken }
}

// Returns at least 57 bits.
pub inline fn bits_at(input: Input, bit: Size) -> u64 { input.load_le64(bit >> 3) >> (bit & 7) }

inline fn token_offset(lane: Size, step: Size) -> Size {
  tokens_start + lane * lane_bytes + 4 * step
}

pub inline fn token_at(buffer: Buffer, lane: Size, step: Size) -> Token {
  buffer.load_le32(token_offset(lane, step))
}

inline fn lanes_where(is_set: fn(Int, Int) -> Bool) -> u64 {
  var mask = u64(0)
  for part in 0..3 {
    mask |= u64(masks.bitmask_x16(k => is_set(part, k))) << (16 * part)
  }

  mask
}

// A step decodes a match or up to three literals in each lane. A lane gives 0 and stays where it is
// if its next symbol is a rare one, or would take it past its limit.
simd fn take_steps(codes: Codes, input: Input, limits: Row, edit at: Row, edit tokens: [Row]) {
  simd512.enable()
  simd.enable_gathers()
  (table, short) = (codes.table, codes.short_literals)
  match codes.mix {
    :only_literals => interleave(
      table,
      input,
      limits,
      edit at,
      edit tokens,
      false,
      bits => table[bits & (root_size - 1)],
    )
    :short_literals => interleave(
      table,
      input,
      limits,
      edit at,
      edit tokens,
      true,
      bits => huffman.widened(short[bits & 63]),
    )
    :anything => interleave(
      table,
      input,
      limits,
      edit at,
      edit tokens,
      true,
      bits => table[bits & (root_size - 1)],
    )
  }
}

// A step has three lookups, each of which waits for the last. So each vector is kept at a different
// one.
inline fn interleave(
  table: Table,
  input: Input,
  limits: Row,
  edit at: Row,
  edit tokens: [Row],
  has_pairs: Bool,
  third: fn(u32) -> Entry,
) {
  var a = Cursors.of(input, at[0], limits[0])
  var b = Cursors.of(input, at[1], limits[1])
  var c = Cursors.of(input, at[2], limits[2])
  a.look_up_first(table)
  b.look_up_first(table)
  a.look_up_second(table, input, has_pairs)
  for step in 0..tokens.size {
    var row = [[Token(0); 16]; 3]
    c.look_up_first(table)
    b.look_up_second(table, input, has_pairs)
    a.look_up_third(third)

    c.look_up_second(table, input, has_pairs)
    b.look_up_third(third)
    row[0] = a.move_on(has_pairs)
    a.look_up_first(table)

    c.look_up_third(third)
    row[1] = b.move_on(has_pairs)
    b.look_up_first(table)
    a.look_up_second(table, input, has_pairs)
    row[2] = c.move_on(has_pairs)
    tokens[step] = row
    if masks.bitmask_x16(k => (row[0][k] | row[1][k] | row[2][k]) != 0) == 0 {
      for edit rest in tokens[step..] { rest = row }
      break
    }
  }

  at = [a.at, b.at, c.at]
}

inline fn Cursors.of(input: Input, at: Vector, limits: Vector) -> Cursors {
  Cursors { at, limits, low: words(input, at, 0), high: words(input, at, 1) }
}

inline fn words(input: Input, at: Vector, ahead: Int) -> Vector {
  later = input[4 * ahead..]
  var found = [u32(0); 16]
  for k in 0..16 {
    found[k] = later.load_le32(Int((at[k] >> 3) & (input_size - 4)))
  }

  found
}

inline fn Cursors.look_up_first(edit self, table: Table) {
  for k in 0..16 {
    @rest[k] = (@low[k] >> Int(@at[k] & 31)) | ((@high[k] +% @high[k]) <<% Int(~@at[k] & 31))
  }

  for k in 0..16 { @first[k] = table[@rest[k] & (root_size - 1)] }
}

inline fn Cursors.look_up_second(edit self, table: Table, input: Input, has_pairs: Bool) {
  for k in 0..16 { @rest[k] = @rest[k] >> Int(bits_of(@first[k])) }
  for k in 0..16 {
    @second[k] =
      table[if has_pairs { second_index(@first[k], @rest[k]) } else { @rest[k] & (root_size - 1) }]
  }

  @next = words(input, @at, 2)
}

inline fn Cursors.look_up_third(edit self, entry: fn(u32) -> Entry) {
  for k in 0..16 { @third[k] = entry(@rest[k] >> Int(bits_of(@second[k]))) }
}

inline fn Cursors.move_on(edit self, has_pairs: Bool) -> Vector {
  var tokens = [Token(0); 16]
  for k in 0..16 {
    room = min(@limits[k] - @at[k], max_quick_bits)
    pair = if has_pairs { joined(@first[k], @second[k], @rest[k]) } else { 0 }
    tokens[k] = longest_token(@first[k], @second[k], @third[k], pair, room)
  }

  for k in 0..16 {
    moved = @at[k] + bits_of(tokens[k])
    is_next_word = moved > (@at[k] | 31)
    @low[k] = if is_next_word { @high[k] } else { @low[k] }
    @high[k] = if is_next_word { @next[k] } else { @high[k] }
    @at[k] = moved
  }

  tokens
}

// Returns the token for as many of the entries as go together and fit in `room` bits. `pair` is the
// token for the first two, if the first isn't a literal.
inline fn longest_token(
  first: Entry,
  second: Entry,
  third: Entry,
  pair: Token,
  room: u32,
) -> Token {
  largest = (room << bits_shift) | ((1 << bits_shift) - 1)
  literal = first & 0xff00_00ff
  one = if first & one_literal != 0 { literal } else { pair }
  two = literal + (second & 0xff00_ff00)
  three = two +% (third & 0xffff_0000)  // It may wrap unless all are literals, and is then unused.
  both = first & second & one_literal
  up_to_one = if one <= largest { one } else { 0 }
  up_to_two = if (both != 0) & (two <= largest) { two } else { up_to_one }
  if (both & third != 0) & (three <= largest) { three } else { up_to_two }
}

// Also sets `steps` to how many steps each lane has needed so far.
simd fn store_by_lane(tokens: [Row; 16], taken: Int, edit steps: Row, edit buffer: Buffer) {
  require 0 <= taken < max_steps

  simd512.enable()
  for part in 0..3 {
    var rows = [[Token(0); 16]; 16], needed = steps[part]
    for step in 0..16 {
      rows[step] = tokens[step][part]
      for k in 0..16 {
        needed[k] = if rows[step][k] != 0 { u32(taken + step + 1) } else { needed[k] }
      }
    }

    steps[part] = needed
    rows = zipped(zipped(zipped(zipped(rows))))
    for lane in 0..16 {
      for k in 0..16 {
        buffer.store_le32(token_offset(16 * part + lane, taken) + 4 * k, rows[lane][k])
      }
    }
  }
}

// Doing this four times swaps the rows with the columns.
inline fn zipped(rows: [[u32; 16]; 16]) -> [[u32; 16]; 16] {
  var out = [[u32(0); 16]; 16]
  for row in 0..16 {
    for k in 0..16 {
      column = row % 2 * 8 + k / 2
      out[row][k] = if k % 2 == 0 { rows[row / 2][column] } else { rows[row / 2 + 8][column] }
    }
  }

  out
}

// Where each token of a batch is copied from, and to.
pub type Copies { from: [Offset; batch_size], to: [Offset; batch_size] }

pub fn Copies.new() -> Copies { Copies { from: [0; batch_size], to: [0; batch_size] } }

// Carries out a lane's tokens from `first` up to `end`, and returns the step that it stopped at. It
// stops early if the output is full.
pub simd fn Copies.copy_out(
  edit self,
  lane: Size,
  first: Size,
  end: Size,
  edit buffer: Buffer,
  edit filled: Size,
) -> Size {
  require lane < lane_count, end <= max_steps

  simd512.enable()
  var step = first
  while step < end and filled < output_size {
    if copy_if_full(token_offset(lane, step), edit buffer, edit filled) {
      step += 16
      continue
    }

    var count = 0, awkward = u16(0), to: Offset = Offset(filled)
    while count <= batch_size - 16 and step + count < end {
      awkward = @plan(buffer, Offset(token_offset(lane, step + count)), count, edit to)
      if awkward != 0 {
        count += awkward.trailing_zeros()
        break
      }

      count += 16
    }

    for four in 0..count / 4 {
      for k in 0..4 { @copy_one(4 * four + k, edit buffer) }
    }

    for k in count / 4 * 4..count { @copy_one(k, edit buffer) }

    step += count
    filled = if awkward == 0 { to } else { @to[count] }
    if awkward != 0 {
      copy_token(token_at(buffer, lane, step), edit buffer, edit filled)
      step += 1
    }
  }

  min(step, end)
}

inline fn Copies.copy_one(self, k: Int, edit buffer: Buffer) {
  (from, to) = (Int(@from[k]), Int(@to[k]))
  var bytes = [u8(0); copy_size]
  for at in 0..copy_size { bytes[at] = buffer[from + at] }
  for at in 0..copy_size { buffer[to + at] = bytes[at] }
}

// Carries out the 16 tokens at `start` if each has three literals, as most do in a 16-bit photo.
inline fn copy_if_full(start: Size, edit buffer: Buffer, edit filled: Size) -> Bool {
  var bytes = [u8(0); 64], packed = [u8(0); 64]
  for k in 0..64 { bytes[k] = buffer[start + k] }
  if masks.bitmask_x16(k => literals_of(bytes.load_le32(4 * k)) != 3) != 0 { return false }

  for k in 0..64 { packed[k] = bytes[(k / 3 * 4 + k % 3) % 64] }
  edit out = buffer[filled..filled + 64]
  for k in 0..64 { out[k] = packed[k] }
  filled += 48
  true
}

// Plans the copies for the 16 tokens at `start`. Returns a mask of those that one copy won't do
// for, since they're long, overlap their own output or begin before the stream does.
inline fn Copies.plan(
  edit self,
  buffer: Buffer,
  start: Offset,
  count: Size,
  edit to: Offset,
) -> u16 {
  require count <= batch_size - 16

  var tokens = [Token(0); 16], sizes = [u32(0); 16], backs = [u32(0); 16], targets = [u32(0); 16]
  for k in 0..16 { tokens[k] = buffer.load_le32(Int(start) + 4 * k) }
  for k in 0..16 {
    literals = literals_of(tokens[k])
    sizes[k] = if literals == 0 { length_of(tokens[k]) } else { literals }
    backs[k] = distance_of(tokens[k])
  }

  ends = add_shifted(add_shifted(add_shifted(add_shifted(sizes, 1), 2), 4), 8)
  for k in 0..16 { targets[k] = to + ends[k] - sizes[k] }
  for k in 0..16 { @to[count + k] = targets[k] & (buffer_size - 1) }
  for k in 0..16 {
    is_match = (literals_of(tokens[k]) == 0) & (tokens[k] != 0)
    from = if is_match { targets[k] -% backs[k] } else { start + u32(4 * k) }
    @from[count + k] = from & (buffer_size - 1)
  }

  to += ends[15]
  masks.bitmask_x16(k => {
    (literals_of(tokens[k]) == 0)
      & ((sizes[k] > min(backs[k], copy_size)) | (backs[k] > targets[k]))
  })
}

inline fn add_shifted(row: [u32; 16], by: Int) -> [u32; 16] {
  var shifted = [u32(0); 16], sums = [u32(0); 16]
  for k in 0..16 {
    shifted[k] = if k >= by { row[(k + 16 - by) % 16] } else { 0 }
  }

  for k in 0..16 { sums[k] = row[k] + shifted[k] }
  sums
}

// Carries out any one token.
pub inline fn copy_token(token: Token, edit buffer: Buffer, edit filled: Size) {
  if literals_of(token) != 0 or token == 0 {
    buffer.store_le32(filled, token)
    filled += literals_of(token)
    return
  }

  (from, end) = (filled - distance_of(token), filled + length_of(token))
  if from < 0 { fail Unreadable.damaged }
  while filled < end {
    count = min(filled - from, end - filled)
    buffer.copy_items(from, filled, count)
    filled += count
  }
}
