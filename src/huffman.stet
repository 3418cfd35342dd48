// The Huffman codes of one deflate block (RFC 1951), as a table that turns bits into tokens.

import ./picture { Unreadable }

// A token is what some of the stream's bits stand for. From the top down, it has:
// - 6 bits: how many of the stream's bits it takes.
// - 2 bits: how many literal bytes it holds.
// - 24 bits: those bytes, the first lowest. If there are none, it's a match: 9 bits of length, and
//   15 for the distance less 1.
// So 0 is a token that does nothing, and a token can be added up from the table's entries.
pub type Token = u32

pub const bits_shift = 26
pub const literals_shift = 24
pub const length_shift = 15
pub const one_literal: u32 = 1 << literals_shift

pub inline fn bits_of(token: Token) -> u32 { token >> bits_shift }
pub inline fn literals_of(token: Token) -> u32 { (token >> literals_shift) & 3 }
pub inline fn length_of(token: Token) -> u32 { (token >> length_shift) & 511 }
pub inline fn distance_of(token: Token) -> u32 { (token & 0x7fff) + 1 }

// The table has a part for literals and lengths, and one for distances, each indexed by the next 11
// bits. After them comes a subtable for each 11 bits that begin longer codes.
pub const root_bits = 11
pub const root_size = 1 << root_bits
pub const table_size = 4 * root_size
const subtable_size = 1 << (max_code_bits - root_bits)

// An entry is laid out like a token, with these differences:
// - A literal in the first part has its byte three times over.
// - A length, or the start of a long code, has the index of the next table in place of a distance.
// - An entry of that next table has the size of its code, less any extra bits, in place of a
//   length.
pub type Entry = u32 where it < 1 << 31
pub type Table = [Entry; table_size]

// The most bits that a token from the table can take.
pub const max_quick_bits = 31

// This stands for the end of the block, and for the rare matches that don't fit in the table. It
// makes any token too long, whether it comes first or second.
const rare: Entry = (max_quick_bits << bits_shift) | (max_code_bits << length_shift) | root_size

pub const max_code_bits = 15
pub const end_of_block = 256
pub const max_symbols = 288
pub type CodeBits = u8 where it <= max_code_bits

// A symbol stands for `base` and the values after it, which its extra bits choose among.
pub data Range { base: u16, extra_bits: CodeBits }

pub const lengths: List<Range> = ranges(28, 3, 4) + [Range { base: 258, extra_bits: 0 }]
pub const distances: List<Range> = ranges(30, 1, 2)

fn ranges(count: Size, first: Int, group: Int) -> List<Range> {
  var base = first, found = List<Range>()
  for symbol in 0..count {
    extra_bits = max(symbol / group - 1, 0)
    found.push(Range { base: u16(base), extra_bits: CodeBits(extra_bits) })
    base += 1 << extra_bits
  }

  found
}

// The stream has a code's first bit lowest.
type RootIndex = u16 where it < root_size

const reversed: List<RootIndex> =
  List.filled_by(root_size, code => RootIndex(u16(code).reverse_bits() >> (16 - root_bits)))

// The symbols that have codes of each size, in the order of their codes.
pub type Alphabet {
  counts: [u16; max_code_bits + 1] = [0; max_code_bits + 1],
  symbols: [[u16; max_symbols]; max_code_bits + 1] = [[0; max_symbols]; max_code_bits + 1],
}

pub fn Alphabet.new() -> Alphabet { Alphabet {} }

// Fails unless every string of bits begins with exactly one code. A lone code of one bit, or none
// at all, is allowed too.
pub fn Alphabet.assign(edit self, sizes: [CodeBits]) {
  require sizes.size <= max_symbols

  @counts = [0; max_code_bits + 1]
  for symbol, size in sizes {
    count = @counts[size]
    @symbols[size][count] = u16(symbol)
    @counts[size] = count + 1
  }

  var unused = 1
  for size in 1..=max_code_bits { unused = 2 * unused - @counts[size] }
  is_lone = @counts[1] <= 1 and @counts[0] + @counts[1] == sizes.size
  if unused != 0 and not is_lone { fail Unreadable.damaged }
}

// Fills a table of `1 << bits` entries, leaving `rare` wherever no code is that short. Returns how
// many entries have a code.
pub inline fn Alphabet.fill(
  self,
  edit table: [Entry],
  bits: Int,
  entry: fn(u16, CodeBits) -> Entry,
) -> Int {
  var code = 0
  table[0] = rare
  for size in 1..=bits {
    table.copy_items(0, 1 << (size - 1), 1 << (size - 1))
    step = root_size >> size
    for symbol in @symbols[size][..@counts[size]] {
      table[reversed[code]] = entry(symbol, CodeBits(size))
      code += step
    }
  }

  code >> (root_bits - bits)
}

// Returns the symbol that these bits begin with, and the size of its code.
fn Alphabet.search(self, bits: u64) -> (Int, Int)? {
  var rank = 0
  for size in 1..=max_code_bits {
    rank = 2 * rank + Int((bits >> (size - 1)) & 1)
    if rank < @counts[size] { return (Int(@symbols[size][rank]), size) }
    rank -= @counts[size]
  }

  none
}

// What a block is made of, apart from rare symbols. It only decides which code is quickest.
pub type Mix = only_literals | short_literals | anything

// `short_literals` has the top half of the entry for each literal of up to six bits, and fits in
// registers.
pub type Codes {
  pub readonly table: Table,
  pub readonly short_literals: [u16; 64] = [0; 64],
  pub readonly mix: Mix = :anything,
  literals: Alphabet,
  distances: Alphabet,
}

pub fn Codes.new() -> Codes {
  Codes { table: [rare; table_size], literals: Alphabet {}, distances: Alphabet {} }
}

pub simd fn Codes.assign(edit self, literal_sizes: [CodeBits], distance_sizes: [CodeBits]) {
  @literals.assign(literal_sizes)
  @distances.assign(distance_sizes)
  short_codes = @literals.fill(edit @table[..root_size], root_bits, first_entry)
  _ = @distances.fill(edit @table[root_size..2 * root_size], root_bits, distance_entry)
  @add_extra_bits()
  @add_long_codes(short_codes)

  var long_literals = 0
  for bits in 0..64 {
    entry = @table[bits]
    is_literal = entry & one_literal != 0
    @short_literals[bits] = if is_literal & (bits_of(entry) <= 6) { u16(entry >> 16) } else { 0 }
    long_literals += Int(is_literal & (bits_of(entry) > 6))
  }

  var literals = u32(0)
  for bits in 0..root_size { literals += literals_of(@table[bits]) }
  @mix = if literals >= root_size - 2 {
    :only_literals
  } else if long_literals <= 16 {
    :short_literals
  } else {
    :anything
  }
}

pub inline fn widened(short_literal: u16) -> Entry { u32(short_literal & 0x7fff) << 16 }

inline fn first_entry(symbol: u16, size: CodeBits) -> Entry {
  if symbol < end_of_block {
    return (u32(size) << bits_shift) + one_literal + u32(symbol) * 0x01_0101
  }

  range = lengths.get(Int(symbol) - end_of_block - 1) else return rare
  if range.extra_bits == 0 { length_entry(range.base, size) } else { rare }
}

inline fn length_entry(length: Int, bits: Int) -> Entry {
  Entry((bits << bits_shift) + (length << length_shift) + root_size)
}

inline fn distance_entry(symbol: u16, size: CodeBits) -> Entry {
  range = distances.get(symbol) else return rare
  bits = Int(size) + range.extra_bits
  Entry((bits << bits_shift) + (Int(size) << length_shift) + range.base - 1)
}

// Gives a length an entry for each value of its extra bits, if the table has room for them.
fn Codes.add_extra_bits(edit self) {
  var code = 0
  for size in 1..root_bits {
    count = Int(@literals.counts[size])
    for rank in reverse 0..count {
      symbol = Int(@literals.symbols[size][rank])
      if symbol <= end_of_block { break }
      range = lengths.get(symbol - end_of_block - 1) else continue
      bits = size + range.extra_bits
      if bits == size or bits > root_bits { continue }

      first = Int(reversed[code + rank * (root_size >> size)])
      for rest in 0..root_size >> size {
        extra = rest & ((1 << range.extra_bits) - 1)
        @table[first + (rest << size)] = length_entry(range.base + extra, bits)
      }
    }

    code += count * (root_size >> size)
  }
}

fn Codes.add_long_codes(edit self, short_codes: Int) {
  var code = short_codes * subtable_size, subtable = 2 * root_size
  for rest in 1..=max_code_bits - root_bits {
    size = root_bits + rest
    for rank in 0..Int(@literals.counts[size]) {
      if code % subtable_size == 0 {
        subtable += subtable_size
        @table[reversed[code / subtable_size]] = Entry((root_bits << bits_shift) + subtable)
      }

      symbol = @literals.symbols[size][rank]
      literal = Entry((rest << bits_shift) + one_literal + (rest << length_shift) + symbol)
      first = subtable + reversed[code % subtable_size * (root_size / subtable_size)]
      for k in 0..subtable_size >> rest {
        @table[first + (k << rest)] = if symbol < end_of_block { literal } else { rare }
      }

      code += subtable_size >> rest
    }
  }
}

// Where to find the entry that follows `first`, given the bits after it.
pub inline fn second_index(first: Entry, bits: u32) -> u32 {
  is_long_code = first & (one_literal | (511 << length_shift)) == 0
  mask: u32 = if is_long_code { subtable_size - 1 } else { root_size - 1 }
  start = if first & one_literal == 0 { first & (table_size - 1) } else { 0 }
  start | (bits & mask)
}

// The token for a length and a distance, or for the two parts of a long code. A lane whose first
// entry is a literal works this out too, and throws it away. Only there can it wrap.
pub inline fn joined(first: Entry, second: Entry, bits: u32) -> Token {
  used = bits & ~(u32.max_value() <<% Int(bits_of(second)))
  extra = used >> Int((second >> length_shift) & 15)
  (first & 0x7fff_8000) + (second & 0x7f00_7fff) +% extra
}

pub type Symbol = token(Token) | end(bits: Int) | invalid

// Decodes one literal or match, from 48 bits or more.
pub inline fn Codes.decode(self, bits: u64) -> Symbol {
  first = @table[Int(bits & (root_size - 1))]
  if first & one_literal != 0 { return :token(first & 0xff00_00ff) }

  rest = u32.wrap(bits >> Int(bits_of(first)))
  token = joined(first, @table[second_index(first, rest)], rest)
  if bits_of(token) <= max_quick_bits { :token(token) } else { @search(bits) }
}

// Decodes without the table.
fn Codes.search(self, bits: u64) -> Symbol {
  (symbol, size) = @literals.search(bits) else return :invalid
  if symbol < end_of_block {
    return :token(Token((size << bits_shift) + one_literal + symbol))
  }

  if symbol == end_of_block { return :end(size) }

  var used = size
  length = value_in(lengths.get(symbol - end_of_block - 1) else return :invalid, bits, edit used)
  (distance_symbol, distance_size) = @distances.search(bits >> used) else return :invalid
  used += distance_size
  distance = value_in(distances.get(distance_symbol) else return :invalid, bits, edit used)
  :token(Token((used << bits_shift) + (length << length_shift) + distance - 1))
}

fn value_in(range: Range, bits: u64, edit used: Int) -> Int {
  extra = (bits >> used) & ((u64(1) << range.extra_bits) - 1)
  used += range.extra_bits
  Int(extra) + range.base
}
