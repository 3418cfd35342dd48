// Adler-32, the checksum that ends a zlib stream.

const modulus = 65_521

// The checksum of no bytes.
pub const start: u32 = 1

// A run is as many rows of 64 bytes as can be added up in 16 bits, and a batch in 32.
const run_rows = 16
const run_bytes = 64 * run_rows
const batch_bytes = 64 * run_bytes

pub fn update(checksum: u32, bytes: [u8]) -> u32 {
  whole = bytes.size - bytes.size % run_bytes
  var sum = checksum
  for batch in bytes[..whole].chunks(batch_bytes) { sum = join(sum, of_batch(batch), batch.size) }

  var low = Int(sum & 0xffff), high = Int(sum >> 16)
  for byte in bytes[whole..] {
    low += byte
    high += low
  }

  packed(low, high)
}

// Returns the checksum of two strings of bytes together, given that of each.
pub fn join(first: u32, second: u32, second_size: Size) -> u32 {
  carried = Int(first & 0xffff) + modulus - 1
  high = Int(first >> 16) + (second >> 16) + second_size % modulus * carried
  packed(carried + (second & 0xffff), high)
}

fn packed(low: Int, high: Int) -> u32 { u32(high % modulus * 65_536 + low % modulus) }

// Each lane has the two sums for one column of the rows.
simd fn of_batch(bytes: [u8]) -> u32 {
  require bytes.size <= batch_bytes

  var lows = [u32(0); 64], highs = [u32(0); 64]
  for number in 0..bytes.size / run_bytes {
    run = bytes.chunk(number, run_bytes)
    var run_lows = [u16(0); 64], run_highs = [u16(0); 64]
    for row in 0..run_rows {
      for k in 0..64 { run_lows[k] += u16(run[64 * row + k]) }
      for k in 0..64 { run_highs[k] += run_lows[k] }
    }

    for k in 0..64 { highs[k] += lows[k] * run_rows + u32(run_highs[k]) }

    for k in 0..64 { lows[k] += u32(run_lows[k]) }
  }

  var low = 1, high: Int = bytes.size
  for k in 0..64 {
    low += lows[k]
    high += 64 * Int(highs[k]) - k * lows[k]
  }

  packed(low, high)
}
