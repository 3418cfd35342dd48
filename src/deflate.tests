import gzip
import random
import ./adler

// Returns the compressed size.
fn expect_round_trip(bytes: [u8], cut: Size) -> Size {
  var stream: List<u8> = [0x78, 1]
  compress(bytes[..cut], edit stream)
  compress(bytes[cut..], edit stream)
  stream.extend(stream_end)
  stream.put_be32(adler.update(adler.start, bytes))
  expect gzip.decompress(stream, bytes.size, :zlib) == bytes
  stream.size
}

test "gzip reads back any mix of noise and zeros, in two parts" (size: u16, seed: u32) {
  var rng = random.new(seed), bytes = List<u8>()
  while bytes.size < size {
    spread = [1, 1, 3, 20, 256][rng.below(5)]
    for _ in 0..=rng.below(1 << rng.below(12)) { bytes.push(u8(rng.below(spread))) }
  }

  expect expect_round_trip(bytes, rng.below(bytes.size + 1)) <= bytes.size + 31
}

test "faint noise shrinks to a few bits a byte, and zeros to almost nothing" {
  var rng = random.new(1), bytes = List<u8>.filled(300_000, 0)
  expect expect_round_trip(bytes, 0) < bytes.size / 200
  for edit byte in bytes { byte = u8(rng.below(8)) }
  expect expect_round_trip(bytes, 0) < bytes.size * 2 / 5
}

test "no code is too long, however uneven the counts" {
  var counts = [1; symbol_count]
  for symbol in 0..20 { counts[symbol] = 300 << symbol }
  expect Code.of(counts).sizes.sum(size => 1 << (max_code_bits - size)) == 1 << max_code_bits
}
