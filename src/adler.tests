import random

fn plain(bytes: [u8]) -> u32 {
  var low = 1, high = 0
  for byte in bytes {
    low = (low + byte) % 65_521
    high = (high + low) % 65_521
  }

  u32(high * 65_536 + low)
}

expect update(start, "Wikipedia") == 0x11e6_0398

test "bytes have the plain checksum, whether they're added in turn or joined" (
  size: u16,
  seed: u32,
) {
  var rng = random.new(seed), bytes = List<u8>.filled(size, 0)
  for edit byte in bytes { byte = u8(rng.below(256)) }
  cut = rng.below(bytes.size + 1)
  first = update(start, bytes[..cut])
  expect update(first, bytes[cut..]) == plain(bytes)
  expect join(first, update(start, bytes[cut..]), bytes.size - cut) == plain(bytes)
}

test "the largest sums fit their lanes" {
  bytes = List.filled(2 * batch_bytes + 1000, u8(255))
  expect update(start, bytes) == plain(bytes)
}
