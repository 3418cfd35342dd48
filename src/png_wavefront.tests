import random

type Width = Int where 1 <= it <= 120
type Height = Int where 1 <= it <= 20

test "many rows at once come out as they do one at a time" (
  width: Width,
  odd_height: Height?,
  seed: u32,
) {
  var rng = random.new(seed)
  pixel_bytes = [1, 2, 3, 4, 6, 8][rng.below(6)]

  height = if odd_height is some(rows) { Int(rows) } else { rows_at_once(pixel_bytes) }

  // Small differences make Paeth's ties common.
  spread = [2, 5, 256][rng.below(3)]
  size = width * pixel_bytes
  var plain = List<u8>.filled((height + 1) * size, 0), filters = List<Filter>()
  for edit byte in plain { byte = u8.wrap(rng.below(spread) - spread / 2) }
  for _ in 0..height { filters.push(Filter.all[rng.below(5)]) }

  var lines = List<u8>(), rows = List<u8>.filled(height * size, 0)
  for y, filter in filters {
    lines.push(u8(Int(filter)))
    lines.extend(plain.chunk(y + 1, size))
  }

  undo(lines, pixel_bytes, plain[..size], edit rows)
  for y, filter in filters {
    start = (y + 1) * size
    png_filters.undo(
      filter,
      pixel_bytes,
      plain[start - size..start],
      edit plain[start..start + size],
    )
  }

  expect rows == plain[size..]
}
