import random

type Width = Int where 1 <= it <= 120
type Height = Int where 1 <= it <= 40

test "many rows at once come out as they do one at a time" (
  width: Width,
  height: Height,
  seed: u32,
) {
  var rng = random.new(seed)
  pixel_bytes = [1, 2, 3, 4, 6, 8][rng.below(6)]

  // Small differences make Paeth's ties common.
  spread = [2, 5, 256][rng.below(3)]
  size = width * pixel_bytes
  var plain = List<u8>.filled((height + 1) * size, 0), filters = List<Filter>()
  for edit byte in plain { byte = u8.wrap(rng.below(spread) - spread / 2) }
  for _ in 0..height { filters.push(Filter.all[rng.below(5)]) }

  var rows = copy plain[size..]
  undo(filters, pixel_bytes, plain[..size], edit rows)
  for y, filter in filters {
    start = (y + 1) * size
    png_filters.undo(
      filter,
      pixel_bytes,
      plain[start - size..start],
      edit plain[start..start + size],
    )
  }

  expect rows == plain[size..]
}
