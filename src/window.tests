import random

type Small = Int where 1 <= it <= 20

fn plain_sum(values: [u16], starts: [Size], x: Int, y: Int, radius: Int) -> Int {
  starts[y..=y + 2 * radius].sum(
    start => values[start + x..=start + x + 2 * radius].sum(value => Int(value))
  )
}

test "sliding gives the sums that adding up each window does" (
  width: Small,
  height: Small,
  radius: Radius,
  seed: u32,
) {
  var rng = random.new(seed), values = List<u16>.filled(500, 0), starts = List<Size>()
  for edit value in values { value = u16(rng.below(65_536)) }
  for _ in 0..height + 2 * radius { starts.push(rng.below(300)) }

  var visited = List<Int>()
  slide(values, starts, width, radius, (y, sums) => {
    visited.push(y)
    expect sums.map(sum => Int(sum))
      == List.filled_by(width, x => plain_sum(values, starts, x, y, radius))
  })

  expect visited == List.filled_by(height, y => y)
}

test "the largest sums are right, on a row so wide that the running totals wrap" {
  slide(List.filled(700 + 128, 65_535), List.filled(129, 0), 700, 64, (_, sums) => {
    for sum in sums { expect Int(sum) == 65_535 * 129 * 129 }
  })
}

test span {
  0, 2, 10 => 3
  5, 2, 10 => 5
  9, 2, 10 => 3
  0, 9, 1  => 1
}
