import random

type Small = Int where 1 <= it <= 20

fn plain_sum(plane: Plane, x: Int, y: Int, radius: Int) -> Int {
  var sum = 0
  for at, value in plane.values {
    (dx, dy) = (at % plane.width - x, at / plane.width + plane.rows.top - y)
    if dx.abs() <= radius and dy.abs() <= radius { sum += value }
  }

  sum
}

test "sliding gives the sums that adding up each window does" (
  width: Small,
  height: Small,
  skipped: Small,
  radius: Radius,
  seed: u32,
) {
  var rng = random.new(seed), plane = Plane.zeros(width, Rows { top: 5, bottom: 5 + height })
  for edit value in plane.values { value = u16(rng.below(65_536)) }

  rows = Rows { top: 5 + (skipped - 1) % height, bottom: 5 + height }
  var visited = List<Int>()
  plane.slide(rows, radius, (y, sums) => {
    visited.push(y)
    expect sums.map(sum => Int(sum)) == List.filled_by(width, x => plain_sum(plane, x, y, radius))
  })

  expect visited == List.filled_by(rows.count(), k => rows.top + k)
}

test "the largest sums are right, on a plane so wide that the running totals wrap" {
  var plane = Plane.zeros(700, Rows { top: 0, bottom: 129 })
  plane.values.fill(65_535)
  plane.slide(Rows { top: 64, bottom: 65 }, 64, (_, sums) => {
    for x, sum in sums { expect Int(sum) == 65_535 * 129 * span(x, 64, 700) }
  })
}

test span {
  0, 2, 10 => 3
  5, 2, 10 => 5
  9, 2, 10 => 3
  0, 9, 1  => 1
}
