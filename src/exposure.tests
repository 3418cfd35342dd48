import random

// Shots that each have one shade all over.
fn flat(shades: [u8]) -> List<Light> {
  shades.map(shade => Light { sum: shade, squares: u64(shade) * shade })
}

test "a shot is dark under 80% of the median" {
  expect good_shots(flat([100, 79, 100, 80, 100])) == [0, 2, 3, 4]
}

test "of two middle shots, the brighter is the median" {
  expect good_shots(flat([0, 100])) == [1]
  expect good_shots(flat([100, 50, 50, 100])) == [0, 3]
}

test "a few bright shots don't make the rest dark" {
  expect good_shots(flat([100, 250, 100, 0, 100])) == [0, 1, 2, 4]
}

test "the median isn't raised so far that most shots would be left out" {
  expect good_shots(flat([100, 0, 75, 90, 100])) == [0, 3, 4]
  expect good_shots(flat([100, 50, 50, 70, 70, 100, 100])) == [0, 3, 4, 5, 6]
}

test "a stack that's black throughout has no dark shot" {
  expect good_shots(flat([0, 0, 0])) == [0, 1, 2]
}

test "a shot whose light is only gathered in fewer pixels isn't dark" {
  spread = Light { sum: 400, squares: 10_000 }
  expect good_shots([spread, Light { sum: 100, squares: 6400 }, spread]) == [0, 1, 2]
  expect good_shots([spread, Light { sum: 100, squares: 6399 }, spread]) == [0, 2]
}

type Count = Int where 1 <= it <= 12

test "if most shots are good, taking a dark one off the list leaves the same ones kept" (
  count: Count,
  seed: u32,
) {
  var rng = random.new(seed)
  lights = List.filled_by(count, k => {
    sum = if 2 * k <= count { 80 + rng.below(21) } else { rng.below(101) }
    Light { sum: u64(sum), squares: u64(sum * sum + rng.below(2000)) }
  })

  kept = good_shots(lights)
  for dark in 0..count {
    if kept.has(Shot(dark)) { continue }
    rest = lights[..dark] + lights[dark + 1..]
    expect good_shots(rest).map(shot => rest[shot]) == kept.map(shot => lights[shot])
  }
}
