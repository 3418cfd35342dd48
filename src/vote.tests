import random
import ./model

type Extent = Int where 1 <= it <= 70
type Voters = Int where 0 <= it <= 400

test "the vote agrees with the model" (width: Extent, height: Extent, voters: Voters, seed: u32) {
  var rng = random.new(seed), leaders = List<Shot>.filled(width * height, 0)
  for edit leader in leaders { leader = Shot(rng.below(3)) }
  var is_confident = List.filled(leaders.size, false)
  for _ in 0..voters { is_confident[rng.below(leaders.size)] = true }

  expect settle(width, leaders, is_confident) == model.vote(width, leaders, is_confident)
}

test "a lone confident pixel stands against a majority, which takes the unsure ones" {
  expect settle(6, [2, 2, 7, 2, 0, 7], [true, true, true, true, false, false]) == [2, 2, 7, 2, 2, 2]
}

test "the earlier shot wins a tie" {
  expect settle(3, [5, 9, 4], [true, false, true]) == [5, 4, 4]
}

test "a wide blank area is shared between the voters at its ends, and a stray one gets no say" {
  var leaders = List<Shot>.filled(1024, 0)
  leaders[..64].fill(1)
  leaders[960..].fill(2)
  leaders[300] = 3
  var expected = List<Shot>.filled(512, 1) + List<Shot>.filled(512, 2)
  expected[300] = 3
  expect settle(1024, leaders, leaders.map(leader => leader != 0)) == expected
}

test "with no voters, each pixel keeps its sharpest shot" {
  expect settle(2, [3, 1], [false, false]) == [3, 1]
}
