import random
import ./model
import ./wide_model

type Extent = Int where 1 <= it <= 70
type Voters = Int where 0 <= it <= 400

fn settled(width: Size, leaders: [Shot], is_confident: [Bool]) -> List<Shot> {
  (height, columns) = (leaders.size / width, width.ceil_div(block_width))
  blocks = List.filled_by(height.ceil_div(vote_cell_size), row => {
    line = List.filled_by(columns, column => {
      (left, top) = (column * block_width, row * vote_cell_size)
      (across, down) = (min(block_width, width - left), min(vote_cell_size, height - top))
      var rows = List.filled(down, [Shot(0); block_width]), confident = List<u64>.filled(down, 0)
      for k in 0..across * down {
        (x, y) = (k % across, k / across)
        rows[y][x] = leaders[(top + y) * width + left + x]
        if is_confident[(top + y) * width + left + x] { confident[y] |= u64(1) << x }
      }

      Choices.new(across, rows, confident)
    })

    choices.line_of(line)
  })

  winners = Winners.of(width, blocks)
  var map = List<Shot>()
  for y in 0..height {
    for column in 0..columns { map.extend(winners.shots_at(blocks, column, y)) }
    map.truncate((y + 1) * width)
  }

  map
}

test "the vote agrees with the model" (width: Extent, height: Extent, voters: Voters, seed: u32) {
  var rng = random.new(seed), leaders = List<Shot>.filled(width * height, 0)
  for edit leader in leaders { leader = Shot(150 * rng.below(3)) }
  var is_confident = List.filled(leaders.size, false)
  for _ in 0..voters { is_confident[rng.below(leaders.size)] = true }

  expect settled(width, leaders, is_confident) == model.vote(width, leaders, is_confident)
}

test "voters are heard across the lines that are counted separately" {
  (width, height) = (20, 2 * lines_at_once * vote_cell_size + 20)
  var rng = random.new(each(0..4)), leaders = List<Shot>(), is_confident = List<Bool>()
  for _ in 0..width * height {
    leaders.push(Shot(rng.below(5)))
    is_confident.push(rng.below(3) == 0)
  }

  expect settled(width, leaders, is_confident) == wide_model.vote(width, leaders, is_confident)
}

test "a lone confident pixel stands against a majority, which takes the unsure ones" {
  expect settled(6, [2, 2, 7, 2, 0, 7], [true, true, true, true, false, false])
    == [2, 2, 7, 2, 2, 2]
}

test "the earlier shot wins a tie" {
  expect settled(3, [5, 9, 4], [true, false, true]) == [5, 4, 4]
}

test "a wide blank area is shared between the voters at its ends, and a stray one gets no say" {
  var leaders = List<Shot>.filled(1024, 0)
  leaders[..64].fill(1)
  leaders[960..].fill(2)
  leaders[300] = 3
  var expected = List<Shot>.filled(512, 1) + List<Shot>.filled(512, 2)
  expected[300] = 3
  expect settled(1024, leaders, leaders.map(leader => leader != 0)) == expected
}

test "with no voters, each pixel keeps its sharpest shot" {
  expect settled(2, [3, 1], [false, false]) == [3, 1]
}
