test is_clear_lead {
  0, 0, 1            => false
  32, 0, 1           => false
  33, 0, 1           => true
  232, 100, 1        => false  // A faint score has to double.
  233, 100, 1        => true
  5288, 4000, 1      => false  // A strong one has to rise by a quarter.
  5289, 4000, 1      => true
  81 * 32, 0, 81     => false
  81 * 32 + 1, 0, 81 => true
}

const one_row = Rows { top: 0, bottom: 1 }

fn contest_of(shots: [List<u16>], radius: Radius) -> Contest {
  var contest = Contest.new(shots[0].size, one_row, radius)
  for shot, values in shots {
    contest.enter(Shot(shot), Plane { width: values.size, rows: one_row, values })
  }

  contest
}

test "the sharpest shot leads, and the earlier of two that tie" {
  contest = contest_of([[900, 10, 10, 0, 500], [10, 900, 900, 0, 510], [10, 10, 900, 0, 490]], 0)
  expect contest.leaders == [0, 1, 1, 0, 1]
  expect contest.confidence(1) == [true, true, true, false, false]
}

test "detail counts for every pixel within the radius" {
  contest = contest_of([[0, 0, 0, 0, 0, 0], [0, 0, 900, 0, 0, 0]], 1)
  expect contest.leaders == [0, 1, 1, 1, 0, 0]
  expect contest.confidence(1) == [false, true, true, true, false, false]
}

test "a window that the edge cuts off needs a smaller lead" {
  expect contest_of([[0, 0, 0, 0], [0, 70, 0, 0]], 1).confidence(1) == [true, false, false, false]
}
