test is_clear_lead {
  0, 0, 1            => false
  32, 0, 1           => false
  33, 0, 1           => true
  232, 100, 1        => false  // A faint score has to double.
  233, 100, 1        => true
  5288, 4000, 1      => false  // A strong one has to rise by a quarter.
  5289, 4000, 1      => true
  81 * 32, 0, 81     => false
  81 * 32 + 1, 0, 81 => true
}

data Outcome { leaders: List<Shot>, is_confident: List<Bool> }

// Each shot has one row of detail.
fn contest_of(shots: [List<u16>], radius: Radius) -> Outcome {
  width = shots[0].size
  layout = Layout { width, height: 1, color: :gray, depth: :bits8 }
  var contest = Contest.new(0, Rows { top: 0, bottom: 1 }, radius)
  var starts = List.filled(2 * radius + 1, RowStart.outside)
  starts[radius] = :in_strip(0)
  mask = Mask()
  for shot, values in shots {
    var detail = List<Detail>.filled(1, [0; lanes])
    detail[0][overhang..][..width].copy_from(values)
    contest.enter([Entrant { shot: Shot(shot), detail, earlier: [], mask }], starts, layout, 0)
  }

  found = contest.result(layout, Block.at(layout, 0, 0))
  Outcome {
    leaders: copy found.row(0)[..width],
    is_confident: List.filled_by(width, x => (found.confident[0] >> x) & 1 == 1),
  }
}

test "the sharpest shot leads, and the earlier of two that tie" {
  contest = contest_of([[900, 10, 10, 0, 500], [10, 900, 900, 0, 510], [10, 10, 900, 0, 490]], 0)
  expect contest.leaders == [0, 1, 1, 0, 1]
  expect contest.is_confident == [true, true, true, false, false]
}

test "detail counts for every pixel within the radius" {
  contest = contest_of([[0, 0, 0, 0, 0, 0], [0, 0, 900, 0, 0, 0]], 1)
  expect contest.leaders == [0, 1, 1, 1, 0, 0]
  expect contest.is_confident == [false, true, true, true, false, false]
}

test "a window that the edge cuts off needs a smaller lead" {
  expect contest_of([[0, 0, 0, 0], [0, 70, 0, 0]], 1).is_confident == [true, false, false, false]
}
