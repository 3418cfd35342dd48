// A tile that has these readings in its second shot, and only noise in its first.
fn tile(column: Size, fine: F64, coarse: F64) -> Tile {
  Tile {
    column,
    row: 0,
    readings: [Reading { fine: 120.0, coarse: 30.0 }, Reading { fine, coarse }],
  }
}

fn judged(tiles: [Tile]) -> List<Verdict> {
  judge(tiles.map(tile => examine(tile, [Lighting {}; 2])))
}

fn soft_columns(tiles: [Tile]) -> List<Size> {
  judged(tiles).filter(verdict => verdict.is_soft).map(verdict => verdict.column)
}

test "crispness is the fine detail, less the noise, as a share of the coarse" {
  expect judged([tile(0, 200.0, 320.0)])
    == [Verdict { column: 0, row: 0, best: 1, strengths: [150.0, 520.0], crispness: 0.5 }]
}

test "a blurred tile is soft, but a faint one or a clean edge isn't" {
  tiles = [
    tile(0, 1400.0, 2000.0),
    tile(2, 300.0, 2000.0),
    tile(4, 200.0, 220.0),
    tile(6, 600.0, 2000.0),
  ]
  expect soft_columns(tiles) == [2]
}

test "beside a very crisp texture, a tile is soft even if it's as crisp as an edge" {
  expect soft_columns([tile(0, 3000.0, 2000.0), tile(2, 600.0, 2000.0)]) == [2]
}

test "a soft lens doesn't make every tile soft" {
  expect soft_columns([tile(0, 400.0, 2000.0), tile(2, 350.0, 2000.0)]) == []
}

test "noise, and a tile that doesn't change with focus, aren't judged" {
  expect judged([tile(0, 200.0, 50.0), tile(2, 130.0, 70.0)]) == []
  expect judged([]) == []
}

test "the blur that spills from a strong tile isn't judged" {
  expect soft_columns([tile(0, 2000.0, 2000.0), tile(1, 130.0, 600.0), tile(3, 130.0, 600.0)])
    == [3]
}
