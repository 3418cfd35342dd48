import ./lighting { Lighting }
import ./tiles { Reading, Tile }

// A tile that has these readings in its second shot, and only noise in its first.
fn tile(column: Size, fine: F64, coarse: F64) -> Tile {
  Tile {
    column,
    row: 0,
    readings: [Reading { fine: 120.0, coarse: 30.0 }, Reading { fine, coarse }],
  }
}

const even_light: List<Lighting> = [Lighting {}, Lighting {}]

fn findings_in(tiles: [Tile], lit: [Lighting] = even_light) -> List<Finding> {
  findings.among(tiles.size, lit, k => tiles[k])
}

fn judged(tiles: [Tile], lit: [Lighting] = even_light) -> Judgment {
  judge(findings_in(tiles, lit)) else panic("some tile changes with focus")
}

fn soft_columns(tiles: [Tile]) -> List<Size> {
  judged(tiles).verdicts.filter(verdict => verdict.grade is :soft).map(verdict => verdict.column)
}

test "crispness is the fine detail, less the noise, as a share of the coarse" {
  tiles = [tile(0, 200.0, 320.0)]
  expect findings_in(tiles).map(found => found.crispness.value) == [0.5]
  expect judged(tiles).verdicts.map(verdict => (verdict.best(), verdict.grade)) == [(1, :crisp)]
}

test "a strength is the detail at both scales, less the noise" {
  expect judged([tile(0, 200.0, 78.0)]).verdicts.map(verdict => verdict.strengths.by_shot)
    == [[0.0, 80.0 + 72.0]]
}

test "a tile goes by its neighbors, but only as far as noise leaves it in doubt" {
  sharp = [tile(4, 1400.0, 2000.0), tile(6, 1400.0, 2000.0)]
  (left, right) = (tile(0, 120.0, 280.0), tile(2, 120.0, 280.0))
  expect soft_columns([left, tile(1, 140.0, 280.0), right] + sharp) == [0, 1, 2]
  expect soft_columns([left, tile(1, 200.0, 280.0), right] + sharp) == [0, 2]
}

test "a blurred tile is soft, but a faint one or a clean edge isn't" {
  tiles = [
    tile(0, 1400.0, 2000.0),
    tile(2, 300.0, 2000.0),
    tile(4, 200.0, 220.0),
    tile(6, 600.0, 2000.0),
  ]
  expect soft_columns(tiles) == [2]
}

test "beside a very crisp texture, a tile is soft even if it's as crisp as an edge" {
  expect soft_columns([tile(0, 3000.0, 2000.0), tile(2, 600.0, 2000.0)]) == [2]
}

test "a soft lens doesn't make every tile soft" {
  expect soft_columns([tile(0, 400.0, 2000.0), tile(2, 350.0, 2000.0)]) == []
}

test "noise, and a tile that doesn't change with focus, aren't judged" {
  expect findings_in([tile(0, 200.0, 50.0), tile(2, 130.0, 70.0)]) == []
  expect judge(findings_in([])) is none
}

test "the blur that spills from a strong tile isn't judged" {
  expect soft_columns([tile(0, 2000.0, 2000.0), tile(1, 130.0, 600.0), tile(3, 130.0, 600.0)])
    == [3]
}

test "nothing is sharp in a blurred stack, but a clean edge is enough" {
  expect judged([tile(0, 300.0, 2000.0), tile(2, 350.0, 2000.0)]).is_nothing_sharp
  expect not judged([tile(0, 300.0, 2000.0), tile(2, 480.0, 2000.0)]).is_nothing_sharp
}

test "a tile isn't soft if it's so faint that it would look the same in focus" {
  sharp = [tile(4, 1400.0, 2000.0), tile(6, 1400.0, 2000.0)]
  tiles = [
    Tile {
      column: 0,
      row: 0,
      readings: [Reading { fine: 400.0, coarse: 100.0 }, Reading { fine: 400.0, coarse: 280.0 }],
    },
  ]
  expect judged(tiles[..] + sharp).verdicts.size == 3 and soft_columns(tiles[..] + sharp) == []
}

test "in uneven light, a clean edge that burns isn't soft even beside a very crisp texture" {
  tiles = [
    tile(0, 3000.0, 2000.0),
    Tile { ..tile(2, 600.0, 2000.0), burns: true },
    Tile { ..tile(4, 300.0, 2000.0), burns: true },
  ]
  lit = [Lighting { gain: 0.92 }, Lighting {}]
  expect judged(tiles, lit).verdicts.map(verdict => verdict.grade is :soft) == [false, false, true]
}

// A tile with this fine and coarse detail in each of five shots.
fn tile_with(column: Size, details: [(F64, F64)]) -> Tile {
  Tile { column, row: 0, readings: details.map(((fine, coarse)) => Reading { fine, coarse }) }
}

// By themselves, two tiles of the wall favor the third and fourth shots. So of the five shots that
// are some tile's best, only two would be sharp.
test "a soft wall that noise scatters over the shots doesn't make nothing sharp" {
  blur = (120.0, 30.0)
  subject = [
    tile_with(0, [(700.0, 2000.0), blur, blur, blur, blur]),
    tile_with(2, [blur, (700.0, 2000.0), blur, blur, blur]),
  ]

  faint = (120.0, 900.0)
  near = (120.0, 1998.0)
  most = (120.0, 2000.0)
  blurred = [
    tile_with(4, [blur, blur, most, faint, near]),
    tile_with(5, [blur, blur, faint, faint, most]),
    tile_with(6, [blur, blur, faint, most, near]),
  ]

  wall = List.filled_by(8, k => tile_with(8 + k, [blur, blur, faint, faint, (240.0, 2000.0)]))
  tiles = subject[..] + blurred + wall
  found = judged(tiles, [Lighting {}; 5])
  expect found.verdicts.map(verdict => verdict.best()) == [0, 1] + List.filled(11, 4)
  expect not found.is_nothing_sharp
}
