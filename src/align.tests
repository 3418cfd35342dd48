import random
import ./model
import ./picture { Picture }
import ./rig
import ./scenes

const layout = Layout { width: 200, height: 80, color: :gray, depth: :bits8 }

fn lineup_of(shots: [Picture], keeps_dark: Bool = false) -> Lineup {
  line_up(rig.job_of(shots, 4, 2).sources, keeps_dark)
}

// From each shot to the next, the camera drifts 4 pixels right and 3 up, and the subject grows by
// 1.5%.
fn drift(from_reference: Int) -> Estimate {
  steps = F64(from_reference)
  Estimate { dx: 4.0 * steps, dy: -3.0 * steps, scale: 1.0 + 0.015 * steps }
}

fn drifting(count: Int, seed: Int = 1) -> List<Picture> {
  shots = scenes.shoot_columns(List.filled_by(count, k => 150 + 20 * k), 2, 128, seed)
  List.filled_by(count, k => scenes.framed(shots[k], 200, 80, drift(k - (count - 1) / 2)))
}

fn estimate_of(move: Move) -> Estimate {
  Estimate {
    dx: F64(move.dx) / 100.0,
    dy: F64(move.dy) / 100.0,
    scale: F64(move.scale) / 100_000.0,
  }
}

fn is_near(move: Move, truth: Estimate) -> Bool {
  scenes.disagreement(estimate_of(move), truth, 100.0, 40.0) < 0.5
}

fn blank(shade: Int = 125) -> Picture { model.painted(layout, (_, _, _) => shade) }

type ShotCount = Int where 1 <= it <= 10

test "moves add up from the middle shot, or the earlier of two" (count: ShotCount, seed: u32) {
  set_time_limit(120s)
  (lineup, middle) = (lineup_of(drifting(count, seed)), (count - 1) / 2)
  expect lineup.unmatched == [] and lineup.moves[middle] == Move {}
  for k, move in lineup.moves { expect is_near(move, drift(k - middle)) }
}

test "shots that can't be matched take their neighbor's move, and those beyond are still aligned" {
  set_time_limit(120s)
  var shots = drifting(9)
  spoiled: List<Shot> = each([0], [2], [5], [1, 3, 7], [5, 6], [5, 6, 7])
  is_noise = each(false, true)
  for k in spoiled {
    shots[k] = if is_noise { model.noise(layout, k) } else { blank(120 + k) }
  }

  lineup = lineup_of(shots)
  expect lineup.unmatched == spoiled
  for k, move in lineup.moves {
    if spoiled.has(Shot(k)) {
      expect move == lineup.moves[k + (4 - k).sign()]
    } else {
      expect is_near(move, drift(k - 4))
    }
  }
}

test "if the reference is blank, the shots on each side are still aligned with each other" {
  var shots = drifting(5)
  shots[2] = blank()
  lineup = lineup_of(shots)
  expect lineup.unmatched == [1, 3] and lineup.moves[1..4].all(move => move == Move {})
  for (inner, outer) in [(1, 0), (3, 4)] {
    found = drift(inner - 2).then(estimate_of(lineup.moves[outer]))
    expect scenes.disagreement(found, drift(outer - 2), 100.0, 40.0) < 0.5
  }
}

test "a long run of another subject doesn't cut off the shots beyond it" {
  (shots, others) = (drifting(3), drifting(5, 9))
  lineup = lineup_of(List.filled(7, shots[1]) + others + [shots[2]])
  expect lineup.unmatched == [7] and is_near(lineup.moves[12], drift(1))
}

test "an exact copy takes its neighbor's move, and isn't named even if that one is" {
  shots = drifting(3)
  lineup = lineup_of([blank(), blank(), shots[0], shots[1], shots[1], shots[2], shots[2]])
  [before, after] = lineup_of(shots).moves.filter(move => move != Move {}) else panic("two move")
  expect lineup.moves == [before, before, before, Move {}, Move {}, after, after]
  expect lineup.unmatched == [1]
}

test "identical shots aren't moved or named, with or without detail" {
  lineup = lineup_of(List.filled(each(1, 2, 5), each(blank(), blank(0), drifting(1)[0])))
  expect lineup.unmatched == [] and lineup.moves.all(move => move == Move {})
}

test "dark shots affect no move, wherever they are" (seed: u32) {
  set_time_limit(120s)
  good = drifting(4, seed)
  var rng = random.new(seed), shots = copy good
  for _ in 0..1 + rng.below(3) {
    shots.insert(rng.below(shots.size + 1), scenes.dimmed(good[rng.below(4)], rng.below(61)))
  }

  lineup = lineup_of(shots)
  expect lineup.screening.good_shots.map(shot => lineup.moves[shot]) == lineup_of(good).moves
  expect lineup.unmatched == []
}

test "a dark shot that's kept is aligned, and can be the reference" {
  var shots = drifting(3)
  shots[1] = scenes.dimmed(shots[1], 40)
  for k, move in lineup_of(shots, keeps_dark: true).moves { expect is_near(move, drift(k - 1)) }
}

test "12-bit data gets the moves that it would if it were 16 times as bright" {
  deep = Layout { ..layout, depth: :bits16 }
  gain = each(2, 16)
  shots =
    drifting(3).map(shot => model.painted(deep, (x, y, _) => gain * model.sample(shot, x, y, 0)))
  lineup = lineup_of(shots)
  expect lineup.moves == lineup_of(shots.map(shot => model.recolored(shot, it => 16 * it))).moves
  expect is_near(lineup.moves[0], drift(-1))
}

test "the shade that empty pixels hide changes no move" {
  shots = drifting(3)
  black = lineup_of(shots.map(shot => scenes.bordered(shot, 9, 0)))
  expect black.moves == lineup_of(shots.map(shot => scenes.bordered(shot, 9, 255))).moves
  expect is_near(black.moves[0], drift(-1))
}

test "an estimate is rounded to the digits of moves.txt, if a move can hold it" {
  expect rounded(Estimate { dx: -2.996, dy: 0.004, scale: 1.002_504 })
    == Move { dx: -300, dy: 0, scale: 100_250 }
  expect rounded(Estimate { scale: each(0.000_001, 1001.0) }) is none
}
