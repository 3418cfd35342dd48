import random
import ./model
import ./picture { Picture }
import ./pyramid { planes_of }
import ./scenes

const layout = Layout { width: 240, height: 120, color: :gray, depth: :bits8 }

fn found_between(first: Picture, second: Picture) -> Estimate? {
  find(planes_of(first), planes_of(second), leeway_of(first.layout, 1))
}

// Half of its numbers are at the limits for neighbors.
fn some_shake(seed: Int) -> Estimate {
  var rng = random.new(seed)
  shares = List.filled_by(3, _ => (4.0 * rng.float() - 2.0).clamp(-1.0, 1.0))
  Estimate { dx: 6.0 * shares[0], dy: 6.0 * shares[1], scale: 1.0 + 0.02 * shares[2] }
}

fn in_frame(shot: Picture, moved: Estimate = Estimate {}) -> Picture {
  scenes.framed(shot, layout.width, layout.height, moved)
}

type Percent = Int where 85 <= it <= 100
type FocusStep = Int where 0 <= it <= 70

test "neighbors are matched to half a pixel, up to the limits of shift, scale and brightness" (
  step: FocusStep,
  percent: Percent,
  seed: u32,
) {
  set_time_limit(120s)
  (shots, truth) = (scenes.shoot_columns([190, 190 + step], 4, 144, seed), some_shake(seed))
  found = found_between(in_frame(shots[0]), scenes.dimmed(in_frame(shots[1], truth), percent))
    else panic("they share detail")
  expect scenes.disagreement(found, truth, 120.0, 60.0) < 0.5
}

type SubjectReach = Int where 8 <= it <= 40

test "a small subject on a plain, grainy backdrop is matched to half a pixel" (
  reach: SubjectReach,
  shade: u8,
  seed: u32,
) {
  set_time_limit(120s)
  truth = some_shake(seed)
  shots = scenes.shoot_columns([200, 250], 0, 144, seed).map(it => scenes.cut_out(it, reach, shade))
  found = found_between(
    scenes.grainy(in_frame(shots[0]), 1),
    scenes.grainy(in_frame(shots[1], truth), 2),
  ) else panic("they share detail")
  expect scenes.disagreement(found, truth, F64(reach), F64(reach)) < 0.5
}

test "a shot isn't matched with a blank, with noise or with another subject" (seed: u32) {
  set_time_limit(120s)
  shot = in_frame(scenes.shoot_columns([seed % 448], 2, 144, seed)[0])
  blank = model.painted(layout, (_, _, _) => 120)
  other = in_frame(scenes.shoot_columns([seed % 448], 2, 144, Int(seed) + 9)[0])
  for stranger in [blank, scenes.grainy(blank, seed), model.noise(layout, seed), other] {
    expect found_between(shot, stranger) is none
  }

  expect found_between(blank, blank) is none
  expect found_between(scenes.grainy(blank, 1), scenes.grainy(blank, 2)) is none
}

test "a border that stays put doesn't hold back a faint subject that moves" (
  hidden: u8,
  seed: u32,
) {
  set_time_limit(120s)
  shot = model.recolored(scenes.shoot_columns([224], 0, 144, seed)[0], value => 100 + value / 8)
  truth = some_shake(seed)
  first = scenes.bordered(in_frame(shot), 12, hidden)
  found = found_between(first, scenes.bordered(in_frame(shot, truth), 12, hidden))
    else panic("they share detail")
  expect scenes.disagreement(found, truth, 120.0, 60.0) < 0.5
}

test "shots that are shrunk to be matched are still placed to half a pixel" (seed: u32) {
  set_time_limit(120s)
  (shots, truth) = (scenes.shoot_columns([200, 250], 2, 144, seed), some_shake(seed))
  first = planes_of(in_frame(shots[0]), 0, 10_000)
  second = planes_of(in_frame(shots[1], truth), 0, 10_000)
  found = find(first, second, leeway_of(layout, 1)) else panic("they share detail")
  expect first[0].step == 2 and scenes.disagreement(found, truth, 120.0, 60.0) < 0.5
}

test "a sensor's grain, which is the same in every shot, doesn't outvote a small subject" {
  truth = Estimate { dx: 9.0, dy: -7.0 }
  shots = scenes.shoot_columns([210, 290], 0, 224, 1)
    .map(shot => scenes.cut_out(model.recolored(shot, value => 100 + value / 6), 30, 120))
  first = scenes.grainy(scenes.framed(shots[0], 400, 200, Estimate {}), 1)
  second = scenes.grainy(scenes.framed(shots[1], 400, 200, truth), 1)
  found = found_between(first, second) else panic("they share detail")
  expect scenes.disagreement(found, truth, 14.0, 14.0) < 0.5
}
