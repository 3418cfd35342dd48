// Works out how the flash lit each shot, so that the gap advice doesn't take that for focus.

import parallel
import ./ranking { least, median }
import ./tiles { Tile, TileSums }

// `gain` is the shot's brightness, as a share of the median shot's. Its detail follows that.
// `noise` is how noisy it is beside the others, once they're evened out.
pub data Lighting { gain: F64 = 1.0, noise: F64 = 1.0 }

// Only --keep-dark lets in a shot that's darker. It may be black, so it can't be made up for.
const least_gain = 0.5

// This many tiles are enough to compare the shots' noise.
const noise_tiles = 500

pub fn of(shots: [read TileSums]) -> List<Lighting> {
  lit_tiles = List
    .filled_by(shots[0].count(), tile => Size(tile))
    .filter(tile => shots.all(sums => sums.shows_light(tile)))
  (gains, noises) = (gains_of(shots, lit_tiles), noises_of(shots, lit_tiles))
  (dimmest, quietest) = (least(gains), least(noises))

  // Noise may grow with the light or not at all. If it seems to grow by more, that's detail.
  List.filled_by(shots.size, shot => Lighting {
    gain: gains[shot],
    noise: min(noises[shot] / quietest, gains[shot] / dimmest) / gains[shot],
  })
}

// A plain backdrop may have a light of its own, or none, so this goes by the subject if it can.
fn gains_of(shots: [read TileSums], lit_tiles: [Size]) -> List<F64> {
  subject = parallel.filter(lit_tiles, tile => has_detail(Tile.of(shots, tile)))
  lights = shots.map(sums => {
    if subject.is_empty() { sums.brightness } else { subject.sum(tile => sums.light(tile)) }
  })

  // Copies of a shot mustn't change the advice.
  var distinct = lights.sorted_by(light => light)
  distinct.dedup()
  usual = median(distinct)
  lights.map(light => if usual > 0.0 { max(light / usual, least_gain) } else { 1.0 })
}

// In any one shot, most tiles are too blurred to have any fine detail but noise.
fn noises_of(shots: [read TileSums], lit_tiles: [Size]) -> List<F64> {
  if lit_tiles.is_empty() { return shots.map(_ => 1.0) }

  rises = lit_tiles.chunks(lit_tiles.size.ceil_div(noise_tiles)).map(run => {
    tile = Tile.of(shots, run[0])
    floor = tile.least_fine()
    tile.readings.filter_map(reading => reading.map(detail => (detail.fine + 1.0) / (floor + 1.0)))
  })

  List.filled_by(shots.size, shot => median(rises.map(rise => rise[shot])))
}

fn has_detail(tile: Tile) -> Bool { tiles.is_detail(tile.most_coarse(), tile.least_fine()) }

// Within this, two shots are lit alike.
const same_light = 1.01

pub fn Lighting.outshines(self, other: Lighting) -> Bool { @gain > same_light * other.gain }

// Returns the tile as it would be if every shot were lit alike.
pub fn evened(take tile: Tile, lighting: [Lighting]) -> Tile {
  for shot, edit reading in tile.readings {
    if edit reading is some(detail) {
      detail.fine /= lighting[shot].gain
      detail.coarse /= lighting[shot].gain
    }
  }

  tile
}
