// Works out how the flash lit each shot, so that the gap advice doesn't take that for focus.

import parallel
import ./tiles { Tile, TileSums }

// `gain` is the shot's brightness, as a share of the median shot's. Its detail follows that.
pub data Lighting { gain: F64 = 1.0 }

// Only --keep-dark lets in a shot that's darker. It may be black, so it can't be made up for.
const least_gain = 0.5

pub fn of(shots: [read TileSums]) -> List<Lighting> {
  // A plain backdrop may have a light of its own, or none, so this goes by the subject if it can.
  is_subject = parallel.filled_by(shots[0].count(), tile => {
    shots.all(sums => sums.shows_light(tile)) and has_detail(Tile.of(shots, tile))
  })

  subject = List.filled_by(is_subject.size, tile => tile).filter(tile => is_subject[tile])
  lights = shots.map(sums => {
    if subject.is_empty() { sums.brightness } else { subject.sum(tile => sums.light(tile)) }
  })

  // Copies of a shot mustn't change the advice.
  var distinct = lights.sorted_by(light => light)
  distinct.dedup()
  usual = distinct[distinct.size / 2]
  lights.map(light => Lighting {
    gain: if usual > 0.0 { max(light / usual, least_gain) } else { 1.0 },
  })
}

fn has_detail(tile: Tile) -> Bool { tiles.is_detail(tile.most_coarse(), tile.least_fine()) }

// Within this, two shots are lit alike.
const same_light = 1.01

pub fn Lighting.outshines(self, other: Lighting) -> Bool { @gain > same_light * other.gain }

// Returns the tile as it would be if every shot were lit alike.
pub fn evened(take tile: Tile, lighting: [Lighting]) -> Tile {
  for shot, edit reading in tile.readings {
    if edit reading is some(detail) {
      detail.fine /= lighting[shot].gain
      detail.coarse /= lighting[shot].gain
    }
  }

  tile
}
