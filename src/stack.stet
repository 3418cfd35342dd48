// The first pass over a stack. It's shown the shots one at a time, keeps none of them, and ends
// with the frame map.

import parallel
import ./contest { Contest, Shot }
import ./exposure { Light }
import ./picture { Layout, Picture }
import ./sharpness { Brightness, coarse_reach }
import ./tiles { Tile }
import ./vote
import ./window { Radius }

// `lights` has the light in the strip's rows for each shot.
type Strip { contest: Contest, tiles: List<Tile>, lights: List<Light> = [] }

pub type Survey {
  pub readonly layout: Layout,
  radius: Radius,
  shot_count: Size = 0,
  strips: List<Strip>,
}

pub fn Survey.new(layout: Layout, radius: Radius) -> Survey {
  strips = parallel.map(window.strips(layout.height), rows => {
    Strip {
      contest: Contest.new(layout.width, rows, radius),
      tiles: tiles.cover(layout.width, rows),
    }
  })

  Survey { layout, radius, strips }
}

// Adds the next shot in focus order.
pub fn Survey.add(edit self, picture: Picture) {
  require picture.layout == @layout

  (shot, radius, height) = (Shot(@shot_count), @radius, @layout.height)
  @strips.parallel_each((_, edit strip) => {
    rows = strip.contest.rows
    brightness = Brightness.of(picture, rows.widened(max(radius, coarse_reach), height))
    detail = brightness.detail(rows.widened(radius, height))
    strip.contest.enter(shot, detail)
    tiles.add_readings(edit strip.tiles, brightness, detail)
    strip.lights.push(Light.of(brightness, rows))
  })

  @shot_count += 1
}

// Returns each shot's light.
pub fn Survey.lights(self) -> List<Light> {
  List.filled_by(@shot_count, shot => {
    var light = Light {}
    for strip in @strips { light.add(strip.lights[shot]) }
    light
  })
}

// Returns all of the picture's tiles, row by row.
pub fn Survey.tiles(self) -> List<Tile> { @strips.flat_map(strip => copy strip.tiles) }

// Returns the shot that each pixel is to come from.
pub fn Survey.into_map(take self) -> List<Shot> {
  leaders = @strips.flat_map(strip => copy strip.contest.leaders)
  is_confident = parallel.map(@strips, strip => strip.contest.confidence(@layout.height)).flatten()
  vote.settle(@layout.width, leaders, is_confident)
}
