// The first pass over a stack. It's shown the shots one at a time, keeps none of them, and ends
// with the frame map.

import parallel
import ./contest { Contest, Shot }
import ./picture { Layout, Picture }
import ./sharpness { Brightness }
import ./vote
import ./window { Radius, strips }

pub type Survey {
  pub readonly layout: Layout,
  radius: Radius,
  shot_count: Size = 0,
  contests: List<Contest>,  // There's one for each strip.
}

pub fn Survey.new(layout: Layout, radius: Radius) -> Survey {
  contests = parallel.map(strips(layout.height), rows => Contest.new(layout.width, rows, radius))
  Survey { layout, radius, contests }
}

// Adds the next shot in focus order.
pub fn Survey.add(edit self, picture: Picture) {
  require picture.layout == @layout

  (shot, radius) = (Shot(@shot_count), @radius)
  @contests.parallel_each((_, edit contest) => {
    brightness = Brightness.of(picture, contest.rows.widened(radius, picture.layout.height))
    contest.enter(shot, brightness.detail())
  })

  @shot_count += 1
}

// Returns the shot that each pixel is to come from.
pub fn Survey.into_map(take self) -> List<Shot> {
  leaders = @contests.flat_map(contest => copy contest.leaders)
  is_confident = parallel.map(@contests, contest => contest.confidence(@layout.height)).flatten()
  vote.settle(@layout.width, leaders, is_confident)
}
