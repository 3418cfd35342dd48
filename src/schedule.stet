// How the work is divided up. None of this changes the results.

import ./block { block_height, block_width }
import ./picture { Layout, Rows }
import ./sharpness
import ./window { Radius }

// The first pass reads `batch_size` shots side by side, a strip at a time. The second works on
// bands, each of which is a whole number of strips.
pub type Schedule {
  height: Size,
  radius: Radius,
  soften: Radius,
  pub readonly strip_height: Size,
  pub readonly band_height: Size,
  pub readonly batch_size: Size,
  pub readonly is_small: Bool = false,  // It isn't worth starting more cores.
}

// A strip of all the shots has at least this many pixels, so that it's worth sharing among cores.
const min_strip_pixels = 1 << 20
const min_strip_height = 16
const max_strip_height = 1024

// With less than this, the cores run out of bands to work on while a file is synced.
const min_band_height = 32

// Each band of a PNG costs a bookmark, which holds 32 KB and a row.
const min_png_band_bytes = 1 << 21
const min_png_band_height = 128

// Shots are read in several batches if their latest rows would take more memory than this.
const max_batch_bytes = 1 << 29

// Strips are made taller if that's too little, since only the latest two are at hand.
pub fn Schedule.new(
  height: Size,
  radius: Radius,
  soften: Radius,
  least_strip_height: Size,
  least_band_height: Size,
  batch_size: Size,
) -> Schedule {
  require least_strip_height % block_height == 0, least_band_height > 0, batch_size > 0

  var schedule = Schedule { height, radius, soften, strip_height: 0, band_height: 0, batch_size }
  needed = max(schedule.keep_lag(), (schedule.contest_lag() + radius).round_up(block_height))
  schedule.strip_height = max(least_strip_height, needed)
  schedule.band_height = least_band_height.round_up(schedule.strip_height)
  schedule
}

pub fn Schedule.best(
  layout: Layout,
  radius: Radius,
  soften: Radius,
  shot_count: Size,
  has_png: Bool,
) -> Schedule {
  Layout { width, height, .. } = layout
  worth_sharing = min_strip_pixels.ceil_div(shot_count * width.round_up(block_width))
  strip_height = min(worth_sharing, min(height, max_strip_height)).round_up(min_strip_height)
  band_height = if has_png {
    max(min_png_band_bytes / layout.row_bytes(), min_png_band_height)
  } else {
    min_band_height
  }

  var schedule = Schedule.new(height, radius, soften, strip_height, min(band_height, height), 1)

  // Between batches, the whole picture's contest has to be kept, which is cheap if it's small.
  budget = min(i128(width) * height * 32 + (1 << 24), max_batch_bytes)
  rows_held = min(2 * schedule.strip_height, height + 2 * block_height)
  schedule.batch_size =
    Size(budget).ceil_div(rows_held * (layout.row_bytes() + 2 * (width + 2 * block_width)))
  schedule.is_small = height < worth_sharing
  schedule
}

// Once a strip has been read, the contest can be held for rows a little above it, and pixels can be
// kept for rows a little above those.
pub fn Schedule.read_rows(self, strip: Size) -> Rows { @rows(strip, 0) }
pub fn Schedule.contest_rows(self, strip: Size) -> Rows { @rows(strip, @contest_lag()) }
pub fn Schedule.kept_rows(self, strip: Size) -> Rows { @rows(strip, @keep_lag()) }

fn Schedule.contest_lag(self) -> Size { (@radius + sharpness.reach).round_up(block_height) }
fn Schedule.keep_lag(self) -> Size { @contest_lag() + @soften.round_up(block_height) }

fn Schedule.rows(self, strip: Size, lag: Size) -> Rows {
  end = (strip + 1) * @strip_height
  Rows {
    top: max(end - @strip_height - lag, 0),
    bottom: if end < @height { max(end - lag, 0) } else { @height },
  }
}

pub fn Schedule.bands(self) -> List<Rows> {
  List.filled_by(@height.ceil_div(@band_height), band => {
    Rows { top: band * @band_height, bottom: min((band + 1) * @band_height, @height) }
  })
}
