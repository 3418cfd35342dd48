// Keeps what the merged picture will need from a strip of the shots, to save reading it again.
//
// A block is blended at once if every pixel near it is confident. Any other has to wait for the
// vote, so its likely shots are put by. If the vote names another, the second pass reads that.

import cpu/simd512
import ./blend { Blend }
import ./block { Block, block_height, block_width }
import ./chart { Chart, no_shot }
import ./choices { Line }
import ./contest { Shot }
import ./stack { Job }
import ./steps { Strip }
import ./window { Rows }
import ./vote

// A block's pixels in one shot.
pub data Patch { shot: Shot, pixels: List<u8> }

pub type Kept = blended(List<u8>) | patches(List<Patch>)

// This keeps a noisy stack from filling the memory.
const max_patches = 12

// A shot with this many votes in a block may well win in the blocks around it.
const likely_votes = 16

// The latest rows of blocks, of which the first is number `top`.
pub data Nearby { top: Size, lines: List<Line> }

// Returns the blocks of these columns, a column at a time.
pub fn from_columns(job: Job, strip: Strip, nearby: Nearby, first: Size, end: Size) -> List<Kept> {
  rows = job.schedule.kept_rows(strip.number)
  var kept = List<Kept>()
  if rows.count() == 0 { return kept }

  chart = confident_chart(job, nearby, first, end, rows)
  for column in first..end {
    for row in rows.top / block_height..rows.bottom.ceil_div(block_height) {
      kept.push(from_block(job, strip, nearby, chart, Block.at(job.layout, column, row)))
    }
  }

  kept
}

simd fn confident_chart(job: Job, nearby: Nearby, first: Size, end: Size, rows: Rows) -> Chart {
  simd512.enable()
  Chart.filled_by(job.layout, first, end, rows, job.soften, (column, y) => {
    found = nearby.lines[y / block_height - nearby.top][column]
    vote.settle(found.row(y % block_height), found.confident[y % block_height], [no_shot; 8])
  })
}

fn from_block(job: Job, strip: Strip, nearby: Nearby, chart: Chart, block: Block) -> Kept {
  layout = job.layout
  slabs = if block.top < job.schedule.read_rows(strip.number).top {
    strip.earlier[..]
  } else {
    strip.slabs[..]
  }

  shots = chart.shots_near(block)
  var at_hand = shots.filter_map(shot => find(slabs, shot))
  if at_hand.size == shots.size {
    if at_hand is [only] { return :blended(block.cut_from(layout, slabs[only].pixels)) }
    var blend = Blend.new(layout, block)
    start = block.start_in(layout, slabs[0].pixels.size)
    for k in at_hand {
      blend.add(chart, slabs[k].shot, slabs[k].pixels[start..], layout.row_bytes())
    }

    return :blended(blend.finish(chart))
  }

  for k in nearby.likely_winners(block).filter_map(shot => find(slabs, shot)) {
    _ = at_hand.push_unique(k)
  }

  :patches(at_hand.first_items(max_patches).map(k => {
    Patch { shot: slabs[k].shot, pixels: block.cut_from(layout, slabs[k].pixels) }
  }))
}

fn find(slabs: [steps.Slab], shot: Shot) -> Size? {
  at = slabs.partition_point(slab => slab.shot < shot)
  if slabs.get(at)?.shot == shot { at } else { none }
}

fn Nearby.likely_winners(self, block: Block) -> List<Shot> {
  (column, row) = (block.left / block_width, block.top / block_height - @top)
  var shots = List<Shot>()
  for line in @lines[max(row - 1, 0)..min(row + 2, @lines.size)] {
    for neighbor in line[max(column - 1, 0)..min(column + 2, line.size)] {
      for ballots in neighbor.ballots {
        if ballots.votes.sum(votes => Int(votes)) >= likely_votes {
          _ = shots.push_unique(ballots.shot)
        }
      }
    }
  }

  shots
}
