// Keeps what the merged picture will need from a strip of the shots, to save reading it again.
//
// A block is blended at once if every pixel near it is confident. Any other has to wait for the
// vote, so its likely shots are put by. If the vote names another, the second pass reads that.

import parallel
import cpu/simd512
import ./blend { Blend }
import ./block { Block, block_height, block_width }
import ./chart { Chart, no_shot }
import ./choices { Choices }
import ./contest { Shot }
import ./picture { Layout }
import ./window { Radius, Rows }
import ./vote

// A block's pixels in one shot.
pub data Patch { shot: Shot, pixels: List<u8> }

pub type Kept = blended(List<u8>) | patches(List<Patch>)

// This keeps a noisy stack from filling the memory.
const max_patches = 12

// A shot with this many votes in a block may well win in the blocks around it.
const likely_votes = 16

const columns_per_job = 6

// Returns each row of blocks. `rings` has the latest rows of each shot that's at hand.
pub fn from_rows(
  layout: Layout,
  soften: Radius,
  rows: Rows,
  choices: [List<Choices>],
  rings: [[u8]],
) -> List<List<Kept>> {
  if rows.count() == 0 { return [] }

  (columns, count) = (block.columns(layout), rows.count().ceil_div(block_height))
  parts = parallel.filled_by(columns.ceil_div(columns_per_job), job => {
    first = job * columns_per_job
    width = min(columns_per_job, columns - first)
    chart = confident_chart(layout, first, first + width, rows, soften, choices)
    List.filled_by(width * count, k => {
      (column, row) = (first + k / count, rows.top / block_height + k % count)
      from_block(layout, Block.at(layout, column, row), chart, choices, rings)
    })
  })

  var kept = List<List<Kept>>.filled(count, [])
  for part in take parts {
    for k, pixels in take part { kept[k % count].push(pixels) }
  }

  kept
}

simd fn confident_chart(
  layout: Layout,
  first: Size,
  end: Size,
  rows: Rows,
  soften: Radius,
  choices: [List<Choices>],
) -> Chart {
  simd512.enable()
  Chart.filled_by(layout, first, end, rows, soften, (column, y) => {
    found = choices[y / block_height][column]
    vote.settle(found.row(y % block_height), found.confident[y % block_height], [no_shot; 8])
  })
}

fn from_block(
  layout: Layout,
  block: Block,
  chart: Chart,
  choices: [List<Choices>],
  rings: [[u8]],
) -> Kept {
  var shots = chart.shots_near(block)
  if shots.all(shot => is_at_hand(shot, rings)) {
    if shots is [only] { return :blended(block.cut_from(layout, rings[only])) }
    var blend = Blend.new(layout, block)
    for shot in shots {
      blend.add(
        chart,
        shot,
        rings[shot][block.start_in(layout, rings[shot].size)..],
        layout.row_bytes(),
      )
    }

    return :blended(blend.finish(chart.radius))
  }

  (column, row) = (block.left / block_width, block.top / block_height)
  for line in choices[max(row - 1, 0)..min(row + 2, choices.size)] {
    for neighbor in line[max(column - 1, 0)..min(column + 2, line.size)] {
      for ballots in neighbor.ballots {
        if ballots.votes.sum(votes => Int(votes)) >= likely_votes {
          _ = shots.push_unique(ballots.shot)
        }
      }
    }
  }

  shots.retain(shot => is_at_hand(shot, rings))
  :patches(shots.first_items(max_patches)
    .map(shot => Patch { shot, pixels: block.cut_from(layout, rings[shot]) }))
}

fn is_at_hand(shot: Shot, rings: [[u8]]) -> Bool { shot != no_shot and not rings[shot].is_empty() }
