// Keeps what the merged picture will need from a strip of the shots, to save reading it again.
//
// A block is blended at once if every pixel near it is confident. Any other has to wait for the
// vote, so its likely shots are put by. If the vote names another, the second pass reads that.

import cpu/simd512
import ./blend { Blend }
import ./block { Block, block_height, block_width }
import ./chart { Chart, no_shot }
import ./choices { ChoiceLine, confident_choice }
import ./mixing { Layer, Site }
import ./picture { Layout, Rows }
import ./shot { Shot }
import ./stack { Job }
import ./steps { Slab, Strip }
import ./vote

// A block's pixels in one shot.
pub data Cutout { shot: Shot, pixels: List<u8> }

pub type Kept = blended(List<u8>) | cutoutes(List<Cutout>)

// This keeps a noisy stack from filling the memory.
const max_cutoutes = 12

// Aligning has a limit on memory, so all the cutoutes of moved shots have to fit in this too.
const max_moved_cutout_bytes = 400_000_000

fn cutoutes_per_block(job: Job) -> Size {
  if job.lineup is none { return max_cutoutes }
  min(max_moved_cutout_bytes / job.layout.row_bytes() / job.layout.height, max_cutoutes)
}

// A shot with this many votes in a block may well win in the blocks around it.
const likely_votes = 16

// The latest rows of blocks, of which the first is number `top`.
pub data RecentChoices { top: Size, lines: List<ChoiceLine> }

// Returns the blocks of these columns, a column at a time.
pub fn from_columns(
  job: Job,
  strip: Strip,
  recent: RecentChoices,
  first: Size,
  end: Size,
) -> List<Kept> {
  rows = job.schedule.kept_rows(strip.number)
  var kept = List<Kept>()
  if rows.count() == 0 { return kept }
  is_whole = rows.bottom % block_height == 0 or rows.bottom == job.layout.height
  if rows.top % block_height != 0 or not is_whole { panic("a strip has whole blocks") }

  strip_top = job.schedule.read_rows(strip.number).top
  chart = confident_chart(job, recent, first, end, rows)
  for column in first..end {
    for row in rows.top / block_height..rows.bottom.ceil_div(block_height) {
      slabs = if row * block_height < strip_top { strip.earlier[..] } else { strip.slabs[..] }
      kept.push(from_block(job, slabs, recent, chart, Block.at(job.layout, column, row)))
    }
  }

  kept
}

simd fn confident_chart(
  job: Job,
  recent: RecentChoices,
  first: Size,
  end: Size,
  rows: Rows,
) -> Chart {
  claim result.radius == job.soften

  // It only names confident choices, so the final map will agree with it.
  claim every y in rows.top - job.soften..rows.bottom + job.soften {
    every x in (first - 1) * block_width..(end + 1) * block_width {
      result.at(x, y) == no_shot
        or (job.layout.has(x, y)
          and confident_choice(recent.lines, x, y - recent.top * block_height)
            == Int(result.at(x, y)))
    }
  }

  simd512.enable()
  Chart.filled_by(
    job.layout,
    first,
    end,
    rows,
    job.soften,
    (column, y) => recent.confident_at(column, y),
  )
}

inline fn RecentChoices.confident_at(self, column: Size, y: Size) -> [Shot; block_width] {
  claim every x in 0..block_width {
    result[x] == no_shot
      or confident_choice(@lines, column * block_width + x, y - @top * block_height)
        == Int(result[x])
  }

  found = @lines[y / block_height - @top][column]
  vote.settle(found.row(y % block_height), found.confident[y % block_height], [no_shot; 8])
}

fn from_block(job: Job, slabs: [Slab], recent: RecentChoices, chart: Chart, block: Block) -> Kept {
  spec site = Site { layout: job.layout, block, chart }
  proved require every y in block.top - chart.radius..block.top + block.height + chart.radius {
    every x in block.left - chart.radius..block.left + block.width + chart.radius {
      job.layout.has(x, y) or chart.at(x, y) == no_shot
    }
  }

  // A block that's finished here only mixes the shots that are named near each of its pixels.
  claim if result is :blended(bytes) and (every slab in slabs { slab.shot != no_shot }) {
    site.is_mix_of(slabs.map(slab => layer_of(site, slab)), block.packed(job.layout, bytes))
  }

  layout = job.layout
  shots = chart.shots_near(block)
  var at_hand = find_all(slabs, shots)
  if at_hand.size == shots.size {
    spec layers = layers_of(site, slabs, at_hand)
    prove mixing.shots_of(layers) == shots
    prove if (every slab in slabs { slab.shot != no_shot }) { site.has_all(layers) }
    prove every k, at in at_hand {
      identical(layers[k], slabs.map(slab => layer_of(site, slab))[at])
    }

    return :blended(merge_block(layout, chart, block, slabs, at_hand))
  }

  for k in find_all(slabs, recent.likely_winners(block)) { _ = at_hand.push_unique(k) }

  :cutoutes(at_hand.first_items(cutoutes_per_block(job)).map(k => {
    Cutout { shot: slabs[k].shot, pixels: block.cut_from(layout, slabs[k].pixels) }
  }))
}

spec fn layer_of(site: Site, slab: Slab) -> Layer {
  Layer { site, shot: slab.shot, pixels: site.block.in_strip(site.layout, slab.pixels) }
}

spec fn layers_of(site: Site, slabs: [Slab], positions: [Size]) -> [Layer] {
  positions.map(at => layer_of(site, slabs.get(at) else Slab {}))
}

// `named` has the positions of the slabs that are named near the block.
fn merge_block(
  layout: Layout,
  chart: Chart,
  block: Block,
  slabs: [Slab],
  named: [Size],
) -> List<u8> {
  require block.left + block.width <= layout.width, block.top + block.height <= layout.height
  spec site = Site { layout, block, chart }
  spec layers = layers_of(site, slabs, named)
  claim if site.has_all(layers) { site.is_mix_of(layers, block.packed(layout, result)) }

  if named is [only] {
    pixels = block.cut_from(layout, slabs[only].pixels)
    prove if site.has_all(layers) { site.is_mix_of(layers, block.packed(layout, pixels)) } by {
      mixing.a_copy_is_a_mix(layers[0], block.packed(layout, pixels))
    }

    return pixels
  }

  var blend = Blend.new(layout, block)
  for k, at in named {
    invariant identical(blend.layers[..], layers[..k])

    slab = slabs[at]
    blend.add(
      chart,
      slab.shot,
      slab.pixels,
      block.start_in(layout, slab.pixels.size),
      layout.row_bytes(),
    )
  }

  blend.finish(chart)
}

// Returns the position of each of these shots that has a slab.
fn find_all(slabs: [Slab], shots: [Shot]) -> List<Size> {
  claim if result.size == shots.size {
    every k, at in result { at < slabs.size and slabs[at].shot == shots[k] }
  }

  var found = List<Size>()
  for shot in shots {
    at = slabs.partition_point(slab => slab.shot < shot)
    if slabs.get(at)?.shot == shot { found.push(at) }
  }

  found
}

fn RecentChoices.likely_winners(self, block: Block) -> List<Shot> {
  (column, row) = (block.left / block_width, block.top / block_height - @top)
  var shots = List<Shot>()
  for line in @lines[max(row - 1, 0)..min(row + 2, @lines.size)] {
    for neighbor in line[max(column - 1, 0)..min(column + 2, line.size)] {
      for ballots in neighbor.ballots {
        if ballots.votes.sum(votes => Int(votes)) >= likely_votes {
          _ = shots.push_unique(ballots.shot)
        }
      }
    }
  }

  shots
}
