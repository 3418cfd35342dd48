// The second pass. It puts a band of the merged picture together from what the first pass kept, and
// reads again only the shots that the band still lacks.

import cpu/simd512
import ./blend { Blend }
import ./block { Block, Pixels, block_height }
import ./chart { Chart, no_shot }
import ./choices { ChoiceLine, confident_choice, is_open_to }
import ./inflate { Scratch }
import ./keep
import ./mixing { Layer, Site }
import ./moved
import ./picture { Layout, Rows }
import ./shot { Shot, is_in_order }
import ./source { Unusable }
import ./stack { Job, Survey }
import ./vote { Winners }

pub data Rendered { chart: Chart, pixels: List<u8> }

// A block that's waiting for `missing` more shots. It has no blend if it's a copy of one.
data Unfinished { block: Block, blend: Blend?, missing: Size }

// `wants` has each shot that's missing, with the position of a block that wants it.
data Canvas {
  chart: Chart,
  pixels: List<u8>,
  unfinished: List<Unfinished> = [],
  wants: List<(Shot, Size)> = [],
}

// Every confident pixel in these rows has its leader.
pub spec fn upholds(chart: Chart, lines: [ChoiceLine], layout: Layout, rows: Rows) -> Bool {
  every y in rows.top..min(rows.bottom, layout.height) {
    every x in 0..layout.width {
      if confident_choice(lines, x, y) is some(leader) { chart.at(x, y) == leader }
    }
  }
}

// Every other pixel has this shot, except at its holes.
pub spec fn is_backed_by(
  shot: Shot,
  chart: Chart,
  lines: [ChoiceLine],
  layout: Layout,
  rows: Rows,
) -> Bool {
  every y in rows.top..min(rows.bottom, layout.height) {
    every x in 0..layout.width {
      if is_open_to(lines, shot, x, y) { chart.at(x, y) == shot }
    }
  }
}

// `rows` has to be one of the schedule's bands.
pub fn band(job: Job, survey: Survey, winners: Winners, rows: Rows) -> Rendered {
  claim if succeeds { upholds(result.chart, survey.choices, job.layout, rows) }
  claim if succeeds and winners.backdrop is some(shot) {
    is_backed_by(shot, result.chart, survey.choices, job.layout, rows)
  }

  layout = job.layout
  var canvas = Canvas {
    chart: final_chart(job, survey, winners, rows),
    pixels: List.filled(job.schedule.band_height * layout.row_bytes(), 0),
  }

  for row in rows.top / block_height..rows.bottom.ceil_div(block_height) {
    for column, kept in survey.kept[row] {
      block = Block.at(layout, column, row)
      match kept {
        :blended(pixels) =>
          block.paste(layout, pixels, pixels.size / block.height, edit canvas.pixels)
        :cutoutes(cutoutes) => canvas.start(job, block, cutoutes)
      }
    }
  }

  var wants = replace(edit canvas.wants, []), strip = List<u8>(), scratch = Scratch.new()
  wants.sort_by_int(want => want.0)
  for group in wants.chunks_by(want => want.0) {
    strip.grow_to(job.schedule.strip_height * layout.row_bytes(), 0)
    canvas.read_again(job, survey, rows, group, edit strip, edit scratch)
  }

  canvas.pixels.truncate(rows.count() * layout.row_bytes())
  Canvas { chart, pixels, .. } = take canvas
  if job.lineup is none { return Rendered { chart, pixels } }
  Rendered { chart, pixels: moved.restore(job.picture_layout(), pixels) }
}

simd fn final_chart(job: Job, survey: Survey, winners: Winners, rows: Rows) -> Chart {
  claim upholds(result, survey.choices, job.layout, rows)
  claim if winners.backdrop is some(shot) {
    is_backed_by(shot, result, survey.choices, job.layout, rows)
  }

  simd512.enable()
  Chart.filled_by(job.layout, 0, block.columns(job.layout), rows, job.soften, (column, y) => {
    winners.shots_at(survey.choices, column, y)
  })
}

fn shots_needed(chart: Chart, block: Block) -> List<Shot> {
  claim is_in_order(result) and not result.has(no_shot)
  claim every y in block.top - chart.radius..block.top + block.height + chart.radius {
    every x in block.left - chart.radius..block.left + block.width + chart.radius {
      chart.at(x, y) == no_shot or result.has(chart.at(x, y))
    }
  }

  var shots = chart.shots_near(block)
  if shots.last() == no_shot { _ = shots.pop() }
  shots
}

fn Canvas.start(edit self, job: Job, block: Block, cutoutes: [keep.Cutout]) {
  shots = shots_needed(@chart, block)
  blend: Blend? = if shots.size > 1 { Blend.new(job.layout, block) } else { none }
  at = @unfinished.size
  @unfinished.push(Unfinished { block, blend, missing: shots.size })
  for shot in shots {
    if cutoutes.first_where(cutout => cutout.shot == shot) is some(cutout) {
      @supply(job, at, shot, cutout.pixels, cutout.pixels.size / block.height)
    } else {
      @wants.push((shot, at))
    }
  }
}

fn Canvas.supply(edit self, job: Job, at: Size, shot: Shot, pixels: [u8], stride: Size) {
  require at < @unfinished.size
  spec was = (old @unfinished)[at]
  spec site = Site { layout: job.layout, block: was.block, chart: old @chart }
  spec layer = Layer { site, shot, pixels: Pixels { bytes: pixels, start: 0, stride } }

  // The band gets an exact copy of a block's only shot, or else a mix once it has had them all.
  claim if was.blend is none {
    was.block.is_copied(
      job.layout,
      was.block.height,
      layer.pixels,
      was.block.in_strip(job.layout, @pixels),
    )
  }

  claim if was.blend is some(begun)
      and was.missing == 1
      and identical(begun.site(site.chart), site)
      and site.has_all(begun.layers + [layer]) {
    site.is_mix_of(begun.layers + [layer], was.block.in_strip(job.layout, @pixels))
  }

  edit waiting = @unfinished[at]
  block = waiting.block
  edit blend = waiting.blend else return block.paste(job.layout, pixels, stride, edit @pixels)
  blend.add(@chart, shot, pixels, 0, stride)
  if waiting.missing == 1 and waiting.blend.take() is some(whole) {
    blended = whole.finish(@chart)
    block.paste(job.layout, blended, block.width * job.layout.pixel_bytes(), edit @pixels)
    proof mixing.a_copy_has_the_same_samples(
      site,
      block.packed(job.layout, blended),
      block.in_strip(job.layout, @pixels),
    )
  }

  waiting.missing -= 1
}

// Reads the strips of one shot that blocks want. A PNG has to be read from the top of the band.
fn Canvas.read_again(
  edit self,
  job: Job,
  survey: Survey,
  rows: Rows,
  wants: [(Shot, Size)],
  edit pixels: [u8],
  edit scratch: Scratch,
) {
  (shot, schedule) = (wants[0].0, job.schedule)
  trail = survey.trail_of(shot)
  var position = copy trail.bookmarks[rows.top / schedule.band_height]
  var strip = rows.top / schedule.strip_height
  for (_, at) in wants {
    block = @unfinished[at].block
    if position is :in_pnm(_) { strip = max(strip, block.top / schedule.strip_height) }
    while strip * schedule.strip_height <= block.top {
      checksum = job.read(
        shot,
        edit position,
        schedule.read_rows(strip),
        edit pixels,
        edit scratch,
        _ => {},
      ) catch _ {
        fail Unusable { shot }
      }

      if checksum != trail.checksums[strip] { fail Unusable { shot } }
      strip += 1
    }

    @supply(
      job,
      at,
      shot,
      pixels[block.start_in(job.layout, pixels.size)..],
      job.layout.row_bytes(),
    )
  }
}
