// Runs both passes on pictures that are in memory.
import ./lineup { Lineup }
import ./moved
import ./moves { Move }
import ./picture { Picture }
import ./png
import ./pnm_rows
import ./render
import ./schedule { Schedule }
import ./shot { Shot }
import ./source { Source }
import ./stack { Job, Survey }
import ./window { Radius }

type Few = Int where 1 <= it <= 4

// How to divide the work, so that a small stack can have several strips, bands and batches.
pub data Cuts {
  blocks_per_strip: Few = 4,
  strips_per_band: Few = 1,
  batch_size: Few? = none,
  is_png: Bool = false,
}

pub fn job_of(shots: [Picture], radius: Radius, soften: Radius, cuts: Cuts = Cuts {}) -> Job {
  layout = shots[0].layout
  sources = shots.map(shot => if cuts.is_png {
    Source.of(:held(png.encode(shot, [])))
  } else {
    Source {
      origin: :held(shot.bytes),
      layout,
      start: :in_pnm(pnm_rows.Reader { layout, header_size: 0 }),
    }
  })

  batch_size = if cuts.batch_size is some(size) { Int(size) } else { shots.size }
  schedule = Schedule.new(
    layout.height,
    radius,
    soften,
    8 * cuts.blocks_per_strip,
    8 * cuts.blocks_per_strip * cuts.strips_per_band,
    batch_size,
  )
  Job { sources, layout, radius, soften, schedule }
}

// The same job, with a move for each shot.
pub fn with_moves(job: Job, moves: [Move]) -> Job {
  lineup = Lineup { ..Lineup.unmoved(job.sources, job.keeps_dark), moves }
  Job { ..job, layout: moved.layout_of(job.layout), lineup }
}

pub data Merged { good_shots: List<Shot>, map: List<Shot>, picture: Picture }

pub fn merged(job: Job) -> Merged {
  survey = Survey.of(job)
  winners = survey.winners(job)
  var map = List<Shot>(), bytes = List<u8>()
  for rows in job.schedule.bands() {
    band = render.band(job, survey, winners, rows)
    bytes.extend(band.pixels)
    for y in rows.top..rows.bottom { map.extend(band.chart.from(0, y)[..job.layout.width]) }
  }

  Merged {
    good_shots: survey.good_shots,
    map,
    picture: Picture { layout: job.picture_layout(), bytes },
  }
}
