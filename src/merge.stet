// Merges a stack's files in two passes. The first chooses the shots, and the second writes the
// picture and the map.

import cli
import cores
import file_changes { Writer }
import io
import ./align
import ./choices { confident_choice, is_open_to }
import ./frame_map
import ./gaps { Check }
import ./lineup { Lineup }
import ./moved
import ./picture { Rows }
import ./png { Chunk, Joiner }
import ./render
import ./schedule { Schedule }
import ./shot { Shot }
import ./shot_files { BadShot }
import ./source { Unusable }
import ./stack { Job, Survey }
import ./vote { Winners }
import ./window { Radius }

// The map numbers the shots among all the files, but a gap's slot counts only the `shown_shots`.
pub data Plan { job: Job, survey: Survey, winners: Winners, display: List<Chunk>, gaps: Check? }

// Reads and checks every shot. `results` has the files that saving would replace.
pub fn make_plan(
  files: [cli.File],
  results: [io.Stat],
  radius: Radius,
  soften: Radius,
  keeps_dark: Bool,
  aligns: Bool,
  backdrop: Shot?,
) -> Plan {
  require files.size > 0
  claim if succeeds { shot_files.are_safe(result.job.sources, results) }

  sources = shot_files.open(files, results)
  lineup: Lineup? = if aligns {
    align.line_up(sources, keeps_dark) catch Unusable(fault) { fail refusal(files, fault) }
  } else {
    none
  }

  layout = if aligns { moved.layout_of(sources[0].layout) } else { sources[0].layout }
  has_png = sources.any(source => source.start is :in_png(_))
  schedule = Schedule.best(layout, radius, soften, files.size, has_png)
  job = Job { sources, layout, radius, soften, schedule, keeps_dark, backdrop, lineup }
  survey = Survey.of(job) catch Unusable(fault) { fail refusal(files, fault) }
  display = survey.display(job) catch Unusable(fault) { fail refusal(files, fault) }

  // Dark shots are checked too, since one may only have looked dark because it was changing.
  for shot, source in job.sources { shot_files.refuse_if_changed(files[shot], source.origin) }

  (winners, found) = (survey.winners(job), gaps.find(survey.shown_tiles()))
  Plan { job, survey, winners, display, gaps: found }
}

// If no file is at fault now, the shot must have changed while it was read.
fn refusal(files: [cli.File], fault: Unusable) -> BadShot {
  shot_files.refuse_first_bad(files[..=fault.shot])
  shot_files.changed(files[fault.shot])
}

// The first pass read the shot, so if that can't be done now, it has changed.
fn late_refusal(files: [cli.File], fault: Unusable) -> BadShot {
  refusal(files, fault) catch io.Error(_) { shot_files.changed(files[fault.shot]) }
}

// A band of each file.
pub type Part { picture: png.Band, map: List<u8> }
data Outputs { picture: Writer, map: Writer, joiner: Joiner }

// Makes the whole second pass in memory.
pub fn Plan.all_parts(self, files: [cli.File]) -> List<Part> {
  cores.map(@job.schedule.bands(), rows => @part(rows)) catch Unusable(fault) {
    fail late_refusal(files, fault)
  }
}

// `ready` has the first of the parts, if they've been made already.
pub fn Plan.write(self, files: [cli.File], ready: [Part], edit picture: Writer, edit map: Writer) {
  layout = @job.picture_layout()
  picture.add(png.head(layout, @display))
  map.add(frame_map.header(layout, files.size))
  var begun = Outputs { picture: picture.take(), map: map.take(), joiner: Joiner.new(layout) }
  for part in ready { begun.add(part) }
  outputs = cores.fold(
    @job.schedule.bands()[ready.size..],
    :in_order,
    begun,
    rows => @part(rows),
    (edit out, take part) => out.add(part),
  ) catch Unusable(fault) {
    fail late_refusal(files, fault)
  }

  Outputs { picture: picture_out, map: map_out, joiner } = take outputs
  (picture, map) = (picture_out, map_out)
  picture.add(joiner.tail())
}

fn Outputs.add(edit self, part: Part) {
  @picture.add(@joiner.lead_in(part.picture))
  add_and_sync(edit @picture, part.picture.chunks)
  add_and_sync(edit @map, part.map)
}

// Syncing this often lets the disk work while the other cores do, and not after them.
const sync_bytes = 1 << 22

fn add_and_sync(edit file: Writer, bytes: [u8]) {
  file.add(bytes)
  if file.position() % sync_bytes < bytes.size { file.sync() }
}

fn Plan.part(self, rows: Rows) -> Part {
  // In the bytes of the map, every confident pixel has its leader's number, whoever won the vote.
  claim if succeeds {
    every y in rows.top..min(rows.bottom, @job.layout.height) {
      every x in 0..@job.layout.width {
        if confident_choice(@survey.choices, x, y) is some(leader) {
          frame_map.number_at(result.map, @job.sources.size, (y - rows.top) * @job.layout.width + x)
            == leader + 1
        }
      }
    }
  }

  // With a backdrop, every other pixel has its number, except at its holes.
  claim if succeeds and @winners.backdrop is some(shot) {
    every y in rows.top..min(rows.bottom, @job.layout.height) {
      every x in 0..@job.layout.width {
        if is_open_to(@survey.choices, shot, x, y) {
          frame_map.number_at(result.map, @job.sources.size, (y - rows.top) * @job.layout.width + x)
            == shot + 1
        }
      }
    }
  }

  (rendered, layout) = (render.band(@job, @survey, @winners, rows), @job.layout)
  map = frame_map.samples_of(rendered.chart, layout.width, rows, @job.sources.size)
  Part { picture: png.Band.of(@job.picture_layout(), rendered.pixels), map }
}
