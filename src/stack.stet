// The first pass over a stack. It reads the shots side by side, a strip of rows at a time, so that
// each strip's contest is over while its pixels are still at hand.

import cores
import parallel
import ./block { Block, block_height }
import ./choices { Choices }
import ./contest { Contest, Entrant, Shot }
import ./exposure
import ./gauge { Gauge }
import ./keep { Kept }
import ./picture { Layout }
import ./png { Chunk }
import ./schedule { Schedule }
import ./source { Position, Source, Unusable }
import ./tiles { TileSums }
import ./window { Radius, Rows }

const columns_per_job = 8
const shots_at_once = 4

pub data Job {
  sources: List<Source>,
  layout: Layout,
  radius: Radius,
  soften: Radius,
  schedule: Schedule,
}

// What's learned from reading a shot through. It has the position at the top of each band and then
// at the end, and the checksum of each strip.
pub data Trail { bookmarks: List<Position> = [], checksums: List<u32> = [] }

// `choices` and `kept` have each row of blocks. `tiles` and `lights` have each shot's.
pub data Survey {
  good_shots: List<Shot> = [],
  choices: List<List<Choices>> = [],
  kept: List<List<Kept>> = [],
  trails: List<Trail> = [],
  tiles: List<TileSums> = [],
  lights: List<exposure.Light> = [],
}

// A shot that's being read. `ring` has its latest rows.
data Track { shot: Shot, position: Position, ring: List<u8>, gauge: Gauge, trail: Trail = Trail {} }

// The shots of a batch that were in the contest, as far as the row `until`.
data Guess { first: Shot, last: Shot, shots: List<Shot>, until: Size }

fn Guess.is_right(self, good_shots: [Shot]) -> Bool {
  @shots == good_shots.filter(shot => @first <= shot <= @last)
}

// One reading of the shots. `waiting` has each strip's contests, between one batch and the next.
data Pass {
  survey: Survey = Survey {},
  guesses: List<Guess> = [],
  waiting: Deque<List<Contest?>> = Deque(),
}

pub fn Survey.of(job: Job) -> Survey {
  every_shot = List.filled_by(job.sources.size, shot => Shot(shot))
  Pass { survey: first, guesses, .. } =
    run_pass(job, every_shot, job.layout.height, is_guessing: true)
  var survey = first
  survey.good_shots = exposure.good_shots(survey.lights)

  // Which shots are dark isn't known until the last row, so the pass went by the light so far. It's
  // made again as far as that was wrong, and as far as the blocks that were blended from there.
  wrong = guesses.filter(guess => not guess.is_right(survey.good_shots))
  until = (wrong.map(guess => guess.until).max() else return survey) + job.soften
  again = run_pass(job, survey.good_shots, until, is_guessing: false)
  Survey { choices, kept, trails, .. } = take again.survey
  for k, trail in trails {
    shot = survey.good_shots[k]
    if not survey.trails[shot].checksums.starts_with(trail.checksums) { fail Unusable { shot } }
  }

  for row, blocks in take choices { survey.choices[row] = blocks }
  for row, blocks in take kept { survey.kept[row] = blocks }
  survey
}

// The first good shot's.
pub fn Survey.display(self, job: Job) -> List<Chunk> {
  shot = @good_shots[0]
  end = @trails[shot].bookmarks.last() else panic("a trail has an end")
  job.sources[shot].display(end) catch _ { fail Unusable { shot } }
}

// Reads on until it has dealt with the blocks above the row `until`.
fn run_pass(job: Job, shots: [Shot], until: Size, is_guessing: Bool) -> Pass {
  var pass = Pass {}
  for batch in shots.chunks(job.schedule.batch_size) {
    var tracks = parallel.map(batch, shot => Track.new(job, shot))
    for strip in 0..job.schedule.strip_count() {
      tracks = read_strip(job, strip, tracks)
      entrants = if is_guessing {
        exposure.good_shots(tracks.map(track => track.gauge.light))
      } else {
        List.filled_by(tracks.size, k => Shot(k))
      }

      pass.hold_contests(
        job,
        strip,
        tracks,
        entrants,
        batch[0] == shots[0],
        batch.last() == shots.last(),
      )
      rows = job.schedule.kept_rows(strip)
      if batch.last() == shots.last() { pass.keep_pixels(job, rows, tracks) }
      if rows.bottom >= until { break }
    }

    for track in take tracks { pass.survey.retire(track) }
  }

  pass
}

fn Track.new(job: Job, shot: Shot) -> Track {
  Track {
    shot,
    position: job.sources[shot].start,
    ring: List.filled(job.schedule.ring_rows() * job.layout.row_bytes(), 0),
    gauge: Gauge.new(job.layout, job.schedule.detail_rows()),
  }
}

fn read_strip(job: Job, strip: Size, take tracks: List<Track>) -> List<Track> {
  (done, _) = cores.fold_stream(
    tracks,
    (edit left) => left.pop(),
    :any_order,
    List<Track>(),
    (take track) => track.advanced(job, strip),
    (edit all, take track) => all.push(track),
  )

  var sorted = done
  sorted.sort_by(track => track.shot)
  sorted
}

fn Track.advanced(take self, job: Job, strip: Size) -> Track {
  var track = self
  rows = job.schedule.read_rows(strip)
  if rows.top % job.schedule.band_height == 0 { track.trail.bookmarks.push(track.position) }
  edit gauge = track.gauge
  checksum = job.sources[track.shot].read(edit track.position, rows, edit track.ring, group => {
    gauge.add_rows(group)
  }) catch _ {
    fail Unusable { shot: track.shot }
  }

  track.trail.checksums.push(checksum)
  track
}

// `entrants` are positions among the tracks.
fn Pass.hold_contests(
  edit self,
  job: Job,
  strip: Size,
  tracks: [Track],
  entrants: [Shot],
  is_first: Bool,
  is_last: Bool,
) {
  rows = job.schedule.contest_rows(strip)
  if rows.count() == 0 { return }

  shots = entrants.map(k => tracks[k].shot)
  if @guesses.last()?.shots == shots and rows.top > 0 { _ = @guesses.pop() }
  @guesses.push(Guess {
    first: tracks[0].shot,
    last: tracks[tracks.size - 1].shot,
    shots,
    until: rows.bottom,
  })

  columns = block.columns(job.layout)
  var contests: List<Contest?> = if is_first {
    List.filled(columns, none)
  } else {
    @waiting.pop_front() else panic("every batch has the same strips")
  }

  var results = List<List<Choices>>.filled(columns, [])
  starts = tracks[0].gauge.row_starts(rows, job.radius)
  field = entrants.map(k => Entrant { shot: tracks[k].shot, detail: tracks[k].gauge.detail })
  parallel.each_index(columns.ceil_div(columns_per_job), part => {
    (first, count) =
      (part * columns_per_job, min(columns_per_job, columns - part * columns_per_job))
    edit waiting = contests.chunk_up_to(part, columns_per_job)
    edit found = results.chunk_up_to(part, columns_per_job)
    var held = List<Contest>()
    for edit slot in waiting {
      held.push(slot.take() else Contest.new(field[0].shot, rows.count(), job.radius))
    }

    for few in field.chunks(shots_at_once) {
      for k in 0..count { held[k].enter(few, starts, job.layout, first + k) }
    }

    for k, contest in take held {
      if not is_last {
        waiting[k] = contest
        continue
      }

      for row in reverse rows.top / block_height..rows.bottom.ceil_div(block_height) {
        found[k].push(contest.result(job.layout, Block.at(job.layout, first + k, row), rows.top))
      }
    }
  })

  if not is_last { return @waiting.push_back(contests) }
  for _ in 0..rows.count().ceil_div(block_height) {
    var row = List<Choices>()
    for edit column in results {
      row.push(column.pop() else panic("columns are equally long"))
    }

    choices.drop_unneeded_leaders(edit row)
    @survey.choices.push(row)
  }
}

fn Pass.keep_pixels(edit self, job: Job, rows: Rows, tracks: [Track]) {
  var rings = List<[u8]>.filled(job.sources.size, [])
  for track in tracks { rings[track.shot] = track.ring }
  @survey.kept.append(keep.from_rows(job.layout, job.soften, rows, @survey.choices, rings))
}

fn Survey.retire(edit self, take track: Track) {
  Track { position, gauge, trail, .. } = take track
  var ended = trail
  ended.bookmarks.push(position)
  @trails.push(ended)
  @lights.push(gauge.light)
  @tiles.push(gauge.into_tiles())
}
