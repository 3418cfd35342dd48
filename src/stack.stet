// The first pass over a stack. It reads the shots side by side, a strip of rows at a time, so that
// each strip's contest is over while its pixels are still at hand.

import cores
import parallel
import tasks
import ./agenda { Agenda, Guess, Progress }
import ./choices { ChoiceLine }
import ./exposure
import ./inflate { Scratch }
import ./keep { Kept }
import ./lineup { Lineup }
import ./moved
import ./picture { Layout, Rows }
import ./png { Chunk }
import ./schedule { Schedule }
import ./screening { Metering, Screening }
import ./shot { Shot, every_shot }
import ./source { Position, Source, Unusable }
import ./steps { Done, FoundEmpty, Track, Trail }
import ./tiles { TileSums }
import ./twelve_bit { Boost }
import ./vote { Winners }
import ./window { Radius }

// With a lineup, `layout` is that of the moved shots. `Survey.of` finds the last two out for
// itself.
pub data Job {
  sources: List<Source>,
  layout: Layout,
  radius: Radius,
  soften: Radius,
  schedule: Schedule,
  keeps_dark: Bool = false,
  backdrop: Shot? = none,
  lineup: Lineup? = none,
  boost: Boost = 0,
  has_empty: Bool = false,
}

// The layout of the shots as they're given, and so of the merged picture.
pub fn Job.picture_layout(self) -> Layout { @sources[0].layout }

// Reads a shot as `Source.read` does, but with any move that it has.
pub fn Job.read(
  self,
  shot: Shot,
  edit position: Position,
  rows: Rows,
  edit into: [u8],
  edit scratch: Scratch,
  visit: fn([u8]),
) -> u32 {
  source = @sources[shot]
  lineup = @lineup else return source.read(edit position, rows, edit into, edit scratch, visit)
  (inspection, move) = (lineup.inspections[shot], lineup.moves[shot])
  moved.read(source, inspection, move, edit position, rows, edit into, edit scratch)
  visit(into[..rows.count() * @layout.row_bytes()])
  0  // Each row has been checked against its own checksum already.
}

// `choices` and `kept` have each row of blocks. The last three have an item for each shot, but the
// last is empty if the job has a lineup.
pub data Survey {
  good_shots: List<Shot> = [],
  choices: List<ChoiceLine> = [],
  kept: List<List<Kept>> = [],
  trails: List<Trail> = [],
  tiles: List<TileSums> = [],
  meterings: List<Metering> = [],
}

// With empty pixels, more has to be kept of every shot for the advice. So the pass starts again
// when it meets one, which for a border is in the first row.
pub fn Survey.of(job: Job) -> Survey {
  first_pass(job) catch FoundEmpty(_) {
    first_pass(Job { ..job, has_empty: true }) catch FoundEmpty(_) { panic("they were expected") }
  }
}

// The dark shots are known already, so they aren't read again.
fn moved_pass(job: Job, good_shots: [Shot]) -> Survey {
  var found = Survey {}
  _ = found.run(job, good_shots, job.layout.height, is_guessing: false)
  Survey { choices, kept, trails, tiles, .. } = take found
  var survey = Survey { good_shots, choices, kept }
  survey.trails.grow_to(job.sources.size, Trail {})
  survey.tiles.grow_to(job.sources.size, TileSums.new(0, 0, false))
  for k, trail in take trails { survey.trails[good_shots[k]] = trail }
  for k, sums in take tiles { survey.tiles[good_shots[k]] = sums }
  survey
}

fn first_pass(job: Job) -> Survey {
  if job.lineup is some(lineup) {
    return moved_pass(
      Job { ..job, boost: lineup.screening.boost, has_empty: true },
      lineup.screening.good_shots,
    )
  }

  var survey = Survey {}
  guesses = survey.run(
    job,
    every_shot(job.sources.size),
    job.layout.height,
    is_guessing: not job.keeps_dark,
  )
  Screening { good_shots, boost } = Screening.of(survey.meterings, job.keeps_dark)
  survey.good_shots = good_shots
  if boost > 0 {
    survey.redo(Job { ..job, boost }, job.layout.height)
    return survey
  }

  // Which shots are dark isn't known until the last row, so the pass went by the light so far. It's
  // made again as far as that was wrong, and as far as the blocks that were blended from there.
  wrong = guesses.filter(guess => not guess.is_right(survey.good_shots))
  if wrong.map(guess => guess.until).max() is some(until) { survey.redo(job, until + job.soften) }
  survey
}

// Makes the pass again with just the good shots, as far as the row `until`.
fn Survey.redo(edit self, job: Job, until: Size) {
  is_whole = until >= job.layout.height
  if is_whole { (@choices, @kept) = ([], []) }  // This frees their memory first.

  var again = Survey {}
  _ = again.run(job, @good_shots, until, is_guessing: false)
  Survey { choices, kept, trails, tiles, .. } = take again
  for k, trail in trails {
    shot = @good_shots[k]
    if not @trails[shot].checksums.starts_with(trail.checksums) { fail Unusable { shot } }
  }

  if is_whole {
    (@choices, @kept) = (choices, kept)
    for k, sums in take tiles { @tiles[@good_shots[k]] = sums }
  } else {
    for row, blocks in take choices { @choices[row] = blocks }
    for row, blocks in take kept { @kept[row] = blocks }
  }
}

// The good shots that gaps are looked for among. One that's empty throughout says nothing of them.
pub fn Survey.shown_shots(self) -> List<Shot> {
  @good_shots.filter(shot => not @tiles[shot].is_all_empty)
}

// What was recorded of each of those, for the gap advice.
pub fn Survey.shown_tiles(self) -> List<read TileSums> {
  var shown = List<read TileSums>()
  for shot in @shown_shots() { shown.push(@tiles[shot]) }
  shown
}

// A dark shot mustn't change the picture, so it can't be the backdrop.
pub fn Survey.winners(self, job: Job) -> Winners {
  claim if job.backdrop is some(shot) and @good_shots.has(shot) {
    result.backdrop == shot
  } else {
    result.backdrop is none
  }

  backdrop = @good_shots.first_where(shot => shot == job.backdrop)
  Winners.of(job.layout.width, @choices, backdrop)
}

// The first good shot's.
pub fn Survey.display(self, job: Job) -> List<Chunk> {
  shot = @good_shots[0]
  end = @trails[shot].bookmarks.last() else panic("a trail has an end")
  job.sources[shot].display(end) catch _ { fail Unusable { shot } }
}

locked port Board = Agenda { next, changes, abandon, take_results }

// Reads on until it has dealt with the blocks above the row `until`.
fn Survey.run(edit self, job: Job, shots: [Shot], until: Size, is_guessing: Bool) -> List<Guess> {
  var progress = Progress {}
  workers = if job.schedule.is_small { 1 } else { cores.count() }
  for batch in shots.chunks(job.schedule.batch_size) {
    orders = agenda.Orders {
      schedule: job.schedule,
      parts: steps.part_count(job.layout),
      until: min(until, job.layout.height),
      is_guessing,
      is_last_batch: batch.last() == shots.last(),
      workers,
    }

    with Board = Agenda.new(orders, parallel.map(batch, shot => Track.new(job, shot)), progress) {
      cores.each(workers, _ => work(job))
      (ended, tracks) = Board.take_results()
      progress = ended
      for track in take tracks { @retire(track) }
    }
  }

  Progress { choices, kept, guesses, .. } = take progress
  (@choices, @kept) = (choices, kept)
  guesses
}

fn work(job: Job) {
  var done: Done? = none, scratch = Scratch.new()
  loop {
    match take Board.next(done.take()) {
      :step(step) => done = step.run(job, edit scratch) catch fault {
        Board.abandon()
        fail fault
      }
      :wait(changes) => await_change(changes)
      :over => return
    }
  }
}

// On a busy machine, waking a core takes longer than most waits last. So a core looks for a step
// this many times before it sleeps.
const eager_looks = 100_000

fn await_change(seen: Size) {
  for _ in 0..eager_looks {
    if Board.changes() != seen { return }
  }

  while Board.changes() == seen and tasks.sleep(200us) is :woke {}
}

fn Survey.retire(edit self, take track: Track) {
  Track { position, gauge, trail, .. } = take track
  var ended = trail
  ended.bookmarks.push(position)
  @trails.push(ended)
  @meterings.push(gauge.metering())
  @tiles.push(gauge.into_tiles())
}
