// The first pass over a stack. Unless the shots were screened to be aligned, it takes reading them
// to learn which are good and how to measure them. So it may go over some of the stack again.

import ./choices { ChoiceLine }
import ./inflate { Scratch }
import ./keep { Kept }
import ./lineup { Lineup }
import ./moved
import ./picture { Layout, Rows }
import ./png { Chunk }
import ./schedule { Schedule }
import ./screening { Screening }
import ./shot { Shot, every_shot }
import ./source { Position, Source, Unusable }
import ./steps { FoundEmpty, Gauging, Record, Trail }
import ./sweep { Sweep }
import ./tiles { TileSums }
import ./vote { Winners }
import ./window { Radius }

// With a lineup, `layout` is that of the moved shots.
pub data Job {
  sources: List<Source>,
  layout: Layout,
  radius: Radius,
  soften: Radius,
  schedule: Schedule,
  keeps_dark: Bool = false,
  backdrop: Shot? = none,
  lineup: Lineup? = none,
}

// The layout of the shots as they're given, and so of the merged picture.
pub fn Job.picture_layout(self) -> Layout { @sources[0].layout }

// Reads a shot as `Source.read` does, but with any move that it has.
pub fn Job.read(
  self,
  shot: Shot,
  edit position: Position,
  rows: Rows,
  edit into: [u8],
  edit scratch: Scratch,
  visit: fn([u8]),
) -> u32 {
  source = @sources[shot]
  lineup = @lineup else return source.read(edit position, rows, edit into, edit scratch, visit)
  (inspection, move) = (lineup.inspections[shot], lineup.moves[shot])
  moved.read(source, inspection, move, edit position, rows, edit into, edit scratch)
  visit(into[..rows.count() * @layout.row_bytes()])
  0  // Each row has been checked against its own checksum already.
}

// `choices` and `kept` have each row of blocks. `trails` and `tiles` have each good shot's.
pub data Survey {
  good_shots: List<Shot>,
  choices: List<ChoiceLine>,
  kept: List<List<Kept>>,
  trails: Map<Shot, Trail>,
  tiles: Map<Shot, TileSums>,
}

pub fn Survey.of(job: Job) -> Survey {
  // With empty pixels, more has to be kept of every shot for the advice. So the pass starts again
  // when it meets one, which for a border is in the first row. Moved shots are expected to have
  // some.
  first_pass(job, has_empty: job.lineup is not none) catch FoundEmpty(_) {
    first_pass(job, has_empty: true) catch FoundEmpty(_) { panic("they were expected") }
  }
}

fn first_pass(job: Job, has_empty: Bool) -> Survey {
  lineup = job.lineup else return screening_pass(job, has_empty)

  // The dark shots are known already, so they aren't read again.
  Screening { good_shots, boost } = lineup.screening
  swept = Sweep.of(job, good_shots, Gauging { boost, has_empty }, job.layout.height)
  Survey.from(swept, good_shots)
}

// Screens the shots while it measures them, and then mends whatever that shows to be wrong.
fn screening_pass(job: Job, has_empty: Bool) -> Survey {
  (shots, height) = (every_shot(job.sources.size), job.layout.height)
  first = Sweep.of(job, shots, Gauging { has_empty }, height, is_guessing: not job.keeps_dark)
  Screening { good_shots, boost } = Screening.of(first.meterings(), job.keeps_dark)
  wrong = first.guesses.filter(guess => not guess.is_right(good_shots))
  var survey = Survey.from(first, good_shots)
  if boost > 0 {
    survey.redo(job, Gauging { boost, has_empty }, height)
  } else if wrong.map(guess => guess.until).max() is some(until) {
    // Which shots are dark isn't known until the last row, so the sweep went by the light so far.
    // It's made again as far as that was wrong, and as far as the blocks that were blended from it.
    survey.redo(job, Gauging { has_empty }, until + job.soften)
  }

  survey
}

fn Survey.from(take sweep: Sweep, good_shots: [Shot]) -> Survey {
  Sweep { choices, kept, records, .. } = take sweep
  var trails = Map<Shot, Trail>(), tiles = Map<Shot, TileSums>()
  good = Set.of(good_shots)
  for record in take records {
    Record { shot, trail, sums, .. } = take record
    if not good.has(shot) { continue }

    trails[shot] = trail
    tiles[shot] = sums
  }

  Survey { good_shots, choices, kept, trails, tiles }
}

// Sweeps again with just the good shots, as far as the row `until`.
fn Survey.redo(edit self, job: Job, gauging: Gauging, until: Size) {
  is_whole = until >= job.layout.height
  if is_whole { (@choices, @kept) = ([], []) }  // This frees their memory first.

  Sweep { choices, kept, records, .. } = Sweep.of(job, @good_shots, gauging, until)
  for record in take records {
    Record { shot, trail, sums, .. } = take record
    if not @trail_of(shot).checksums.starts_with(trail.checksums) { fail Unusable { shot } }
    if is_whole { @tiles[shot] = sums }
  }

  if is_whole {
    (@choices, @kept) = (choices, kept)
  } else {
    for row, blocks in take choices { @choices[row] = blocks }
    for row, blocks in take kept { @kept[row] = blocks }
  }
}

pub fn Survey.trail_of(self, shot: Shot) -> read Trail {
  @trails.get(shot) else panic("only a good shot is read again")
}

fn Survey.tiles_of(self, shot: Shot) -> read TileSums {
  @tiles.get(shot) else panic("only a good shot counts for the advice")
}

// The good shots that gaps are looked for among. One that's empty throughout says nothing of them.
pub fn Survey.shown_shots(self) -> List<Shot> {
  @good_shots.filter(shot => not @tiles_of(shot).is_all_empty)
}

// What was recorded of each of those, for the gap advice.
pub fn Survey.shown_tiles(self) -> List<read TileSums> {
  var shown = List<read TileSums>()
  for shot in @shown_shots() { shown.push(@tiles_of(shot)) }
  shown
}

// A dark shot mustn't change the picture, so it can't be the backdrop.
pub fn Survey.winners(self, job: Job) -> Winners {
  claim if job.backdrop is some(shot) and @good_shots.has(shot) {
    result.backdrop == shot
  } else {
    result.backdrop is none
  }

  backdrop = @good_shots.first_where(shot => shot == job.backdrop)
  Winners.of(job.layout.width, @choices, backdrop)
}

// The first good shot's.
pub fn Survey.display(self, job: Job) -> List<Chunk> {
  shot = @good_shots[0]
  end = @trail_of(shot).bookmarks.last() else panic("a trail has an end")
  job.sources[shot].display(end) catch _ { fail Unusable { shot } }
}
