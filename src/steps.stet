// The steps of the first pass, which any core can take. Each strip is read from every shot, then
// its contest is held, and then its pixels are kept.

import ./block { Block, block_height }
import ./choices { Choices }
import ./contest { Contest, Entrant }
import ./exposure { Light }
import ./gauge
import ./inflate { Scratch }
import ./keep { Kept, RecentChoices }
import ./mask { Mask }
import ./observer { Observer }
import ./picture { Layout }
import ./screening { Metering }
import ./sharpness { Detail }
import ./shot { Shot }
import ./source { Position, Unusable }
import ./stack { Job }
import ./tiles { TileSums }
import ./twelve_bit { Boost }

// What's learned from reading a shot through. It has the position at the top of each band and then
// at the end, and the checksum of each strip.
pub data Trail { bookmarks: List<Position> = [], checksums: List<u32> = [] }

// How the shots are to be measured. Unless it `has_empty`, none of them may have an empty pixel.
pub data Gauging { boost: Boost = 0, has_empty: Bool = false }

// A shot has an empty pixel, but the gauging said that none would.
pub data FoundEmpty {}

// A shot that's being read.
pub data Track {
  shot: Shot,
  position: Position,
  observer: Observer,
  may_have_empty: Bool,
  trail: Trail = Trail {},
}

pub fn Track.new(job: Job, shot: Shot, gauging: Gauging) -> Track {
  Track {
    shot,
    position: job.sources[shot].start,
    observer: Observer.new(job.layout, gauging.boost, gauging.has_empty),
    may_have_empty: gauging.has_empty,
  }
}

pub fn Track.strips_read(self) -> Size { @trail.checksums.size }

// What's left of a shot once it's been read.
pub data Record { shot: Shot, trail: Trail, metering: Metering, sums: TileSums }

pub fn Track.into_record(take self) -> Record {
  Track { shot, position, observer, trail, .. } = take self
  var ended = trail
  ended.bookmarks.push(position)
  metering = observer.metering()
  Record { shot, trail: ended, metering, sums: observer.into_tiles() }
}

// One shot's part of a strip. `light` includes that of the strips above. `mask` covers the strip
// above too.
pub data Slab {
  shot: Shot = 0,
  pixels: List<u8> = [],
  detail: List<Detail> = [],
  light: Light = Light {},
  mask: Mask = Mask(),
}

// `earlier` has the slabs of the strip above. `entrants` has the positions of those that aren't
// dark.
pub data Strip { number: Size, slabs: List<Slab>, earlier: List<Slab>, entrants: List<Shot> }

// A part is some of a strip's columns of blocks. Its contests are given if an earlier batch of
// shots began them, and are handed back unless this batch ends them.
pub type Step =
  | read(Track, Slab)
  | contest(Frozen<Strip>, part: Size, begun: List<Contest>, is_final: Bool)
  | keep(Frozen<Strip>, part: Size, Frozen<RecentChoices>)

// Blocks are listed a column at a time.
pub type Done =
  | read(Track, Slab)
  | contested(part: Size, unfinished: List<Contest>, List<Choices>)
  | kept(part: Size, List<Kept>)

// The processor fetches ahead well if it reads long runs from only a few shots.
const columns_per_part = 8
const shots_at_once = 4

pub fn part_count(layout: Layout) -> Size { block.columns(layout).ceil_div(columns_per_part) }

fn columns_of(layout: Layout, part: Size) -> (Size, Size) {
  (part * columns_per_part, min((part + 1) * columns_per_part, block.columns(layout)))
}

pub fn Step.run(take self, job: Job, edit scratch: Scratch) -> Done {
  match take self {
    :read(track, slab) => read_slab(job, track, slab, edit scratch)
    :contest(strip, part, begun, is_final) => hold_contests(job, strip, part, begun, is_final)
    :keep(strip, part, recent) => {
      (first, end) = columns_of(job.layout, part)
      :kept(part, keep.from_columns(job, strip, recent, first, end))
    }
  }
}

fn read_slab(job: Job, take started: Track, take spare: Slab, edit scratch: Scratch) -> Done {
  var track = started, slab = spare
  rows = job.schedule.read_rows(track.strips_read())
  if rows.top % job.schedule.band_height == 0 { track.trail.bookmarks.push(track.position) }
  slab.pixels.grow_to(min(job.schedule.strip_height, job.layout.height) * job.layout.row_bytes(), 0)
  track.observer.start_strip(rows, edit slab.detail)

  edit observer = track.observer
  edit detail = slab.detail
  checksum = job.read(
    track.shot,
    edit track.position,
    rows,
    edit slab.pixels,
    edit scratch,
    group => observer.add_rows(group, edit detail),
  ) catch _ {
    fail Unusable { shot: track.shot }
  }

  track.trail.checksums.push(checksum)
  (slab.shot, slab.light) = (track.shot, track.observer.metering().light)
  has_empty = track.observer.mask.has_any()
  if has_empty and not track.may_have_empty { fail FoundEmpty {} }
  slab.mask = if has_empty { track.observer.mask } else { Mask() }
  :read(track, slab)
}

fn hold_contests(
  job: Job,
  strip: Strip,
  part: Size,
  take begun: List<Contest>,
  is_final: Bool,
) -> Done {
  (layout, rows) = (job.layout, job.schedule.contest_rows(strip.number))
  (first, end) = columns_of(layout, part)
  starts = gauge.row_starts(
    layout,
    job.schedule.read_rows(strip.number).top,
    job.schedule.strip_height,
    rows,
    job.radius,
  )
  field = strip.entrants.map(k => Entrant {
    shot: strip.slabs[k].shot,
    detail: strip.slabs[k].detail,
    earlier: if strip.earlier.get(k) is some(slab) {
      slab.detail[..]
    } else {
      strip.slabs[k].detail[..0]
    },
    mask: strip.slabs[k].mask,
  })

  var contests = begun, results = List<Choices>()
  while contests.size < end - first { contests.push(Contest.new(field[0].shot, rows, job.radius)) }

  for few in field.chunks(shots_at_once) {
    for column in first..end { contests[column - first].enter(few, starts, layout, column) }
  }

  if not is_final { return :contested(part, contests, []) }
  for column in first..end {
    for row in rows.top / block_height..rows.bottom.ceil_div(block_height) {
      results.push(contests[column - first].result(layout, Block.at(layout, column, row)))
    }
  }

  :contested(part, [], results)
}
