// Hands out the steps of the first pass for one batch of shots, and collects what they find. A core
// that would have to wait for the others reads ahead in the next strip instead. The results don't
// depend on the order in which steps finish.

import ./block { block_height }
import ./choices { ChoiceLine, Choices }
import ./contest { Contest }
import ./exposure
import ./keep { Kept, RecentChoices }
import ./schedule { Schedule }
import ./shot { Shot }
import ./steps { Done, Slab, Step, Strip, Track }

// It stops once it has dealt with the blocks above the row `until`. If it's guessing, it leaves out
// the shots that look dark so far.
pub data Orders {
  schedule: Schedule,
  parts: Size,
  until: Size,
  is_guessing: Bool,
  is_last_batch: Bool,
  workers: Size,
}

// The shots of a batch that were in the contest, as far as the row `until`.
pub data Guess { first: Shot, last: Shot, shots: List<Shot>, until: Size }

pub fn Guess.is_right(self, good_shots: [Shot]) -> Bool {
  @shots == good_shots.filter(shot => @first <= shot <= @last)
}

// What goes from one batch to the next. `begun` has the contests for each part of each strip.
pub data Progress {
  begun: Deque<List<Contest>> = Deque(),
  guesses: List<Guess> = [],
  choices: List<ChoiceLine> = [],
  kept: List<List<Kept>> = [],
}

type Stage =
  | reading
  | contesting(Frozen<Strip>)
  | keeping(Frozen<Strip>, Frozen<RecentChoices>)
  | over

// `slabs` has what's been read of the strip `number`, and `later` of the next. `tracks` has the
// shots that wait to be read, with the furthest behind first, and `ahead` has those that have had
// both.
pub type Agenda {
  orders: Orders,
  progress: Progress,
  tracks: Deque<Track>,
  ahead: List<Track> = [],
  shot_count: Size,
  spare: List<Slab>,
  earlier: List<Slab> = [],
  slabs: List<Slab> = [],
  later: List<Slab> = [],
  number: Size = 0,
  stage: Stage = :reading,
  parts_handed: Size = 0,
  contested: List<(Size, List<Contest>, List<Choices>)> = [],
  kept: List<(Size, List<Kept>)> = [],
  change_count: Size = 0,
}

// After `wait`, there's no step until `changes` returns another number.
pub type Next = step(Step) | wait(changes: Size) | over

pub fn Agenda.new(orders: Orders, take started: List<Track>, take progress: Progress) -> Agenda {
  var tracks = Deque<Track>()
  for track in take started { tracks.push_back(track) }
  spare = List.filled(2 * (tracks.size + orders.workers - 1), Slab {})
  Agenda { orders, progress, shot_count: tracks.size, tracks, spare }
}

pub fn Agenda.changes(self) -> Size { @change_count }

pub fn Agenda.abandon(edit self) { (@stage, @change_count) = (:over, @change_count + 1) }

// Returns the tracks in order.
pub fn Agenda.take_results(edit self) -> (Progress, List<Track>) {
  var tracks = List<Track>()
  while @tracks.pop_front() is some(track) { tracks.push(track) }
  tracks.sort_by(track => track.shot)
  (replace(edit @progress, Progress {}), tracks)
}

// `finished` is the outcome of the caller's last step.
pub fn Agenda.next(edit self, take finished: Done?) -> Next {
  if @stage is :over { return :over }
  if take finished is some(done) { @collect(done) }

  part = @parts_handed
  if part < @orders.parts and @stage is :contesting(strip) {
    @parts_handed += 1
    is_first_batch = @progress.guesses[0].first == strip.slabs[0].shot
    begun: List<Contest> = if is_first_batch {
      []
    } else {
      @progress.begun.pop_front() else panic("batches have the same parts")
    }

    return :step(:contest(strip, part, begun, @orders.is_last_batch))
  }

  if part < @orders.parts and @stage is :keeping(strip, recent) {
    @parts_handed += 1
    return :step(:keep(strip, part, recent))
  }

  if @stage is :over { return :over }
  if @next_read() is some(step) { :step(step) } else { :wait(@change_count) }
}

fn Agenda.is_last_strip(self) -> Bool {
  @orders.schedule.kept_rows(@number).bottom >= @orders.until
}

fn Agenda.next_read(edit self) -> Step? {
  furthest = if @is_last_strip() { @number } else { @number + 1 }
  if (try @tracks.first()).strips_read() > furthest { return none }
  slab = try @spare.pop()
  :read(try @tracks.pop_front(), slab)
}

fn Agenda.collect(edit self, take done: Done) {
  @change_count += 1
  match take done {
    :read(track, slab) => if track.strips_read() == @number + 1 {
      @slabs.push(slab)
      @tracks.push_back(track)
    } else {
      @later.push(slab)
      @ahead.push(track)
    }
    :contested(part, contests, blocks) => @contested.push((part, contests, blocks))
    :kept(part, blocks) => @kept.push((part, blocks))
  }

  if @contested.size == @orders.parts { @end_contest() }
  if @kept.size == @orders.parts { @end_keeping() }
  if @stage is :reading and @slabs.size == @shot_count { @start_contest() }
}

fn Agenda.start_contest(edit self) {
  var slabs = replace(edit @slabs, [])
  slabs.sort_by(slab => slab.shot)
  entrants = if @orders.is_guessing {
    exposure.good_shots(slabs.map(slab => slab.light))
  } else {
    List.filled_by(slabs.size, k => Shot(k))
  }

  edit guesses = @progress.guesses
  shots = entrants.map(k => slabs[k].shot)
  if guesses.last()?.shots == shots { _ = guesses.pop() }
  until = @orders.schedule.contest_rows(@number).bottom
  guesses.push(Guess { first: slabs[0].shot, last: slabs[slabs.size - 1].shot, shots, until })

  strip = Strip { number: @number, slabs, earlier: replace(edit @earlier, []), entrants }
  (@stage, @parts_handed) = (:contesting(Frozen.of(strip)), 0)
}

fn Agenda.end_contest(edit self) {
  var parts = replace(edit @contested, []), blocks = List<Choices>()
  parts.sort_by(part => part.0)
  for (_, contests, found) in take parts {
    if not @orders.is_last_batch { @progress.begun.push_back(contests) }
    blocks.append(found)
  }

  if not @orders.is_last_batch { return @end_strip() }
  edit lines = @progress.choices
  for line in by_rows(blocks, @orders.schedule.contest_rows(@number).count()) {
    lines.push(choices.line_of(line))
  }

  top = max(@number - 2, 0) * @orders.schedule.strip_height / block_height
  recent = Frozen.of(RecentChoices { top, lines: copy lines[top..] })
  if @stage is :contesting(strip) { (@stage, @parts_handed) = (:keeping(strip, recent), 0) }
}

fn Agenda.end_keeping(edit self) {
  var parts = replace(edit @kept, []), blocks = List<Kept>()
  parts.sort_by(part => part.0)
  for (_, found) in take parts { blocks.append(found) }
  @progress.kept.append(by_rows(blocks, @orders.schedule.kept_rows(@number).count()))
  @end_strip()
}

// The blocks come a column at a time, and are `height` pixels high in all.
fn by_rows<T: Owned>(take blocks: List<T>, height: Size) -> List<List<T>> {
  spec row_count = height.ceil_div(block_height)
  claim result.size == row_count
  claim every row in 0..row_count {
    every column in 0..result[row].size {
      column * row_count + row < old blocks.size
        and identical(result[row][column], (old blocks)[column * row_count + row])
    }
  }

  var rows = List.filled_by(height.ceil_div(block_height), _ => List<T>())
  count = rows.size
  for edit row in rows { row.reserve(blocks.size / count) }
  for k, item in take blocks {
    invariant every row in 0..count { k <= rows[row].size * count + row < k + count }

    rows[k % count].push(item)
  }

  rows
}

fn Agenda.end_strip(edit self) {
  next: Stage = if @is_last_strip() { :over } else { :reading }
  shared = match take replace(edit @stage, next) {
    :contesting(strip) | :keeping(strip, _) => strip
    else => panic("a strip ends after its contest")
  }

  // No step has the strip now, so its memory is used again and not copied.
  Strip { slabs, earlier, .. } = take shared.into_owned()
  @spare.append(earlier)
  (@earlier, @slabs) = (slabs, replace(edit @later, []))
  for track in replace(edit @ahead, []) { @tracks.push_back(track) }
  @number += 1
}
