// Settles the pixels that have no confident choice, by a vote of the confident ones nearby.
//
// The picture is divided into square cells. The voters for a cell are the confident pixels in it
// and in the eight cells around it. If there are too few, the cells are doubled in size until there
// are enough, or until one cell is the whole picture. The shot with the most votes wins, and the
// earlier one wins a tie. A pixel keeps its own sharpest shot if the winner is empty there.
//
// If a backdrop shot is given, it takes the place of all that, except where it's empty.

import parallel
import ./block { block_width }
import ./choices {
  ChoiceLine, Choices, cells_per_block, confident_choice, is_open_to, vote_cell_size,
}
import ./shot { Shot }

// Noise makes a few pixels confident by chance, and one of them mustn't win a whole blank area.
const quorum = 64

data Count { shot: Shot, votes: Int }

// It's a list because a cell seldom has votes for more than a few shots.
type Tally { counts: List<Count> = [] }

fn Tally.add(edit self, counts: [Count]) {
  for more in counts {
    if edit @counts.first_where(count => count.shot == more.shot) is some(count) {
      count.votes += more.votes
    } else {
      @counts.push(more)
    }
  }
}

fn total(counts: [Count]) -> Int { counts.sum(count => count.votes) }

fn winner(counts: [Count]) -> Shot {
  counts.min_by(count => (-count.votes, count.shot))?.shot else panic("somebody has voted")
}

// The votes in a row of cells. Each cell's counts end where the next one's start.
type VoteLine { starts: List<Size> = [0], counts: List<Count> = [] }

fn VoteLine.cells(self, first: Int, end: Int) -> [Count] {
  @counts[@starts[max(first, 0)]..@starts[min(end, @starts.size - 1)]]
}

fn VoteLine.of(blocks: [Choices], columns: Size) -> VoteLine {
  var line = VoteLine {}
  for column in 0..columns {
    for ballots in blocks[column / cells_per_block].ballots {
      votes = ballots.votes[column % cells_per_block]
      if votes > 0 { line.counts.push(Count { shot: ballots.shot, votes }) }
    }

    line.starts.push(line.counts.size)
  }

  line
}

// Joins one or two lines into one, whose cells are twice as large.
fn VoteLine.doubled(lines: [VoteLine], columns: Size) -> VoteLine {
  var doubled = VoteLine {}, tally = Tally {}
  for column in 0..columns by 2 {
    tally.counts.clear()
    for line in lines { tally.add(line.cells(column, column + 2)) }
    doubled.counts.extend(tally.counts)
    doubled.starts.push(doubled.counts.size)
  }

  doubled
}

// `rows` has each cell's winner, row by row. It's empty if no pixel at all is confident.
pub type Winners { rows: List<List<Shot>>, pub readonly backdrop: Shot? }

// The smallest cells are many, so their lines are made this many at a time and not kept.
const lines_at_once = 16

// `blocks` has each row of blocks.
pub fn Winners.of(width: Size, blocks: [ChoiceLine], backdrop: Shot? = none) -> Winners {
  claim result.backdrop == backdrop

  if blocks.all(row => row.all(choices => choices.ballots.is_empty())) {
    return Winners { rows: [], backdrop }
  }

  columns = width.ceil_div(vote_cell_size)
  doubled = parallel.map(
    blocks.chunks(2).list(),
    pair => VoteLine.doubled(pair.map(row => VoteLine.of(row, columns)), columns),
  )
  wider = all_winners(doubled, columns.ceil_div(2), 2 * vote_cell_size)
  parts = parallel.filled_by(blocks.size.ceil_div(lines_at_once), part => {
    (first, end) = (part * lines_at_once, min((part + 1) * lines_at_once, blocks.size))
    top = max(first - 1, 0)
    lines = blocks[top..min(end + 1, blocks.size)].map(row => VoteLine.of(row, columns))
    List.filled_by(
      end - first,
      k => line_winners(lines, first + k - top, vote_cell_size, wider[(first + k) / 2]),
    )
  })

  Winners { rows: parts.flatten(), backdrop }
}

// `side` is a cell's, in pixels.
fn all_winners(lines: [VoteLine], columns: Size, side: Int) -> List<List<Shot>> {
  if lines.size == 1 and columns == 1 { return [[winner(lines[0].counts)]] }

  doubled = parallel.map(lines.chunks(2).list(), pair => VoteLine.doubled(pair, columns))
  wider = all_winners(doubled, columns.ceil_div(2), 2 * side)
  parallel.filled_by(lines.size, row => line_winners(lines, row, side, wider[row / 2]))
}

// `wider` has the winners of the doubled cells that the line is in.
fn line_winners(lines: [VoteLine], row: Size, side: Int, wider: [Shot]) -> List<Shot> {
  nearby = lines[max(row - 1, 0)..min(row + 2, lines.size)]
  var winners = List.filled_by(lines[row].starts.size - 1, column => wider[column / 2])
  var tally = Tally {}
  for column in 0..winners.size {
    // Where every pixel is confident, it doesn't matter who wins.
    if total(lines[row].cells(column, column + 1)) == side * side { continue }
    tally.counts.clear()
    for line in nearby { tally.add(line.cells(column - 1, column + 2)) }
    if total(tally.counts) >= quorum { winners[column] = winner(tally.counts) }
  }

  winners
}

// Returns the shot for each pixel in the row `y` of a column of blocks.
pub inline fn Winners.shots_at(
  self,
  blocks: [ChoiceLine],
  column: Size,
  y: Size,
) -> [Shot; block_width] {
  // A confident choice is never overruled.
  claim every x in 0..block_width {
    if confident_choice(blocks, column * block_width + x, y) is some(leader) { result[x] == leader }
  }

  claim if @backdrop is some(shot) {
    every x in 0..block_width {
      if is_open_to(blocks, shot, column * block_width + x, y) { result[x] == shot }
    }
  }

  voted = @voted_at(blocks, column, y)
  backdrop = @backdrop else return voted
  (choices, row) = (blocks[y / vote_cell_size][column], y % vote_cell_size)
  empty = choices.holes.first_where(holes => holes.shot == backdrop)?.rows[row] else 0
  settle(voted, choices.confident[row] | empty, [backdrop; cells_per_block])
}

// If no pixel at all is confident, each keeps its leader.
inline fn Winners.voted_at(
  self,
  blocks: [ChoiceLine],
  column: Size,
  y: Size,
) -> [Shot; block_width] {
  // A confident choice is never overruled.
  claim every x in 0..block_width {
    if confident_choice(blocks, column * block_width + x, y) is some(leader) { result[x] == leader }
  }

  choices = blocks[y / vote_cell_size][column]
  (leaders, confident) = (choices.row(y % vote_cell_size), choices.confident[y % vote_cell_size])
  if @rows.is_empty() or confident == u64.max_value() { return leaders }

  var cells = [Shot(0); cells_per_block]
  found = @rows[y / vote_cell_size].chunk_up_to(column, cells_per_block)
  if found.size == cells_per_block {
    for k in 0..cells_per_block { cells[k] = found[k] }
  } else {
    cells[..found.size].copy_from(found)
  }

  var shots = settle(leaders, confident, cells)
  for holes in choices.holes {
    empty = holes.rows[y % vote_cell_size]
    for x in 0..block_width {
      shots[x] = if (shots[x] == holes.shot) & ((empty >> x) & 1 == 1) {
        leaders[x]
      } else {
        shots[x]
      }
    }
  }

  shots
}

pub inline fn settle(
  leaders: [Shot; block_width],
  confident: u64,
  winners: [Shot; cells_per_block],
) -> [Shot; block_width] {
  // A confident choice is never overruled.
  claim every x in 0..block_width {
    if (confident >> x) & 1 == 1 {
      result[x] == leaders[x]
    } else {
      result[x] == winners[x / vote_cell_size]
    }
  }

  var shots = [Shot(0); block_width]
  for x in 0..block_width {
    shots[x] = if (confident >> x) & 1 == 1 { leaders[x] } else { winners[x / vote_cell_size] }
  }

  shots
}
