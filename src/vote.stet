// Settles the pixels that have no confident choice, by a vote of the confident ones nearby.
//
// The picture is divided into square cells. The voters for a cell are the confident pixels in it
// and in the eight cells around it. If there are too few, the cells are doubled in size until there
// are enough, or until one cell is the whole picture. The shot with the most votes wins, and the
// earlier one wins a tie.

import parallel
import ./contest { Shot }

const cell_size = 8

// Noise makes a few pixels confident by chance, and one of them mustn't win a whole blank area.
const quorum = 64

data Count { shot: Shot, votes: Int }

// A cell's votes. It's a list because a cell seldom has votes for more than a few shots.
type Tally { counts: List<Count> = [] }

fn Tally.add(edit self, shot: Shot, votes: Int) {
  if edit @counts.first_where(count => count.shot == shot) is some(count) {
    count.votes += votes
  } else {
    @counts.push(Count { shot, votes })
  }
}

fn Tally.winner(self) -> Shot? { @counts.min_by(count => (-count.votes, count.shot))?.shot }

type Grid { columns: Size, rows: Size, cells: List<Tally> }

// Returns the shot for every pixel. If no pixel at all is confident, each keeps its leader.
pub fn settle(width: Size, leaders: [Shot], is_confident: [Bool]) -> List<Shot> {
  require width > 0, leaders.size % width == 0, is_confident.size == leaders.size
  claim result.size == leaders.size

  // A confident choice is never overruled.
  claim every at in 0..leaders.size {
    if is_confident[at] { result[at] == leaders[at] }
  }

  grid = Grid.of(width, leaders, is_confident)
  winners = grid.winners()
  var shots = copy leaders
  for y in 0..leaders.size / width {
    row_winners = winners.chunk(y / cell_size, grid.columns)
    for x in 0..width {
      at = y * width + x
      if not is_confident[at] and row_winners[x / cell_size] is some(winner) { shots[at] = winner }
    }
  }

  shots
}

fn Grid.of(width: Size, leaders: [Shot], is_confident: [Bool]) -> Grid {
  require width > 0

  height = leaders.size / width
  (columns, rows) = (width.ceil_div(cell_size), height.ceil_div(cell_size))
  cells = parallel.filled_by(columns * rows, cell => {
    (left, top) = (cell % columns * cell_size, cell / columns * cell_size)
    var tally = Tally {}
    for y in top..min(top + cell_size, height) {
      for at in y * width + left..y * width + min(left + cell_size, width) {
        if is_confident[at] { tally.add(leaders[at], 1) }
      }
    }

    tally
  })

  Grid { columns, rows, cells }
}

// Adds up the cells in a square, as far as it's inside the grid.
fn Grid.square(self, left: Int, top: Int, side: Int) -> Tally {
  var tally = Tally {}
  for row in max(top, 0)..min(top + side, @rows) {
    for column in max(left, 0)..min(left + side, @columns) {
      for count in @cells[row * @columns + column].counts { tally.add(count.shot, count.votes) }
    }
  }

  tally
}

fn Grid.with_doubled_cells(self) -> Grid {
  (columns, rows) = (@columns.ceil_div(2), @rows.ceil_div(2))
  cells = parallel.filled_by(columns * rows, cell => {
    @square(cell % columns * 2, cell / columns * 2, 2)
  })

  Grid { columns, rows, cells }
}

// Returns each cell's winner. They're only none if the whole grid has no votes.
fn Grid.winners(self) -> List<Shot?> {
  if @cells.size <= 1 { return @cells.map(tally => tally.winner()) }

  wider = @with_doubled_cells()
  wider_winners = wider.winners()
  parallel.filled_by(@cells.size, cell => {
    (column, row) = (cell % @columns, cell / @columns)
    nearby = @square(column - 1, row - 1, 3)
    has_quorum = nearby.counts.sum(count => count.votes) >= quorum
    if has_quorum { nearby.winner() } else { wider_winners[row / 2 * wider.columns + column / 2] }
  })
}
