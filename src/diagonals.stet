// Lemmas that tie the board's tables to the rows and columns of the rules.

import ./board { Direction, Square }
import ./rules { column, lies_between, row, rows_apart, share_diagonal }

pub proof fn between_is_right(from: Square, to: Square) {
  claim every square: Square {
    board.has(board.between(from, to), square) == lies_between(from, square, to)
  } by {
    square_is_between(from, square, to)
  }
}

proof fn square_is_between(from: Square, square: Square, to: Square) {
  claim board.has(board.between(from, to), square) == lies_between(from, square, to) by bits
}

// How many steps `to` is from `from` in a direction, or -1 if it doesn't lie that way. With the
// lemmas below, this lets a proof treat a diagonal as a line of numbers.
pub spec fn steps(from: Square, direction: Direction, to: Square) -> Int {
  opaque

  claim -1 <= result <= 9
  claim (result == 0) == (from == to)

  down = if direction.rows > 0 { row(to) - row(from) } else { row(from) - row(to) }
  across = if direction.columns > 0 { column(to) - column(from) } else { column(from) - column(to) }
  if down == across and down >= 0 { down } else { -1 }
}

pub spec fn heading(from: Square, to: Square) -> Direction {
  opaque
  if row(to) < row(from) {
    if column(to) < column(from) { :up_left } else { :up_right }
  } else {
    if column(to) < column(from) { :down_left } else { :down_right }
  }
}

pub proof fn steps_measure_a_diagonal(from: Square, direction: Direction, to: Square) {
  about steps(from, direction, to)
  spec count = steps(from, direction, to)

  claim (count > 0) == (share_diagonal(from, to) and heading(from, to) == direction) by bits
  claim if count > 0 { rows_apart(from, to) == count } by bits
  claim if count > 0 {
    row(to) == row(from) + (if direction.rows > 0 { count } else { -count })
  } by bits
}

pub proof fn steps_order_squares(from: Square, direction: Direction, square: Square, to: Square) {
  about steps(from, direction, to), lies_between(from, square, to)

  require steps(from, direction, to) >= 0

  claim lies_between(from, square, to)
    == (0 < steps(from, direction, square) < steps(from, direction, to)) by bits
}

pub proof fn steps_name_one_square(from: Square, direction: Direction, a: Square, b: Square) {
  about steps(from, direction, a), steps(from, direction, b)

  require steps(from, direction, a) == steps(from, direction, b) >= 0

  claim a == b by bits
}

// The neighbor is one step farther, and there's none only at the end of the diagonal.
pub proof fn neighbor_is_next(from: Square, direction: Direction, at: Square) {
  require steps(from, direction, at) >= 0

  claim if board.neighbor(at, direction) is some(next) {
    steps(from, direction, next) == steps(from, direction, at) + 1
  }

  claim if board.neighbor(at, direction) is none {
    every square: Square { steps(from, direction, square) <= steps(from, direction, at) }
  }
}
