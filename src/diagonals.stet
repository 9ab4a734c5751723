// Lemmas that tie the board's tables to the rows and columns of the rules.

import ./board { Square }
import ./rules { lies_between }

pub proof fn between_is_right(from: Square, to: Square) {
  claim every square: Square {
    board.has(board.between(from, to), square) == lies_between(from, square, to)
  } by {
    square_is_between(from, square, to)
  }
}

proof fn square_is_between(from: Square, square: Square, to: Square) {
  claim board.has(board.between(from, to), square) == lies_between(from, square, to) by bits
}
