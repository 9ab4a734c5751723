// Laws about several calls. Nothing calls these functions, which are only here to be proved.

import ./src/board { Position }
import ./src/moves { Move }
import ./src/notation { Notation }
import ./src/rules

// A legal move that's written either way is read again, and leads to the same position.
pub fn move_reads_back(position: Position, move: Move, is_in_full: Bool) -> Bool {
  proved require rules.is_legal(position, move)
  claim succeeds and result

  written = if is_in_full {
    notation.in_full(position, move)
  } else {
    notation.notate(position, move)
  }

  moves.play(position, notation.resolve(position, written)) == moves.play(position, move)
}

// Two legal moves that remove different pieces are never written alike.
pub proof fn captures_are_told_apart(position: Position, a: Move, b: Move) {
  require rules.is_legal(position, a), rules.is_legal(position, b)
  require not notation.remove_the_same(position, a, b)

  claim notation.notate(position, a) != notation.notate(position, b)
}
