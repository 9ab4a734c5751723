// Laws about several calls. Nothing calls these functions, which are only here to be proved.

import ./src/board { Position }
import ./src/moves { Move }
import ./src/notation { Notation }

// A legal move that's written either way is read again, and leads to the same position.
pub fn move_reads_back(position: Position, move: Move, is_in_full: Bool) -> Bool {
  proved require moves.legal_moves(position).has(move)
  claim succeeds and result

  written = if is_in_full {
    notation.in_full(position, move)
  } else {
    notation.notate(position, move)
  }

  moves.play(position, notation.resolve(position, written)) == moves.play(position, move)
}

// Two legal moves that remove different pieces are never written alike.
pub proof fn captures_are_told_apart(position: Position, a: Move, b: Move) {
  require moves.legal_moves(position).has(a), moves.legal_moves(position).has(b)
  require moves.captured(position, a) != moves.captured(position, b)

  claim notation.notate(position, a) != notation.notate(position, b)
}
