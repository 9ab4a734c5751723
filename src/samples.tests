// Positions for the other tests.

import ./board { Position, Side, Square }
import ./fen

pub fn position(text: Str) -> Position { fen.parse(text) else panic("a test has a bad FEN") }

pub data Placement { square: Square, side: Side, is_king: Bool }

// Puts each piece on the board, unless its square is taken.
pub fn scattered(placements: [Placement], turn: Side) -> Position {
  var white = u64(0), black = u64(0), kings = u64(0)
  for piece in placements {
    if board.has(white | black, piece.square) { continue }
    bit = board.only(piece.square)
    if piece.side == :white { white |= bit } else { black |= bit }
    if piece.is_king or board.has(piece.side.crowning_row(), piece.square) { kings |= bit }
  }

  Position { white, black, kings, turn }
}
