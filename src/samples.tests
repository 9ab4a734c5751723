// Positions for the other tests.

import random
import ./board { Position, Side, Square }
import ./fen

pub fn position(text: Str) -> Position { fen.parse(text) else panic("a test has a bad FEN") }

pub data Placement { square: Square, side: Side, is_king: Bool }

// Puts each piece on the board, unless its square is taken.
pub fn scattered(placements: [Placement], turn: Side) -> Position {
  var white = u64(0), black = u64(0), kings = u64(0)
  for piece in placements {
    if board.has(white | black, piece.square) { continue }
    bit = board.only(piece.square)
    if piece.side == :white { white |= bit } else { black |= bit }
    if piece.is_king or board.has(piece.side.crowning_row(), piece.square) { kings |= bit }
  }

  Position { white, black, kings, turn }
}

// Returns a few pieces of the side to move, most of them kings, among many of their opponent's.
// Such positions are rich in long captures that have several routes.
pub fn hunting_ground(edit rng: random.Rng) -> Position {
  turn = Side.all[rng.below(2)]
  hunters = 1 + rng.below(3)
  placements = List.filled_by(hunters + 4 + rng.below(20), i => Placement {
    square: 1 + rng.below(50),
    side: if i < hunters { turn } else { turn.opponent() },
    is_king: rng.chance(if i < hunters { 0.7 } else { 0.2 }),
  })

  scattered(placements, turn)
}
