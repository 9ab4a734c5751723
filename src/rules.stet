// The rules of international draughts, as the claims state them. Nothing here runs.
//
// They speak of rows, columns and what stands on each square. Keep them apart from moves.stet and
// from the board's tables, so that one slip can't change both the rules and the code.

import ./board { Piece, Position, Side, Square }
import ./moves { Move }

// Rows count from 0 on Black's side, and columns from 0 on the left.
pub spec fn row(square: Square) -> Int { (square - 1) / 5 }

pub spec fn column(square: Square) -> Int {
  (square - 1) % 5 * 2 + (if row(square) % 2 == 0 { 1 } else { 0 })
}

pub spec fn rows_apart(a: Square, b: Square) -> Int {
  opaque
  (row(a) - row(b)).abs()
}

pub spec fn share_diagonal(a: Square, b: Square) -> Bool {
  opaque
  a != b and rows_apart(a, b) == (column(a) - column(b)).abs()
}

pub spec fn lies_between(a: Square, square: Square, b: Square) -> Bool {
  opaque
  share_diagonal(a, b)
    and share_diagonal(a, square)
    and share_diagonal(square, b)
    and (row(a) < row(square) < row(b) or row(b) < row(square) < row(a))
}

pub spec fn has_piece(position: Position, side: Side, square: Square) -> Bool {
  match position.piece_on(square) {
    :empty => false
    :white_man | :white_king => side == :white
    :black_man | :black_king => side == :black
  }
}

pub spec fn has_opponent(position: Position, square: Square) -> Bool {
  position.piece_on(square) != :empty and not has_piece(position, position.turn, square)
}

pub spec fn has_king(position: Position, square: Square) -> Bool {
  position.piece_on(square) is :white_king | :black_king
}

// A man steps one square forward, and a king flies any distance over empty squares.
pub spec fn is_step(position: Position, move: Move) -> Bool {
  forward = if position.turn == :white { -1 } else { 1 }
  has_piece(position, position.turn, move.from)
    and move.via.is_empty()
    and share_diagonal(move.from, move.to)
    and (has_king(position, move.from) or row(move.to) == row(move.from) + forward)
    and position.piece_on(move.to) == :empty
    and every square: Square {
      if lies_between(move.from, square, move.to) { position.piece_on(square) == :empty }
    }
}

// Where a piece stands once it has gone from `from` through each of `stops`.
pub spec fn end_of(from: Square, stops: [Square]) -> Square { stops.last() else from }

pub spec fn passes_over(from: Square, stops: [Square], square: Square) -> Bool {
  last = stops.last() else return false
  earlier = stops[..stops.size - 1]
  passes_over(from, earlier, square) or lies_between(end_of(from, earlier), square, last)
}

// The piece that moves has left `from`. Those that it jumps stay in its way until it has finished.
pub spec fn is_free(position: Position, from: Square, square: Square) -> Bool {
  square == from or position.piece_on(square) == :empty
}

// The piece from `from`, now on `at`, jumps one of its opponent's, forward or backward. A man jumps
// its neighbor and lands just behind, while a king may fly over free squares on both sides.
pub spec fn is_jump(
  position: Position,
  from: Square,
  at: Square,
  victim: Square,
  to: Square,
) -> Bool {
  opaque
  lies_between(at, victim, to)
    and has_opponent(position, victim)
    and (has_king(position, from) or rows_apart(at, to) == 2)
    and is_free(position, from, to)
    and every square: Square {
      if lies_between(at, square, to) and square != victim { is_free(position, from, square) }
    }
}

// After its earlier stops, the piece can reach `to` by jumping a piece that it hasn't jumped yet.
pub spec fn can_jump_to(position: Position, from: Square, earlier: [Square], to: Square) -> Bool {
  any victim: Square {
    is_jump(position, from, end_of(from, earlier), victim, to)
      and not passes_over(from, earlier, victim)
  }
}

pub spec fn is_chain(position: Position, from: Square, stops: [Square]) -> Bool {
  last = stops.last() else return has_piece(position, position.turn, from)
  earlier = stops[..stops.size - 1]
  is_chain(position, from, earlier) and can_jump_to(position, from, earlier, last)
}

pub spec fn is_capture(position: Position, move: Move) -> Bool {
  opaque
  is_chain(position, move.from, move.via + [move.to])
}

// A capture is compulsory, and has to jump as many pieces as any can, whether they're kings or men.
pub spec fn is_legal(position: Position, move: Move) -> Bool {
  opaque
  if is_capture(position, move) {
    every other: Move {
      if is_capture(position, other) { other.via.size <= move.via.size }
    }
  } else {
    is_step(position, move) and every other: Move { not is_capture(position, other) }
  }
}

// A move removes each of the opponent's pieces that it passes over.
pub spec fn removes(position: Position, move: Move, square: Square) -> Bool {
  has_opponent(position, square) and passes_over(move.from, move.via + [move.to], square)
}

// A man is crowned if it stops on its far row, and not if it only passes there.
pub spec fn arrives_as(piece: Piece, square: Square) -> Piece {
  match piece {
    :white_man if row(square) == 0 => :white_king
    :black_man if row(square) == 9 => :black_king
    else => piece
  }
}

// The piece arrives, its victims leave, no other piece is touched, and the turn passes.
pub spec fn leads_to(before: Position, move: Move, after: Position) -> Bool {
  opaque
  after.turn != before.turn and every square: Square {
    after.piece_on(square)
      == if square == move.to {
        arrives_as(before.piece_on(move.from), square)
      } else if square == move.from or removes(before, move, square) {
        :empty
      } else {
        before.piece_on(square)
      }
  }
}

// White begins, and each side has men on its first four rows.
claim board.opening.turn == :white and every square: Square {
  board.opening.piece_on(square)
    == if row(square) < 4 { :black_man } else if row(square) > 5 { :white_man } else { :empty }
}
