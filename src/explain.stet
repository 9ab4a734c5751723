// Tells a typist why a move was refused, and what could have been meant.

import ./board { Position, Square, Squares }
import ./moves { Move }
import ./notation { Notation }

pub fn illegal(position: Position, written: Notation) -> Text {
  side = if position.turn == :white { "White" } else { "Black" }
  legal = moves.legal_moves(position)
  first = legal.first() else return "{written} is illegal: {side} has no move left"
  own = legal.filter(move => move.from == written.from)

  advice = if moves.captured(position, first) != 0 {
    "{side} has to play {choices(position, legal)}"
  } else if not board.has(position.pieces(position.turn), written.from) {
    "{side} is to move, and has no piece on {written.from}"
  } else if own.is_empty() {
    "the piece on {written.from} is blocked"
  } else {
    "that piece can play {choices(position, own)}"
  }

  "{written} is illegal: {advice}"
}

pub fn ambiguous(position: Position, written: Notation) -> Text {
  fitting = moves.legal_moves(position).filter(move => notation.fits(position, move, written))
  "{written} is ambiguous: write {choices(position, fitting)}"
}

// Lists one whole route for each different play.
fn choices(position: Position, candidates: [Move]) -> Text {
  var routes = Map<(Square, Square, Squares), Text>()
  for move in candidates {
    play = (move.from, move.to, moves.captured(position, move))
    if not routes.has(play) { routes[play] = "{notation.in_full(position, move)}" }
  }

  routes.values().join(" or ")
}
