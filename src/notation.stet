// Turns a written move into the legal move that it means, and back.

import ./board { Position, Square }
import ./moves { Move, captured, legal_moves }

// A move as it's written. `via` has the stops that the writer gave, which may be all, some or none
// of them.
pub data Notation { from: Square, via: List<Square> = [], to: Square, is_capture: Bool }

pub Notation is Shown {
  fn text(self) -> Text {
    separator = if @is_capture { "x" } else { "-" }
    var text = "{@from}"
    for stop in @via { text.add("{separator}{stop}") }
    text.add("{separator}{@to}")
    text
  }
}

pub type Refusal = illegal | ambiguous

// Returns the legal move that was meant. If several routes have its effect, it returns the first of
// them whichever was typed, so that the same game always gives the same clean score.
pub fn resolve(position: Position, written: Notation) -> Move fails Refusal {
  spec allowed = legal_moves(position)

  claim if succeeds { allowed.has(result) }
  claim if succeeds { result.from == written.from and result.to == written.to }

  // It never guesses, and it only refuses a move that's illegal or unclear.
  claim if succeeds {
    every move in allowed {
      if fits(position, move, written) { is_same_play(position, move, result) }
    }
  }

  claim (fails Refusal.illegal) == not allowed.any(move => fits(position, move, written))
  claim (fails Refusal.ambiguous) == any a in allowed {
    any b in allowed {
      fits(position, a, written) and fits(position, b, written) and not is_same_play(position, a, b)
    }
  }

  legal = legal_moves(position)
  meant = legal.first_where(move => fits(position, move, written)) else fail :illegal
  if legal.any(move => fits(position, move, written) and not is_same_play(position, move, meant)) {
    fail :ambiguous
  }

  legal.first_where(move => is_same_play(position, move, meant)) else panic("`meant` is legal")
}

// Writes a legal move by its endpoints, or by its whole route if those could mean another capture.
pub fn notate(position: Position, move: Move) -> Notation {
  claim result.from == move.from and result.to == move.to
  claim result.is_capture == (captured(position, move) != 0)

  spec is_needed = result.is_capture and any other in legal_moves(position) {
    other.from == move.from
      and other.to == move.to
      and captured(position, other) != captured(position, move)
  }

  claim result.via == if is_needed { move.via } else { [] }

  full = in_full(position, move)
  if full.is_capture and has_rival(position, move) { full } else { Notation { ..full, via: [] } }
}

pub fn in_full(position: Position, move: Move) -> Notation {
  Notation {
    from: move.from,
    via: move.via,
    to: move.to,
    is_capture: captured(position, move) != 0,
  }
}

fn has_rival(position: Position, move: Move) -> Bool {
  legal_moves(position).any(other => {
    other.from == move.from and other.to == move.to and not is_same_play(position, other, move)
  })
}

// Two routes are the same play if they take one piece to one square and remove the same pieces.
pub fn is_same_play(position: Position, a: Move, b: Move) -> Bool {
  a.from == b.from and a.to == b.to and captured(position, a) == captured(position, b)
}

// A dash doesn't stand for a capture, nor a cross for a plain move. A typist who writes one for the
// other is seeing another position, so an earlier move was probably mistyped.
pub fn fits(position: Position, move: Move, written: Notation) -> Bool {
  move.from == written.from
    and move.to == written.to
    and written.is_capture == (captured(position, move) != 0)
    and visits_in_order(move.via, written.via)
}

fn visits_in_order(route: [Square], stops: [Square]) -> Bool {
  claim if stops.is_empty() { result }
  claim if stops.size == route.size { result == (stops == route) }

  var reached = 0
  for square in route {
    if reached < stops.size and stops[reached] == square { reached += 1 }
  }

  reached == stops.size
}
