// Turns a written move into the legal move that it means, and back.

import ./board { Position, Square }
import ./moves { Move, captured, legal_moves }
import ./rules { is_legal }
import ./score

// A move as it's written. `via` has the stops that the writer gave, which may be all, some or none
// of them.
pub data Notation { from: Square, via: List<Square> = [], to: Square, is_capture: Bool }

pub Notation is Shown {
  fn text(self) -> Text {
    claim result == score.of_squares(@from, @via + [@to], @is_capture)

    separator = if @is_capture { "x" } else { "-" }
    var text = "{@from}"
    for _done, stop in @via {
      invariant text == score.of_squares(@from, @via[.._done], @is_capture)

      text.add("{separator}{stop}")
    }

    text.add("{separator}{@to}")
    text
  }
}

pub type Refusal = illegal | ambiguous

// The move is legal, and what's written could stand for it. The claims judge the code by this and
// the spec functions below, so the code mustn't share anything with them.
pub spec fn is_reading(position: Position, written: Notation, move: Move) -> Bool {
  opaque
  is_legal(position, move)
    and move.from == written.from
    and move.to == written.to
    and written.is_capture == rules.is_capture(position, move)
    and abbreviates(written.via, move.via)
}

// Leaving out some of a route's stops, or none or all of them, gives `stops`.
pub spec fn abbreviates(stops: [Square], route: [Square]) -> Bool {
  claim if stops.is_empty() { result }
  claim if stops.size >= route.size { result == (stops == route) }

  last = route.last() else return stops.is_empty()
  earlier = route[..route.size - 1]
  abbreviates(stops, earlier)
    or (stops.last() == last and abbreviates(stops[..stops.size - 1], earlier))
}

pub spec fn remove_the_same(position: Position, a: Move, b: Move) -> Bool {
  opaque
  every square: Square {
    rules.removes(position, a, square) == rules.removes(position, b, square)
  }
}

// What's written could stand for two legal moves that remove different pieces.
pub spec fn is_ambiguous(position: Position, written: Notation) -> Bool {
  any a: Move {
    any b: Move {
      is_reading(position, written, a)
        and is_reading(position, written, b)
        and not remove_the_same(position, a, b)
    }
  }
}

// Returns the legal move that was meant. If several routes have its effect, it returns the first of
// them whichever was typed, so that the same game always gives the same clean score.
pub fn resolve(position: Position, written: Notation) -> Move fails Refusal {
  claim if succeeds { is_legal(position, result) }
  claim if succeeds { result.from == written.from and result.to == written.to }

  // It never guesses, and it only refuses a move that's illegal or unclear.
  claim if succeeds {
    every move: Move {
      if is_reading(position, written, move) { remove_the_same(position, move, result) }
    }
  }

  claim (fails Refusal.illegal) == every move: Move { not is_reading(position, written, move) }
  claim (fails Refusal.ambiguous) == is_ambiguous(position, written)

  legal = legal_moves(position)
  meant = legal.first_where(move => fits(position, move, written)) else fail :illegal
  if legal.any(move => fits(position, move, written) and not is_same_play(position, move, meant)) {
    fail :ambiguous
  }

  legal.first_where(move => is_same_play(position, move, meant)) else panic("`meant` is legal")
}

// Another legal move has the same endpoints, and removes different pieces.
pub spec fn needs_route(position: Position, move: Move) -> Bool {
  any other: Move {
    is_legal(position, other)
      and other.from == move.from
      and other.to == move.to
      and not remove_the_same(position, other, move)
  }
}

// Writes a legal move by its endpoints, or by its whole route if those could mean another capture.
pub fn notate(position: Position, move: Move) -> Notation {
  claim result.from == move.from and result.to == move.to
  claim if is_legal(position, move) {
    result.is_capture == rules.is_capture(position, move)
      and result.via == if needs_route(position, move) { move.via } else { [] }
  }

  full = in_full(position, move)
  if full.is_capture and has_rival(position, move) { full } else { Notation { ..full, via: [] } }
}

pub fn in_full(position: Position, move: Move) -> Notation {
  claim result.from == move.from and result.via == move.via and result.to == move.to
  claim if is_legal(position, move) { result.is_capture == rules.is_capture(position, move) }

  Notation {
    from: move.from,
    via: move.via,
    to: move.to,
    is_capture: captured(position, move) != 0,
  }
}

fn has_rival(position: Position, move: Move) -> Bool {
  claim result == needs_route(position, move)

  legal_moves(position).any(other => {
    other.from == move.from and other.to == move.to and not is_same_play(position, other, move)
  })
}

// Two routes are the same play if they take one piece to one square and remove the same pieces.
pub fn is_same_play(position: Position, a: Move, b: Move) -> Bool {
  claim result == (a.from == b.from and a.to == b.to and remove_the_same(position, a, b))

  a.from == b.from and a.to == b.to and captured(position, a) == captured(position, b)
}

// A dash doesn't stand for a capture, nor a cross for a plain move. A typist who writes one for the
// other is seeing another position, so an earlier move was probably mistyped.
pub fn fits(position: Position, move: Move, written: Notation) -> Bool {
  claim if is_legal(position, move) { result == is_reading(position, written, move) }

  move.from == written.from
    and move.to == written.to
    and written.is_capture == (captured(position, move) != 0)
    and visits_in_order(move.via, written.via)
}

fn visits_in_order(route: [Square], stops: [Square]) -> Bool {
  claim result == abbreviates(stops, route)
  claim if stops.is_empty() { result }
  claim if stops.size == route.size { result == (stops == route) }

  var reached = 0
  for _done, square in route {
    invariant every count in 0..=stops.size {
      abbreviates(stops[..count], route[.._done]) == (count <= reached)
    }

    if reached < stops.size and stops[reached] == square { reached += 1 }
  }

  reached == stops.size
}
