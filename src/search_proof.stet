// The terms and lemmas by which moves.stet is proved to follow the rules.

part of moves

spec fn Jumper.can_jump(self, at: Square, victim: Square, to: Square) -> Bool {
  rules.is_jump(@position, @from, at, victim, to)
}

// Nothing but the victim is in its way along a diagonal, up to and including `last`.
spec fn Jumper.is_clear(
  self,
  at: Square,
  direction: Direction,
  victim: Square,
  last: Square,
) -> Bool {
  every square: Square {
    if 0 < steps(at, direction, square) <= steps(at, direction, last) and square != victim {
      not board.has(@obstacles, square)
    }
  }
}

// It has jumped its way through `via` to `at`, and `targets` has the pieces that it may still jump.
spec fn Jumper.has_reached(self, via: [Square], at: Square, targets: Squares) -> Bool {
  opaque
  rules.is_chain(@position, @from, via)
    and at == rules.end_of(@from, via)
    and every square: Square {
      board.has(targets, square)
        == (rules.has_opponent(@position, square) and not rules.passes_over(@from, via, square))
    }
}

// The move is one of its captures, and goes on from `via`.
spec fn Jumper.goes_on(self, via: [Square], move: Move) -> Bool {
  opaque
  rules.is_capture(@position, move) and move.from == @from and via.is_prefix_of(move.via)
}

// Where such a move lands next.
spec fn landing(move: Move, via: [Square]) -> Square {
  opaque
  move.via.get(via.size) else move.to
}

// Only its own captures have been added, and a move has only been dropped for a longer one.
spec fn Jumper.adds_captures(self, before: Longest, after: Longest) -> Bool {
  (every move in after.moves {
    before.moves.has(move)
      or (move.from == @from
        and not board.has(@obstacles, move.to)
        and rules.is_capture(@position, move))
  })
    and every move: Move {
      if before.covers(move) { after.covers(move) }
    }
}

// The first few jumps of a chain are a chain too.
proof fn chain_begins(position: Position, from: Square, stops: [Square], count: Int) {
  require 0 <= count <= stops.size
  claim if rules.is_chain(position, from, stops) { rules.is_chain(position, from, stops[..count]) }

  if count < stops.size { chain_begins(position, from, stops[..stops.size - 1], count) }
}

proof fn next_jump_is_allowed(
  jumper: Jumper,
  via: [Square],
  at: Square,
  targets: Squares,
  move: Move,
) {
  require jumper.has_reached(via, at, targets), jumper.goes_on(via, move)
  claim any victim: Square {
    board.has(targets, victim) and jumper.can_jump(at, victim, landing(move, via))
  }

  stops = move.via + [move.to]
  chain_begins(jumper.position, jumper.from, stops, via.size + 1)
}

proof fn ends_or_goes_on(jumper: Jumper, via: [Square], move: Move) {
  require jumper.goes_on(via, move)
  claim move.from == jumper.from
  claim (move.via == via and move.to == landing(move, via))
    or jumper.goes_on(via + [landing(move, via)], move)
}

// What the rules ask of a jump, in steps along its diagonal.
proof fn jump_is_clear(
  jumper: Jumper,
  at: Square,
  direction: Direction,
  victim: Square,
  to: Square,
) {
  claim (jumper.can_jump(at, victim, to)
      and (heading(at, to) == direction or steps(at, direction, victim) > 0))
    == (0 < steps(at, direction, victim) < steps(at, direction, to)
      and rules.has_opponent(jumper.position, victim)
      and (jumper.is_king or steps(at, direction, to) == 2)
      and jumper.is_clear(at, direction, victim, to))
}

proof fn jump_extends_chain(
  jumper: Jumper,
  via: [Square],
  at: Square,
  targets: Squares,
  victim: Square,
  to: Square,
) {
  require jumper.has_reached(via, at, targets),
    board.has(targets, victim),
    jumper.can_jump(at, victim, to)
  claim jumper.has_reached(via + [to], to, targets & ~board.only(victim))
  claim every move: Move {
    if move.from == jumper.from and move.via == via and move.to == to {
      rules.is_capture(jumper.position, move)
    }
  }
}

proof fn only_captures_remove(position: Position, move: Move) {
  require rules.is_legal(position, move)
  claim rules.is_capture(position, move)
    == any square: Square { rules.removes(position, move, square) }

  if rules.is_capture(position, move) {
    prove rules.can_jump_to(position, move.from, move.via, move.to)
  }
}

proof fn legal_is_playable(position: Position, move: Move) {
  require rules.is_legal(position, move)
  claim is_playable(position, move)

  chain_begins(position, move.from, move.via + [move.to], 0)
  if rules.is_capture(position, move) {
    prove rules.can_jump_to(position, move.from, move.via, move.to)
  }
}

proof fn stays_possible(
  position: Position,
  from: Squares,
  to: Squares,
  removed: Squares,
  ends_as_king: Bool,
) {
  spec side = position.turn
  spec own = (position.pieces(side) & ~from) | to
  spec others = position.pieces(side.opponent()) & ~removed
  spec kings = (position.kings & ~from & ~removed) | (if ends_as_king { to } else { 0 })

  require (from & ~position.pieces(side)) == 0, (removed & ~position.pieces(side.opponent())) == 0
  require (to & position.pieces(side.opponent())) == 0, (to & 1) == 0, (to >> 51) == 0
  require ends_as_king or (to & side.crowning_row()) == 0

  claim if side == :white {
    board.is_possible(own, others, kings)
  } else {
    board.is_possible(others, own, kings)
  } by bits
}
