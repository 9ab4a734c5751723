// Finds the legal moves, and plays them. The claims hold this code to rules.stet.

part search_proof

import ./board { Direction, Position, Side, Square, Squares }
import ./diagonals { heading, steps }
import ./rules

// The route that a piece takes. `via` has the squares where it lands between one jump and the next,
// so it's empty for a plain move and for a capture of one piece.
pub data Move { from: Square, via: List<Square> = [], to: Square }

// Returns every legal route. Several may have the same endpoints and remove the same pieces, and of
// those, one that lands just behind a piece comes before one that flies farther along the line.
pub fn legal_moves(position: Position) -> List<Move> {
  claim every move in result { rules.is_legal(position, move) }
  claim every move: Move {
    if rules.is_legal(position, move) { result.has(move) }
  }

  claim every move in result { is_playable(position, move) }
  claim every a in result {
    every b in result { a.via.size == b.via.size }
  }

  captures = longest_captures(position)
  if captures.is_empty() { plain_moves(position) } else { captures }
}

// A player moves one of their own pieces, and never puts it on top of another.
pub spec fn is_playable(position: Position, move: Move) -> Bool {
  others = (position.white | position.black) & ~board.only(move.from)
  board.has(position.pieces(position.turn), move.from) and not board.has(others, move.to)
}

// Returns the pieces that a legal move removes.
pub fn captured(position: Position, move: Move) -> Squares {
  claim (result & ~position.pieces(position.turn.opponent())) == 0
  claim every square: Square {
    board.has(result, square) == rules.removes(position, move, square)
  }

  claim if rules.is_legal(position, move) { (result != 0) == rules.is_capture(position, move) } by {
    only_captures_remove(position, move)
  }

  var passed: Squares = 0, at = move.from
  for _done, stop in move.via {
    invariant at == rules.end_of(move.from, move.via[.._done])
    invariant every square: Square {
      board.has(passed, square) == rules.passes_over(move.from, move.via[.._done], square)
    }

    // The table has the squares that the rules put between two others.
    proof diagonals.between_is_right(at, stop)
    passed |= board.between(at, stop)
    at = stop
  }

  proof diagonals.between_is_right(at, move.to)
  victims = (passed | board.between(at, move.to)) & position.pieces(position.turn.opponent())
  proof board.same_members(victims, 0)
  victims
}

// Returns the position after a legal move.
pub fn play(position: Position, move: Move) -> Position {
  proved require rules.is_legal(position, move)
  claim rules.leads_to(position, move, result)
  claim result.turn != position.turn

  // The piece arrives, its victims leave, and no other piece is touched.
  spec victims = captured(position, move)
  claim board.has(result.pieces(position.turn), move.to)
  claim every square: Square {
    if square != move.to {
      is_vacated = square == move.from or board.has(victims, square)
      result.piece_on(square) == if is_vacated { :empty } else { position.piece_on(square) }
    }
  }

  proof legal_is_playable(position, move)

  side = position.turn
  (from, to) = (board.only(move.from), board.only(move.to))
  removed = captured(position, move)
  own = (position.pieces(side) & ~from) | to
  others = position.pieces(side.opponent()) & ~removed

  // A man is crowned only where it stops, and not where it passes during a capture.
  ends_as_king = board.has(position.kings, move.from) or board.has(side.crowning_row(), move.to)
  kings = (position.kings & ~from & ~removed) | (if ends_as_king { to } else { 0 })

  (white, black) = if side == :white { (own, others) } else { (others, own) }

  // Alone, the board's `where` takes a long search to prove.
  proof stays_possible(position, from, to, removed, ends_as_king)
  Position { white, black, kings, turn: side.opponent() }
}

fn plain_moves(position: Position) -> List<Move> {
  claim every move in result { is_playable(position, move) and move.via.is_empty() }
  claim every move in result { rules.is_step(position, move) }
  claim every move: Move {
    if rules.is_step(position, move) { result.has(move) }
  }

  var found = List<Move>()
  for from in board.members(position.pieces(position.turn)) {
    spec left = _rest.left

    decreases left
    invariant (_rest.left & ~position.pieces(position.turn)) == 0
    invariant every move in found { rules.is_step(position, move) }
    invariant every move: Move {
      if rules.is_step(position, move) and not board.has(_rest.left, move.from) { found.has(move) }
    }

    for _done, direction in Direction.all {
      invariant every move: Move {
        if rules.is_step(position, move)
            and move.from == from
            and Int(heading(from, move.to)) < _done {
          found.has(move)
        }
      }

      add_steps(position, from, direction, edit found)
    }
  }

  found
}

// Adds one piece's plain moves in one direction.
fn add_steps(position: Position, from: Square, direction: Direction, edit found: List<Move>) {
  proved require rules.has_piece(position, position.turn, from)
  claim every move in found { (old found).has(move) or rules.is_step(position, move) }
  claim every move in old found { found.has(move) }
  claim every move: Move {
    if rules.is_step(position, move) and move.from == from and heading(from, move.to) == direction {
      found.has(move)
    }
  }

  is_king = board.has(position.kings, from)
  prove every move: Move {
    if rules.is_step(position, move) and move.from == from and heading(from, move.to) == direction {
      steps(from, direction, move.to) > 0
    }
  }

  if not is_king and not is_forward(direction, position.turn) { return }

  occupied = position.white | position.black
  var at = from
  while board.neighbor(at, direction) is some(to) and not board.has(occupied, to) {
    decreases 9 - steps(from, direction, at)
    invariant steps(from, direction, at) >= 0 and (is_king or at == from)
    invariant every square: Square {
      if 0 < steps(from, direction, square) <= steps(from, direction, at) {
        position.piece_on(square) == :empty
      }
    }

    invariant every move in found { (old found).has(move) or rules.is_step(position, move) }
    invariant every move: Move {
      if move.from == from
          and move.via.is_empty()
          and 0 < steps(from, direction, move.to) <= steps(from, direction, at) {
        found.has(move)
      }
    }

    proof diagonals.neighbor_is_next(from, direction, at)
    prove rules.is_step(position, Move { from, to })
    found.push(Move { from, to })
    if not is_king { return }
    at = to
  }

  proof diagonals.neighbor_is_next(from, direction, at)
}

fn is_forward(direction: Direction, side: Side) -> Bool { (direction.rows < 0) == (side == :white) }

fn longest_captures(position: Position) -> List<Move> {
  claim every move in result {
    is_playable(position, move) and rules.is_capture(position, move)
  }

  claim every a in result {
    every b in result { a.via.size == b.via.size }
  }

  claim every move: Move {
    if rules.is_capture(position, move) {
      result.has(move) or (result.size > 0 and move.via.size < result[0].via.size)
    }
  }

  prove every move: Move {
    if rules.is_capture(position, move) { rules.has_piece(position, position.turn, move.from) }
  } by {
    chain_begins(position, move.from, move.via + [move.to], 0)
  }

  targets = position.pieces(position.turn.opponent())
  var longest = Longest {}, via = List<Square>()
  for from in board.members(position.pieces(position.turn)) {
    spec left = _rest.left

    decreases left
    invariant (_rest.left & ~position.pieces(position.turn)) == 0

    // All that it has found are captures, and it has tried each of the pieces that it has passed.
    invariant via.is_empty() and every move in longest.moves {
      is_playable(position, move) and rules.is_capture(position, move)
    }

    invariant every move: Move {
      if rules.is_capture(position, move) and not board.has(_rest.left, move.from) {
        longest.covers(move)
      }
    }

    obstacles = (position.white | position.black) & ~board.only(from)
    is_king = board.has(position.kings, from)
    jumper = Jumper { from, is_king, obstacles, position: proof_only(position) }
    jumper.search(from, targets, edit via, edit longest)
  }

  take longest.moves
}

// The longest captures that have been found so far. A king counts as one piece, as a man does.
type Longest { jumps: Size = 0, moves: List<Move> = [] }
  claim every move in @moves { move.via.size + 1 == @jumps }
  claim @moves.is_empty() == (@jumps == 0)

// The move is listed, or a longer one is.
spec fn Longest.covers(self, move: Move) -> Bool { @moves.has(move) or move.via.size + 1 < @jumps }

fn Longest.offer(edit self, from: Square, via: [Square], to: Square) {
  claim every move in @moves {
    (old @moves).has(move) or (move.from == from and move.via == via and move.to == to)
  }

  claim every move: Move {
    if (old self).covers(move) or (move.from == from and move.via == via and move.to == to) {
      @covers(move)
    }
  }

  jumps = via.size + 1
  if jumps < @jumps { return }
  if jumps > @jumps { self = Longest { jumps } }
  @moves.push(Move { from, via, to })
}

// A piece in the middle of a capture. It has left `from`, so it may cross that square or end there.
// The pieces that it jumps stay on the board until it has finished, so they remain obstacles.
type Jumper { from: Square, is_king: Bool, obstacles: Squares, position: ProofOnly<Position> }
  claim rules.has_piece(@position, @position.turn, @from)
  claim @is_king == rules.has_king(@position, @from)
  claim every square: Square {
    board.has(@obstacles, square) != rules.is_free(@position, @from, square)
  }

// Offers each way to go on from `at`. `targets` has the opponent's pieces that haven't been jumped
// yet.
// allow(deep-input): each level jumps another piece, and only 32 squares can be jumped
fn Jumper.search(
  self,
  at: Square,
  targets: Squares,
  edit via: List<Square>,
  edit longest: Longest,
) {
  decreases (targets, 1)
  proved require @has_reached(via, at, targets)
  claim via == old via and @adds_captures(old longest, longest)
  claim every move: Move {
    if @goes_on(old via, move) { longest.covers(move) }
  }

  for _done, direction in Direction.all {
    invariant via == old via and @adds_captures(old longest, longest)
    invariant every move: Move {
      if @goes_on(old via, move) and Int(heading(at, landing(move, old via))) < _done {
        longest.covers(move)
      }
    }

    @search_toward(direction, at, targets, edit via, edit longest)
  }
}

// Offers each of those ways whose next jump is in one direction.
fn Jumper.search_toward(
  self,
  direction: Direction,
  at: Square,
  targets: Squares,
  edit via: List<Square>,
  edit longest: Longest,
) {
  decreases (targets, 0)
  proved require @has_reached(via, at, targets)
  claim via == old via and @adds_captures(old longest, longest)
  claim every move: Move {
    if @goes_on(old via, move) and heading(at, landing(move, old via)) == direction {
      longest.covers(move)
    }
  }

  // Any capture that goes on from here jumps one of the targets next.
  spec path = via
  prove every move: Move {
    if @goes_on(path, move) {
      any victim: Square {
        board.has(targets, victim) and @can_jump(at, victim, landing(move, path))
      }
    }
  } by {
    next_jump_is_allowed(self, path, at, targets, move)
  }

  victim = @square_to_jump(at, direction) else return
  if not board.has(targets, victim) { return }
  prove rules.has_opponent(@position, victim)

  // In this direction that's `victim`, and it lands somewhere in the free run behind it.
  prove every move: Move {
    if @goes_on(path, move) and heading(at, landing(move, path)) == direction {
      @can_jump(at, victim, landing(move, path))
    }
  }

  prove every to: Square {
    if @can_jump(at, victim, to) {
      @is_clear(at, direction, victim, to)
        and steps(at, direction, to) > steps(at, direction, victim)
        and (@is_king or steps(at, direction, to) == 2)
    }
  } by {
    jump_is_clear(self, at, direction, victim, to)
  }

  var behind = victim
  while board.neighbor(behind, direction) is some(to) and not board.has(@obstacles, to) {
    decreases 9 - steps(at, direction, behind)
    invariant via == path and @adds_captures(old longest, longest)
    invariant @is_clear(at, direction, victim, behind)
      and steps(at, direction, behind) >= steps(at, direction, victim)
      and (@is_king or behind == victim)
    invariant every move: Move {
      if @goes_on(path, move)
          and steps(at, direction, victim)
            < steps(at, direction, landing(move, path))
            <= steps(at, direction, behind) {
        longest.covers(move)
      }
    }

    proof diagonals.neighbor_is_next(at, direction, behind)
    prove @is_clear(at, direction, victim, to)
    proof jump_is_clear(self, at, direction, victim, to)
    proof jump_extends_chain(self, path, at, targets, victim, to)
    longest.offer(@from, via, to)
    prove @adds_captures(old longest, longest)
    via.push(to)
    @search(to, targets & ~board.only(victim), edit via, edit longest)
    _ = via.pop()
    prove every move: Move {
      if @goes_on(path, move) and landing(move, path) == to { longest.covers(move) }
    } by {
      ends_or_goes_on(self, path, move)
    }

    if not @is_king { return }
    behind = to
  }

  proof diagonals.neighbor_is_next(at, direction, behind)
}

// A man can only jump its neighbor, and a king flies up to the first obstacle.
fn Jumper.square_to_jump(self, at: Square, direction: Direction) -> Square? {
  claim if result is some(found) {
    steps(at, direction, found) > 0
      and (@is_king or steps(at, direction, found) == 1)
      and @is_clear(at, direction, found, found)
  }

  claim every victim: Square {
    every to: Square {
      if @can_jump(at, victim, to) and heading(at, to) == direction { result == victim }
    }
  }

  prove every victim: Square {
    every to: Square {
      if @can_jump(at, victim, to) and heading(at, to) == direction {
        steps(at, direction, victim) > 0
          and (@is_king or steps(at, direction, victim) == 1)
          and board.has(@obstacles, victim)
          and @is_clear(at, direction, victim, victim)
      }
    }
  } by {
    jump_is_clear(self, at, direction, victim, to)
  }

  proof diagonals.neighbor_is_next(at, direction, at)
  var square = try board.neighbor(at, direction)
  while @is_king and not board.has(@obstacles, square) {
    decreases 9 - steps(at, direction, square)
    invariant @is_clear(at, direction, square, square)

    proof diagonals.neighbor_is_next(at, direction, square)
    square = try board.neighbor(square, direction)
  }

  square
}
