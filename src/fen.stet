// A position as text, such as "W:W31-35,K47:B1,2,K9". That's the side to move and then each side's
// squares, with a K before a king's.

import ./board { Position, Side, Square, Squares }

// Returns none if the text is malformed, or no board could look like that.
pub fn parse(text: Str) -> Position? {
  [turn, first, second] = text.trim().trim_suffix(".").split(':').list() else return none
  a = try parse_army(first.trim())
  b = try parse_army(second.trim())
  if a.side == b.side { return none }

  (white, black) = if a.side == :white { (a.pieces, b.pieces) } else { (b.pieces, a.pieces) }
  kings = a.kings | b.kings
  if not board.is_possible(white, black, kings) { return none }
  Position { white, black, kings, turn: try parse_side(turn.trim()) }
}

type Army { side: Side, pieces: Squares = 0, kings: Squares = 0 }

fn parse_army(text: Str) -> Army? {
  var army = Army { side: try parse_side(try text.slice(0, 1)) }
  list = try text.slice(1, text.size)
  if list.is_blank() { return army }

  for entry in list.split(',') {
    squares = try parse_range(entry.trim().trim_prefix("K"))
    if (army.pieces & squares) != 0 { return none }
    army.pieces |= squares
    if entry.trim().starts_with("K") { army.kings |= squares }
  }

  army
}

// Reads "31" or "31-35".
fn parse_range(text: Str) -> Squares? {
  (from, to) = text.cut('-')
  first = try parse_square(from)
  last = try parse_square(to else from)
  if first > last { return none }

  var squares: Squares = 0
  for square in first..=last { squares |= board.only(square) }
  squares
}

fn parse_square(text: Str) -> Square? { Square.of(try text.trim().parse_digits(10)) }

table parse_side(letter: Str) -> Side? {
  "W"  => :white
  "B"  => :black
  else => none
}

pub fn to_fen(position: Position) -> Text {
  turn = if position.turn == :white { "W" } else { "B" }
  white = list_pieces(position.white, position.kings)
  black = list_pieces(position.black, position.kings)
  "{turn}:W{white}:B{black}"
}

fn list_pieces(pieces: Squares, kings: Squares) -> Text {
  board.members(pieces).map(at => if board.has(kings, at) { "K{at}" } else { "{at}" }).join(",")
}
