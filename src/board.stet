// The board, and the pieces that stand on it.
//
// The dark squares are numbered from Black's side. Black's men move down, and White's move up.
//
//        1     2     3     4     5
//     6     7     8     9    10
//       11    12    13    14    15
//                  ...
//    46    47    48    49    50

pub type Square = Int where 1 <= it <= 50

// A set of squares, in which bit n stands for square n.
pub type Squares = u64

pub fn only(square: Square) -> Squares { u64(1) << square }

pub fn has(squares: Squares, square: Square) -> Bool { (squares & only(square)) != 0 }

// Visits a set's squares, from the lowest number up.
pub fn members(squares: Squares) -> Members { Members { left: squares } }

pub type Members { pub readonly left: Squares }

pub Members is Iterator {
  fn next(edit self) -> Square? {
    claim every square: Square {
      has(old @left, square) == (has(@left, square) or result == square)
    }

    claim if result is not none { @left < old @left }

    if @left == 0 { return none }
    square = Square.of(@left.trailing_zeros()) else panic("a set holds only the board's squares")
    @left &= @left - 1
    square
  }
}

const whole_board: Squares = (1 << 51) - 2
const top_row: Squares = 0b11111 << 1
const bottom_row: Squares = 0b11111 << 46

pub proof fn same_members(a: Squares, b: Squares) {
  require ((a | b) & ~whole_board) == 0
  claim (a == b) == every square in 1..=50 { has(a, square) == has(b, square) } by bits
}

pub type Side = white | black

pub fn Side.opponent(self) -> Side {
  if self == :white { :black } else { :white }
}

pub fn Side.crowning_row(self) -> Squares {
  if self == :white { top_row } else { bottom_row }
}

pub type Piece = empty | white_man | white_king | black_man | black_king

// Where the pieces stand, and whose turn it is. In each set, bit n stands for square n.
pub data Position { white: Squares, black: Squares, kings: Squares, turn: Side }
  where is_possible(white, black, kings)

// Each piece has a square of its own, and a man that stopped on its far row has been crowned.
pub fn is_possible(white: Squares, black: Squares, kings: Squares) -> Bool {
  must_be_kings = (white & top_row) | (black & bottom_row)
  (white & black) == 0
    and ((white | black) & ~whole_board) == 0
    and (kings & ~(white | black)) == 0
    and (must_be_kings & ~kings) == 0
}

pub const opening = Position { white: 0xfffff << 31, black: 0xfffff << 1, kings: 0, turn: :white }

pub fn Position.pieces(self, side: Side) -> Squares {
  if side == :white { @white } else { @black }
}

// Returns what stands on a square.
export fn Position.piece_on(self, square: Square) -> Piece {
  is_king = has(@kings, square)
  if has(@white, square) {
    return if is_king { :white_king } else { :white_man }
  }

  if has(@black, square) {
    return if is_king { :black_king } else { :black_man }
  }

  :empty
}

pub table Direction | rows: Int | columns: Int {
  up_left           | -1        | -1
  up_right          | -1        | 1
  down_left         | 1         | -1
  down_right        | 1         | 1
}

// Returns the next square along a diagonal, or none at the edge of the board.
pub fn neighbor(square: Square, direction: Direction) -> Square? {
  neighbors[square][Int(direction)]
}

// Returns the squares that a piece passes over between two others on the same diagonal.
pub fn between(from: Square, to: Square) -> Squares { squares_between[from][to] }

const neighbors = tabulate_neighbors()
const squares_between = tabulate_between()

fn tabulate_neighbors() -> [[Square?; 4]; 51] {
  var found: [[Square?; 4]; 51] = [[none; 4]; 51]
  for square in 1..=50 {
    row = (square - 1) / 5
    column = (square - 1) % 5 * 2 + (row + 1) % 2
    for direction in Direction.all {
      (next_row, next_column) = (row + direction.rows, column + direction.columns)
      if 0 <= next_row < 10 and 0 <= next_column < 10 {
        found[square][Int(direction)] = next_row * 5 + next_column / 2 + 1
      }
    }
  }

  found
}

fn tabulate_between() -> [[Squares; 51]; 51] {
  var found: [[Squares; 51]; 51] = [[0; 51]; 51]
  for from in 1..=50 {
    for direction in Direction.all {
      var passed: Squares = 0, at: Square = from
      while neighbor(at, direction) is some(to) {
        found[from][to] = passed
        passed |= only(to)
        at = to
      }
    }
  }

  found
}
