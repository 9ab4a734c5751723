// The board, and the pieces that stand on it.
//
// The dark squares are numbered from Black's side. Black's men move down, and White's move up.
//
//        1     2     3     4     5
//     6     7     8     9    10
//       11    12    13    14    15
//                  ...
//    46    47    48    49    50

pub type Square = Int where 1 <= it <= 50

// A set of squares, in which bit n stands for square n.
pub type Squares = u64

pub fn only(square: Square) -> Squares { u64(1) << square }

pub fn has(squares: Squares, square: Square) -> Bool { (squares & only(square)) != 0 }

const whole_board: Squares = (1 << 51) - 2
const top_row: Squares = 0b11111 << 1
const bottom_row: Squares = 0b11111 << 46

pub type Side = white | black

pub fn Side.opponent(self) -> Side {
  if self == :white { :black } else { :white }
}

pub fn Side.crowning_row(self) -> Squares {
  if self == :white { top_row } else { bottom_row }
}

pub type Piece = empty | white_man | white_king | black_man | black_king

// Where the pieces stand, and whose turn it is. In each set, bit n stands for square n.
pub data Position { white: Squares, black: Squares, kings: Squares, turn: Side }
  where is_possible(white, black, kings)

// Each piece has a square of its own, and a man that stopped on its far row has been crowned.
pub fn is_possible(white: Squares, black: Squares, kings: Squares) -> Bool {
  must_be_kings = (white & top_row) | (black & bottom_row)
  (white & black) == 0
    and ((white | black) & ~whole_board) == 0
    and (kings & ~(white | black)) == 0
    and (must_be_kings & ~kings) == 0
}

pub const opening = Position { white: 0xfffff << 31, black: 0xfffff << 1, kings: 0, turn: :white }

pub fn Position.pieces(self, side: Side) -> Squares {
  if side == :white { @white } else { @black }
}

// Returns what stands on a square.
export fn Position.piece_on(self, square: Square) -> Piece {
  is_king = has(@kings, square)
  if has(@white, square) {
    return if is_king { :white_king } else { :white_man }
  }

  if has(@black, square) {
    return if is_king { :black_king } else { :black_man }
  }

  :empty
}
