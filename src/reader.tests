import ./fen
import ./moves { Move }

test "the moves are replayed, and a short capture gets its route" {
  replayed = read_game("1. 33-28 18-23 2. 31-27 23-29 3. 34x23 17-22 4. 27x18 13x33")
  plies = replayed.all_plies()
  expect plies.map(ply => ply.number) == [1, 1, 2, 2, 3, 3, 4, 4]
  expect plies[7].move == Move { from: 13, via: [22], to: 33 }
  expect board.members(plies[7].captured).list() == [18, 28]
  expect plies[7].after == fen.parse("W:W23,32,35-50:B1-12,14-16,19,20,33")
}

test "marks and comments keep their places" {
  expect read_game("\{a} 1. 32-28! \{b} 1... 19-23").all_items()
    == [:comment("a"), :ply(0), :mark("!"), :comment("b"), :ply(1)]

  expect read_game("! 1. 32-28") fails Problem { reason: :syntax, .. }
}

test "an illegal move is refused where it stands" {
  expect read_game("1. 32-28 19-23\n2. 31-27") fails Problem {
    reason: :illegal_move,
    line: 2,
    column: 4,
    message: "31-27 is illegal: White has to play 28x19",
  }
}

test "numbers may be left out, but mustn't be wrong" {
  expect read_game("32-28 19-23 28x19") == read_game("1.32-28 1...19-23 2.28x19")
  text = each("2. 32-28", "1. 32-28 2. 19-23", "1. 32-28 19-23 3. 28x19")
  expect read_game(text) fails Problem { reason: :wrong_number, .. }
}

test "a variation replaces the move before it, and the outer line then goes on" {
  replayed = read_game("1. 32-28 (1. 33-29) (1. 31-27 19-23 (1... 17-21) 2. 33-28) 19-23 2. 28x19")
  plies = replayed.all_plies()
  expect plies.map(ply => ply.previous) == [none, none, none, 2, 2, 3, 0, 6]
  expect plies.map(ply => ply.depth) == [0, 1, 1, 1, 2, 1, 0, 0]
  expect plies.map(ply => ply.number) == [1, 1, 1, 1, 1, 2, 1, 2]
  expect plies[5].after == fen.parse("B:W27,28,32,34-50:B1-18,20,23")
  expect plies[7].after == fen.parse("B:W19,31,33-50:B1-18,20")
}

test "a variation's moves have to be legal in its own position" {
  text = each("32-28 (19-23)", "32-28 19-23 (18-22 28x19)", "32-28 (31-27) 19-23 27-22")
  expect read_game(text) fails Problem { reason: :illegal_move, .. }
}

test "a misplaced bracket is refused" {
  text = each("(32-28)", "32-28)", "32-28 ()", "32-28 ((31-27))", "32-28 (! 31-27)")
  expect read_game(text) fails Problem { reason: :syntax, .. }
  expect read_game("32-28 (31-27 (33-28)") fails Problem { reason: :syntax, column: 7, .. }
}
