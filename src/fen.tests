import ./samples { position, scattered, Placement }

expect parse("W:W31-50:B1-20") == board.opening
expect to_fen(position(" B : B K9, 01 - 2 : W K46-47 .")) == "B:WK46,K47:B1,2,K9"
expect to_fen(position("W:W:B")) == "W:W:B"

test "each square holds the piece that was named" {
  named = position("W:W6,K1:B45,K50")
  expect [6, 1, 45, 50, 28].map(square => named.piece_on(square))
    == [:white_man, :white_king, :black_man, :black_king, :empty]
}

test "malformed text is refused" {
  expect parse(each("", "W", "W:W31", "X:W31:B1", "W:W31:W32", "W:W31:B1:B2", "W:é:B1")) is none
}

test "a list needs squares that are on the board" {
  expect parse("W:W{each("0", "51", "35-31", "31,", "K", "+31", "9".repeat(30))}:B1") is none
}

test "an impossible board is refused" {
  expect parse(each("W:W28:B28", "W:W28,K28:B1", "W:W3:B20", "W:W30:B48")) is none
}

test "a written position reads back" (placements: List<Placement>, turn: Side) {
  original = scattered(placements, turn)
  expect parse(to_fen(original)) == original
}
