import ./samples { position }

fn advice(setup: Str, from: Square, to: Square) -> Text {
  illegal(position(setup), Notation { from, to, is_capture: false })
}

expect advice("W:W32:B28,19", 32, 27) == "32-27 is illegal: White has to play 32x23x14"
expect advice("W:W32:B1", 32, 37) == "32-37 is illegal: that piece can play 32-27 or 32-28"
expect advice("B:W32:B1", 32, 28) == "32-28 is illegal: Black is to move, and has no piece on 32"
expect advice("W:W41,46:B1", 46, 41) == "46-41 is illegal: the piece on 46 is blocked"
expect advice("B:W32:B", 1, 7) == "1-7 is illegal: Black has no move left"

test "each different capture is offered once" {
  written = Notation { from: 47, to: 36, is_capture: true }
  expect ambiguous(position("W:WK47:B14,19,29,31,42"), written)
    == "47x36 is ambiguous: write 47x38x24x13x36 or 47x38x20x9x36"
}
