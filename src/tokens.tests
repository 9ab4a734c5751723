fn scan(text: [u8]) -> List<Token> {
  var scanner = Scanner.new(text, 0), found = List<Token>()
  loop {
    token = scanner.next_token()
    if token is :end { return found }
    found.push(token)
  }
}

test "a move's number may have any dots after it" {
  expect scan(each("12.", "12 . ")) == [:number(12)]
  expect scan(each("12...", "12. ...", "12 …", "12.…")) == [:reply_number(12)]
}

test "a move may be typed in several ways" {
  expect scan(each("1-7", "01-07", "1- 7", "1 – 7", "\u{feff}1-7\r\n"))
    == [:move(Notation { from: 1, to: 7, is_capture: false })]

  expect scan(each("32x23x14", "32 X 23 × 14"))
    == [:move(Notation { from: 32, via: [23], to: 14, is_capture: true })]
}

test "a result isn't taken for a move, nor a move for a result" {
  expect scan(each("2-0", "1-0", "2 - 0")) == [:outcome(:white_won)]
  expect scan(each("0-2", "0-1")) == [:outcome(:black_won)]
  expect scan(each("1-1", "1/2-1/2")) == [:outcome(:drawn)]
  expect scan("0-0 *") == [:outcome(:both_lost), :outcome(:unknown)]
  expect scan("1-12") == [:move(Notation { from: 1, to: 12, is_capture: false })]
}

test "marks, brackets and comments" {
  expect scan("!?\u{a0}! $14 (?)()")
    == [:mark("!?"), :mark("!"), :mark("$14"), :mark("(?)"), :open, :close]

  expect scan("\{ à (voir)\n} %a}\r\n;b")
    == [:comment(" à (voir)\n"), :comment("a}"), :comment("b")]
}

test "a tag's value may have escapes" {
  expect scan(`[ Event  "\"Thiès\" a\b\\" ]`)
    == [:tag(Tag { name: "Event", value: `"Thiès" a\b\` })]
}

test "what isn't a token is refused" {
  text = each("32", "32-", "32-51", "0x5", "32x23x", "32-28x19", "$", "\{open", "}", "oui")
  expect scan(text) fails Problem { reason: :syntax, .. }
}

test "a malformed tag is refused" {
  text = each("[", `["a"]`, "[A]", `[A "b]`, `[A "b"`, "[A \"b\nc\"]", "[A \"b\rc\"]")
  expect scan(text) fails Problem { reason: :syntax, .. }
}

expect scan("9".repeat(30) + ".") fails Problem { reason: :wrong_number, .. }
expect scan(concat(["\{Thi", [0xe8], "s}"])) fails Problem { reason: :encoding, .. }

test "a problem's column counts characters" {
  expect scan("1. 32-28\r\n\{été} 19-53") fails Problem { line: 2, column: 7, .. }
}

test "each kind of line end counts once" {
  line_end = each("\n", "\r\n", "\r")
  expect scan("32-28 %a{line_end}{line_end} 19-53") fails Problem { line: 3, column: 2, .. }
}

test "a scanner that begins at a known place counts in the whole text" {
  text = "a\r\né\rb\n é  19-53"
  var scanner = Scanner.from_place(text, Place().moved_to(text, each(11..=13)))
  expect scanner.next_token() fails Problem { line: 4, column: 5, .. }
}

test "counting in two steps gives the same place, even from inside a line end or a character" {
  text = "a\r\né\r\r\n\n…b"
  midway = Place().moved_to(text, each(0..=text.size))
  expect midway.moved_to(text, text.size) == Place().moved_to(text, text.size)
}
