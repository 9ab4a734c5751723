// The search for where reading resumes. tests/sifting.tests sifts whole collections.

// Returns what's left of a text at the first likely game.
fn after_damage(text: Str) -> Text {
  var scanner = Scanner.new(text, 0)
  skip_to_likely_game(edit scanner)
  text.bytes[scanner.at..].utf8_lossy()
}

test "a likely game begins with a [ that's first on its line, below a blank line" {
  gap = each("\n\n", "\r\n\r\n", "\r\r", " \n\n\n\t", "\n\u{a0}\u{202f}\n\u{feff}")
  expect after_damage("x{gap}[B") == "[B"
}

test "no other [ begins a likely game" {
  before = each("x ", "x\n", "x\r\n", "x\n.\n", "x\n\n.", "x\n%\n", "x\n\n\{a} ", "x\n\n\{a}\n")
  expect after_damage("{before}[A x\n\n[B") == "[B"
}

test "a likely game doesn't come after a line that ends with ]" {
  line = each(`[A "1"]`, "x]", "% see [1]") + each("", " \t", "\u{a0}")
  expect after_damage("{line}\n\n\n[A x\n\n[B") == "[B"
}

test "a blank line inside a comment doesn't begin a likely game" {
  before = each("x ", "\{ ", `" `, "[", `[A "%;"] `, `[A "\\"] `, `[A "b] `, "%\r", "; a\n")
  expect after_damage("{before}\{a\n\n[A}\n\n[B") == "[B"
}

test "a \{ in a tag's value or a line comment opens nothing" {
  line = each(`[A "{"] x`, `[A "\"{"] x`, `[A "{"`, "[ A\n\"\{\"] x", "% \{", "x;\{")
  expect after_damage("{line}\n\n[B}") == "[B}"
}

test "a \{ that meets another, or the end of the text, opens nothing" {
  rest = each("[B", "[B \{b}")
  expect after_damage("\{a\n\n{rest}") == rest
}

test "half a tag doesn't hide the blank line after it" {
  expect after_damage(each("[", "[A", `[A "b`, `[A "b"`) + "\n\n[B") == "[B"
}

expect after_damage("x\n\n1. 32-28 *\n") == ""
