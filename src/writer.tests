import ./reader { read_game }

fn clean(text: Str) -> Text { write_game(read_game(text), :when_needed) }

test "a score is numbered and spaced, and ends with its result" {
  expect clean("32 - 28 19-23 2.28 X 19 14x23 37-32 09-14 1-0")
    == "1. 32-28 19-23 2. 28x19 14x23 3. 37-32 9-14 2-0\n"
}

test "Black's move is numbered after a comment or a variation" {
  expect clean("32-28 !? $14 19-23 ( \{or} 18-23 33-29 ( 38-32 ) ? 23x32 ) 28x19 %forced\n14x23")
    == """
      1. 32-28!? $14 19-23 (\{or} 1... 18-23 2. 33-29 (2. 38-32) ? 2... 23x32) 2. 28x19
      \{forced} 2... 14x23 *

      """
}

test "a route is spelled out only where it's needed, unless all are asked for" {
  replayed = read_game(`[FEN "W:WK47:B14,19,29,31,42"] 47x24x36 (47x9x36)`)
  expect write_game(replayed, each(Routes.all))
    .ends_with("\n\n1. 47x38x24x13x36 (1. 47x38x20x9x36) *\n")

  plain = read_game(`[FEN "W:W32:B19,28"] 32x14`)
  expect write_game(plain, :when_needed).ends_with("\n1. 32x14 *\n")
  expect write_game(plain, :always).ends_with("\n1. 32x23x14 *\n")
}

test "tags get a line each, with their escapes" {
  expect clean(`[ Site "Thiès" ][Event "\"a\b\""]`)
    == `[Site "Thiès"]` + "\n" + `[Event "\"a\\b\""]` + "\n\n*\n"
}

test "a line comment that holds a brace stays a line comment" {
  expect clean("32-28 (31-27 ;a} b\n)") == "1. 32-28 (1. 31-27\n%a} b\n) *\n"
  expect clean("1. 32-28 ; see \{note\n19-23 *") == "1. 32-28\n% see \{note\n1... 19-23 *\n"
}

test "two marks aren't run together" { expect clean("32-28 ! ?") == "1. 32-28! ? *\n" }

test "a line takes the next word just if it's then within 80 bytes" {
  comment = "\{" + "a".repeat(each(60..80)) + "}"
  gap = if "1. 32-28 {comment}".size <= 80 { " " } else { "\n" }
  expect clean("32-28 {comment}").starts_with("1. 32-28{gap}{comment}")
}
