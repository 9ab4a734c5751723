// A typist's slips inside a game that are caught, and the slips that README.md says get through.

import random
import /draughts { read_game, read_next_game, write_game }
import /src/board
import /src/collection { first_problem, games_before_refusal, place, read_all, refused_at }
import /src/outcome { Outcome }
import /src/problem { Problem }
import /src/typist { Word, is_comment, is_move, is_result, is_tag, squares_in, typed_collection }

// ---- A move with no last square ----

test "a move with no last square doesn't take the next move's number for it" {
  text = each(
    "[FEN \"W:W50:BK5\"]\n31. 50-44 5-\n32. 44-40 2-0",
    "[FEN \"W:W27,50:B17\"]\n27. 27-22 17x 28. 50-44 *",
  )

  expect read_game(text) fails Problem { reason: :syntax, line: 2, column: 11, .. }
  expect read_game("[FEN \"W:WK5:B1\"]\n32. 5- 32… 1-6 *") fails Problem { line: 2, column: 5, .. }
}

test "a move may have a blank before its last square or a dot after it, but not both" {
  expect read_game("1. 32-28. 19 - 23 2. 28x\n19 14x23 2 - 0.")
    == read_game("1. 32-28 19-23 2. 28x19 14x23 2-0")
  expect read_game("1. 32 - 28. 19-23 *") fails Problem { line: 1, column: 4, .. }
}

test "a dot on a later line makes a last square look like a move's number too" {
  expect read_game("1. 32 - 28\n... 19-23 *") fails Problem {
    reason: :syntax,
    line: 1,
    column: 4,
    message: "this move may lack its last square: 28 looks like a move's number",
  }
}

const gaps: List<Text> = [" ", "\t ", "\n", "\r\n\r\n", "\u{a0}", "\u{202f}", "\u{feff}"]

const dots: List<Text> = [".", "...", "…", " .", "\u{a0}…", "\n."]

// Returns a move up to its last dash or cross, and the square after that.
fn cut_last_square(move: Word) -> (Text, Int) {
  squares = squares_in(move.text)
  last = squares[squares.size - 1]
  (move.text.trim_suffix("{last}").trim_end(), last)
}

test "a move that lacks its last square is refused, whatever move number follows" (seed: u64) {
  typed = typed_collection(seed, 2)
  var rng = random.new(seed)
  for word in typed.words.filter(is_move) {
    (half, missing) = cut_last_square(word)
    for number in [missing, 1 + rng.below(70)] {
      // That would be a draw.
      if half is "1-" | "1 -" and number == 1 { continue }

      (gap, dot) = (gaps[rng.below(gaps.size)], dots[rng.below(dots.size)])
      found = first_problem(typed.replacing(word, "{half}{gap}{number}{dot}"))
        else panic("it was accepted")
      expect found.reason == :syntax and (found.line, found.column) == place(typed.text, word.start)
    }
  }
}

test "a last square that has just blanks before it, or just a dot after it, is read" (seed: u64) {
  typed = typed_collection(seed, 1)
  whole = read_game(typed.text)
  for index, word in typed.words.filter(is_move) {
    (half, last) = cut_last_square(word)
    expect read_game(typed.replacing(word, "{half}{gaps[index % gaps.size]}{last}")) == whole
    expect read_game(typed.replacing(word, "{half}{last}{dots[index % dots.size]}")) == whole
  }
}

// ---- A ; between moves ----

test "a ; between moves doesn't turn the rest of them into a comment" {
  expect read_game("[Result \"2-0\"]\n1. 32-28 19-23; 2. 28x19 14x23\n2-0") fails Problem {
    reason: :syntax,
    line: 2,
    column: 15,
    message: "this ; may hide a move or a result: a comment can go in braces",
  }

  expect read_game("1. 32-28 ;½-½") fails Problem { line: 1, column: 10, .. }
}

test "every other ; begins a comment, and so does every %" {
  replayed =
    read_game("; 2026 final\n1. 32-28 ; not 33-29\n19-23 % 18-23 too\n\{a; 2} 2-0 ; 40 minutes")
  expect replayed.all_items() == [
    :comment(" 2026 final"),
    :ply(0),
    :comment(" not 33-29"),
    :ply(1),
    :comment(" 18-23 too"),
    :comment("a; 2"),
    :comment(" 40 minutes"),
  ]
}

test "any line comment is kept, braces and all, unless it may be moves" (
  before: Text,
  after: Text,
) {
  kept = (before + each("", "\{", "}", "\{}", "}\{") + after).replace("\n", "").replace("\r", "")
  sign = each("%", ";")
  expect read_game("{sign}{kept}\n32-28").all_items() == [:comment(kept), :ply(0)]

  text = "32-28 {sign}{kept}\n19-23"
  lead = kept.char_list().first_where(c => c is not ' ' | '\t' | '\u{a0}' | '\u{202f}' | '\u{feff}')
  if sign == ";" and lead is some('0'..='9' | '½') {
    expect read_game(text) fails Problem { reason: :syntax, line: 1, column: 7, .. }
    return
  }

  first = read_game(text)
  expect first.all_items() == [:ply(0), :comment(kept), :ply(1)]
  expect read_game(write_game(first, :when_needed)) == first
}

fn comment_count(text: [u8]) -> Int {
  read_all(text).sum(one => one.all_items().count(item => item is :comment(_)))
}

test "a ; is refused just if it would hide a number, a move or a result among the moves" (
  seed: u64,
) {
  typed = typed_collection(seed, 2)
  var rng = random.new(seed)
  for index, word in typed.words {
    latest = typed.words[..index].last_where(it => is_tag(it) or is_move(it) or is_result(it))
    is_among_moves = latest is some(earlier) and is_move(earlier)
    is_numeric = word.text[0].is_digit() or word.text.starts_with("½")

    // The word is typed twice, and the first is in a comment unless that's refused.
    gap = ["", " ", "\t ", "\u{a0}", "\u{202f}\u{feff}"][rng.below(5)]
    hidden = gap + word.text.replace("\r", "").replace("\n", "")
    var harmless: List<Text> = ["%{hidden}", ";a{hidden}", ";{gap}"]
    if is_among_moves and is_numeric {
      expect refused_at(typed.inserting_before(word, ";{hidden}\n"))
        == place(typed.text, word.start)
    } else {
      harmless.push(";{hidden}")
    }

    for comment in harmless {
      expect comment_count(typed.inserting_before(word, "{comment}\n"))
        == typed.words.count(is_comment) + 1
    }
  }
}

// ---- A forgotten } ----

test "a comment whose closing brace was forgotten doesn't swallow the next game" {
  text = "[White \"A\"]\n1. 32-28 \{good 19-23 2-0\n\n[White \"B\"]\n1. 33-28 18-23 \{on time} 0-2"
  var offset: Size = 0
  expect read_next_game(text, edit offset) fails Problem {
    reason: :syntax,
    line: 2,
    column: 10,
    ..,
  }
}

test "a comment that runs on to a \{ is refused at its own, and costs no earlier game" (seed: u64) {
  typed = typed_collection(seed, 4)

  // The last game is only there to be swallowed.
  for word in typed.words.filter(it => it.text.starts_with("\{") and it.games_before < 3) {
    text = concat([typed.replacing(word, word.text.trim_suffix("}")), "\{fin}"])
    if text[word.start + 1..].first_where(byte => byte is '{' | '}') == '}' { continue }

    expect refused_at(text) == place(text, word.start)
    expect games_before_refusal(text) == word.games_before
  }
}

// ---- A blank line among the tags ----

test "a Result tag that's typed after the moves doesn't go to the next game" {
  text = "[White \"A\"]\n1. 32-28 19-23\n[Result \"2-0\"]\n\n[White \"B\"]\n1. 33-28 *"
  var offset: Size = 0
  first = read_next_game(text, edit offset) else panic("A's game comes first")
  expect first.tag("White") == "A" and first.outcome() == :unknown
  expect read_next_game(text, edit offset) fails Problem { line: 5, column: 1, .. }
}

test "a forfeit that has only tags doesn't merge with the next game" {
  line_end = each("\n", "\r\n")
  text = "[White \"A\"]\n[Result \"2-0\"]\n\n[Event \"B\"]\n1. 32-28 *"
  expect read_all(text.replace("\n", line_end)) fails Problem { line: 4, column: 1, .. }

  games = read_all(text.replace("\n\n", "\n2-0\n").replace("\n", line_end))
  expect games.map(one => one.outcome()) == [:white_won, :unknown]
}

test "a blank line means nothing inside a comment or a tag, or after the tags" {
  games = read_all("[White \"A\"]\n\{one\n\ntwo}\n[Black \"B\"]\n\n\n1. 32-28\n\n19-23 *")
  expect games.map(one => one.all_tags().size) == [2]
  expect games[0].all_items() == [:comment("one\n\ntwo"), :ply(0), :ply(1)]
  expect read_game("\{a}\n\n[A \"1\"]\n[B\n\n\"2\"]").all_tags().size == 2
}

test "a line that holds a comment or a dot isn't blank, and doesn't hide one that is" {
  line = each("%", "\{}", "...")
  expect read_game("[A \"1\"]\n{line}\n[B \"2\"]").all_tags().size == 2

  lines = each("\n{line}", "{line}\n")
  expect read_game("[A \"1\"]\n{lines}\n[B \"2\"]") fails Problem { reason: :bad_tag, line: 4, .. }
}

const blank_lines: List<Text> = [
  "\n\n",
  "\r\n\r\n",
  "\r\r",
  "\n\r",
  "\n \t\n",
  "\r\n\u{a0}\u{202f}\u{feff}\r\n",
]

test "a blank line is refused just if it's between two tags of a game, at the second" (seed: u64) {
  typed = typed_collection(seed, 3)
  for index, word in typed.words {
    blank = blank_lines[index % blank_lines.size]
    text = typed.inserting_before(word, blank)
    earlier = typed.words[..index].last_where(is_tag)?.games_before
    later = typed.words[index..].first_where(is_tag)
    if later is some(tag) and tag.games_before == earlier {
      expect refused_at(text) == place(text, tag.start + blank.size)
      expect games_before_refusal(text) == tag.games_before
    } else {
      expect first_problem(text) is none
    }
  }
}

// ---- Slips that get through ----

test "README.md's slips that still get through each give one game, with this result" {
  (text, outcome) = each(
    ("1. 32-28 \{good 2-0\n[A \"b\"] 1. 33-28 ;}\n0-2", Outcome.black_won),
    (`[Result "4-6"] 1. 32-28`, Outcome.unknown),
    (`[FEN "W:WK1:B16"] 1. 1-1`, Outcome.drawn),
    (`[Result "1-1"] [FEN "W:WK1:B16"] 1. 1 - 1`, Outcome.drawn),
    (`[Result "1-1"] [FEN "W:WK1:B16"] 1-1`, Outcome.drawn),
    ("[Result \"2-0\"]\n[White \"B\"]\n1. 33-28 *", Outcome.white_won),
    ("[White \"A\"]\n[Result \"2-0\"]\n\n1. 33-28 *", Outcome.white_won),
  )

  expect read_all(text).map(one => one.outcome()) == [outcome]
}

test "README.md's limits of the slips that are caught give games with this many moves" {
  (text, counts) = each(
    (`[FEN "W:W50:BK5"] 31. 50-44 5-32. 44-40 2-0`, "3"),
    (`[FEN "B:W22,23:B17"] 17x 28x19`, "1"),
    (`[FEN "W:WK1:B16"] 1. 1- 1...`, "0"),
    ("1. 32-28 % 19-23\n2-0", "1"),
    ("[A \"b\"] 1. ; 32-28\n2-0", "0"),
    ("1. 32-28 19-23; \{good} 2. 28x19\n2-0", "2"),
    ("1. 32-28; ... 19-23\n2-0", "1"),
    ("[White \"A\"]\n2-0\n[Black \"B\"]\n1. 32-28 2-0", "0 1"),
    (`[Result "forfait 0-2"] 1. 32-28 2-0`, "1"),
    (`[Result "0-2. Forfait"] 1. 32-28 2-0`, "1"),
  )

  expect read_all(text).map(one => "{one.all_plies().size}").join(" ") == counts
}

test "a * that's meant to mark a forced move ends the game" {
  text = "[Result \"2-0\"]\n1. 32-28 19-23 2. 28x19*"
  expect write_game(read_game(text), :when_needed)
    == "[Result \"2-0\"]\n\n1. 32-28 19-23 2. 28x19 2-0\n"
  expect read_game(text + " 14x23") fails Problem {
    reason: :syntax,
    line: 2,
    column: 26,
    message: "the game has already ended",
  }
}

test "2-08 that's cut off as 2-0 is read as a win" {
  cut = read_game("[Result \"2-0\"]\n[FEN \"W:WK2:BK45\"]\n1. 2-0")
  expect cut.outcome() == :white_won and cut.all_plies().is_empty()
}

test "a fen tag in small letters is kept, and sets up nothing" {
  replayed = read_game("[fen \"W:W32:B1\"]\n1. 33-28 19-23 *")
  expect replayed.tag("fen") == "W:W32:B1" and replayed.starting_position() == board.opening
}
