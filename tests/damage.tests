// Damaged text is either read or refused, and a refusal points to the right line and column.

import random
import /draughts { read_game, write_game }
import /src/board { Position }
import /src/collection { first_problem, games_before_refusal, place, read_all, refused_at }
import /src/model
import /src/problem { Problem, Reason }
import /src/typist {
  Word, is_comment, is_mark, is_move, is_result, is_tag, squares_in, typed_collection,
}
import /src/writer { Routes }

// Returns where a game that stops after these words is refused, or none if it's a game as it is.
fn place_of_unfinished(text: [u8], words: [Word]) -> (Int, Int)? {
  var brackets = List<Size>()
  for word in words {
    if word.text == "(" { brackets.push(word.start) }
    if word.text == ")" { _ = brackets.pop() }
  }

  if brackets.last() is some(bracket) { return place(text, bracket) }
  has_begun = words.any(word => is_tag(word) or is_move(word))
  if has_begun or words.is_empty() { none } else { place(text, text.size) }
}

test "a score that's cut off between tokens is refused just if it's unfinished" (seed: u64) {
  typed = typed_collection(seed, 1)
  for index, word in typed.words {
    cut = typed.text.bytes[..word.start]
    expect refused_at(cut) == place_of_unfinished(cut, typed.words[..index])
  }
}

// What's left of a token may be a whole one: a shorter comment, mark or number.
fn is_shorter_token(part: [u8]) -> Bool {
  match part[0] {
    ';' => part.utf8() is not none
    '0'..='9' => part.ends_with(".")
    else => part == "?"
  }
}

// What's left of a move may be another clear and legal one, as 7-1 is of 7-12, or even a draw.
fn is_other_move(position: Position, part: [u8]) -> Bool {
  squares = squares_in(part)
  fitting = model.outcomes(position).filter(outcome => model.abbreviates(squares, outcome.route))
  squares == [1, 1] and part.has('-') or Set.of(fitting.map(outcome => outcome.removed)).size == 1
}

test "a score that's cut off inside a token is refused at that token" (seed: u64) {
  typed = typed_collection(seed, 1)
  for index, word in typed.words {
    step = typed.game.steps.get(typed.words[..index].count(is_move))
    for size in 1..word.text.size {
      cut = typed.text.bytes[..word.start + size]
      part = cut[word.start..]
      is_move_still = is_move(word) and step is some(next) and is_other_move(next.before, part)
      expected = if is_move_still or is_shorter_token(part) {
        place_of_unfinished(cut, typed.words[..=index])
      } else {
        // "(!" is a variation that begins with a mark.
        place(cut, if part == "(!" { word.start + 1 } else { word.start })
      }

      expect refused_at(cut) == expected
    }
  }
}

test "a cut can leave another legal move" {
  expect first_problem(`[FEN "W:W25,K40,41:BK12,13,20,29,31,35,K37"] 40x` + each("18x4", "1"))
    is none

  setup = `[FEN "W:WK3,K15:BK4,9,16,21,23,27-29,31-33,K34,35,40,43,45,K49"] `
  expect first_problem(setup + each("3x25x39x48x26x8", "3x25x3")) is none
}

// Cuts a clean score at each byte from the end of its Result tag to the end of its final result.
fn expect_each_cut_is_refused(score: Str) {
  earlier = "1. 32-28 *\n"
  tag = score.find_bytes("[Result ") else panic("it has a Result tag")
  for size in tag + `[Result "2-0"]`.size..score.trim_end().size {
    cut = score.bytes[..size]
    expect read_game(cut) fails Problem { .. }
    expect games_before_refusal(concat([earlier, cut])) == 1
  }

  expect first_problem(earlier + score) is none
}

test "a clean score that's cut off after its finished Result tag is refused" (seed: u64) {
  var finished = read_game(`[Event "a"] [Result "*"]` + typed_collection(seed, 1).text)
  if finished.outcome() == :unknown { finished.settle(:drawn) }
  expect_each_cut_is_refused(write_game(finished, each(Routes.all)))
}

test "no move of a king on any square can be cut off so that it reads as the final result" {
  (king, outcome) = (each(1..=50), each("2-0", "1-1", "0-2", "0-0"))
  for (setup, opening) in [
    ("W:WK{king}:B", ""),
    ("B:W:BK{king}", ""),
    ("W:W31:BK{king}", "31-26"),
  ] {
    start = "[FEN \"{setup}\"] [Result \"{outcome}\"] {opening}"
    for to in 1..=50 {
      finished = read_game("{start} {king}-{to} *") catch _ { continue }
      expect_each_cut_is_refused(write_game(finished, :when_needed))
    }
  }
}

// Each is refused wherever a token could begin.
const intruders: List<(List<u8>, Reason)> = [
  (copy "}".bytes, :syntax),
  (copy "é".bytes, :syntax),
  ([0], :syntax),
  ([0xff], :syntax),
  (copy "32-51".bytes, :syntax),
  (['{', 0xe8, '}'], :encoding),
]

test "a stray token in a collection is refused where it stands" (seed: u64) {
  typed = typed_collection(seed, 3)
  for index, word in typed.words {
    (intruder, reason) = intruders[index % intruders.size]
    text = typed.inserting_before(word, concat([" ", intruder, " "]))
    found = first_problem(text) else panic("it was accepted")
    expect found.reason == reason and (found.line, found.column) == place(text, word.start + 1)
  }
}

test "an illegal move in a collection is refused where it stands" (seed: u64) {
  typed = typed_collection(seed, 3)
  for word in typed.words.filter(is_move) {
    found = first_problem(typed.replacing(word, "28-29")) else panic("it was accepted")
    expect found.reason == :illegal_move
    expect (found.line, found.column) == place(typed.text, word.start)
  }
}

const gaps: List<Text> = [" ", "\t ", "\n", "\r\n\r\n", "\u{a0}", "\u{202f}", "\u{feff}"]

const dots: List<Text> = [".", "...", "…", " .", "\u{a0}…", "\n."]

// Returns a move up to its last dash or cross, and the square after that.
fn cut_last_square(move: Word) -> (Text, Int) {
  squares = squares_in(move.text)
  last = squares[squares.size - 1]
  (move.text.trim_suffix("{last}").trim_end(), last)
}

test "a move that lacks its last square is refused, whatever move number follows" (seed: u64) {
  typed = typed_collection(seed, 2)
  var rng = random.new(seed)
  for word in typed.words.filter(is_move) {
    (half, missing) = cut_last_square(word)
    for number in [missing, 1 + rng.below(70)] {
      // That would be a draw.
      if half is "1-" | "1 -" and number == 1 { continue }

      (gap, dot) = (gaps[rng.below(gaps.size)], dots[rng.below(dots.size)])
      found = first_problem(typed.replacing(word, "{half}{gap}{number}{dot}"))
        else panic("it was accepted")
      expect found.reason == :syntax and (found.line, found.column) == place(typed.text, word.start)
    }
  }
}

test "a last square that has just blanks before it, or just a dot after it, is read" (seed: u64) {
  typed = typed_collection(seed, 1)
  whole = read_game(typed.text)
  for index, word in typed.words.filter(is_move) {
    (half, last) = cut_last_square(word)
    expect read_game(typed.replacing(word, "{half}{gaps[index % gaps.size]}{last}")) == whole
    expect read_game(typed.replacing(word, "{half}{last}{dots[index % dots.size]}")) == whole
  }
}

test "a mark is accepted just where it follows a move, or one of its variations" (seed: u64) {
  typed = typed_collection(seed, 1)
  for index, word in typed.words {
    text = typed.inserting_before(word, " $99 ")
    judged = typed.words[..index].last_where(it => not is_comment(it) and not is_mark(it))
    if judged is some(earlier) and (is_move(earlier) or earlier.text == ")") {
      expect read_game(text).all_items().has(:mark("$99"))
    } else {
      expect refused_at(text) == place(text, word.start + 1)
    }
  }
}

test "a comment that runs on to a \{ is refused at its own, and costs no earlier game" (seed: u64) {
  typed = typed_collection(seed, 4)

  // The last game is only there to be swallowed.
  for word in typed.words.filter(it => it.text.starts_with("\{") and it.games_before < 3) {
    text = concat([typed.replacing(word, word.text.trim_suffix("}")), "\{fin}"])
    if text[word.start + 1..].first_where(byte => byte is '{' | '}') == '}' { continue }

    expect refused_at(text) == place(text, word.start)
    expect games_before_refusal(text) == word.games_before
  }
}

const blank_lines: List<Text> = [
  "\n\n",
  "\r\n\r\n",
  "\r\r",
  "\n\r",
  "\n \t\n",
  "\r\n\u{a0}\u{202f}\u{feff}\r\n",
]

test "a blank line is refused just if it's between two tags of a game, at the second" (seed: u64) {
  typed = typed_collection(seed, 3)
  for index, word in typed.words {
    blank = blank_lines[index % blank_lines.size]
    text = typed.inserting_before(word, blank)
    earlier = typed.words[..index].last_where(is_tag)?.games_before
    later = typed.words[index..].first_where(is_tag)
    if later is some(tag) and tag.games_before == earlier {
      expect refused_at(text) == place(text, tag.start + blank.size)
      expect games_before_refusal(text) == tag.games_before
    } else {
      expect first_problem(text) is none
    }
  }
}

fn comment_count(text: [u8]) -> Int {
  read_all(text).sum(one => one.all_items().count(item => item is :comment(_)))
}

test "a ; is refused just if it would hide a number, a move or a result among the moves" (
  seed: u64,
) {
  typed = typed_collection(seed, 2)
  var rng = random.new(seed)
  for index, word in typed.words {
    latest = typed.words[..index].last_where(it => is_tag(it) or is_move(it) or is_result(it))
    is_among_moves = latest is some(earlier) and is_move(earlier)
    is_numeric = word.text[0].is_digit() or word.text.starts_with("½")

    // The word is typed twice, and the first is in a comment unless that's refused.
    gap = ["", " ", "\t ", "\u{a0}", "\u{202f}\u{feff}"][rng.below(5)]
    hidden = gap + word.text.replace("\r", "").replace("\n", "")
    var harmless: List<Text> = ["%{hidden}", ";a{hidden}", ";{gap}"]
    if is_among_moves and is_numeric {
      expect refused_at(typed.inserting_before(word, ";{hidden}\n"))
        == place(typed.text, word.start)
    } else {
      harmless.push(";{hidden}")
    }

    for comment in harmless {
      expect comment_count(typed.inserting_before(word, "{comment}\n"))
        == typed.words.count(is_comment) + 1
    }
  }
}

fn expect_read_or_refused(text: [u8]) {
  _ = read_game(text) catch problem { expect problem.line >= 1 and problem.column >= 1 }
  found = first_problem(text) else return
  expect (found.line, found.column) <= place(text, text.size)

  // What stands before the text moves the refusal along by just that much.
  column = if found.line == 1 { found.column + 3 } else { found.column }
  expect first_problem(concat(["\n\r\n \u{a0}\t", text]))
    == Problem { ..found, line: found.line + 2, column }
}

test "any bytes are read or refused" (bytes: List<u8>) { expect_read_or_refused(bytes) }

type Damage = overwrite(u8) | insert(u8) | delete

test "a collection with damaged bytes is refused no earlier than its damage" (
  seed: u64,
  damage: List<(u16, Damage)>,
) {
  typed = typed_collection(seed, 2)
  var text = copy typed.text.bytes, first = text.size
  for (drawn, kind) in damage {
    if text.is_empty() { break }
    at = Int(drawn) % text.size
    match kind {
      :overwrite(byte) => text[at] = byte
      :insert(byte) => text.insert(at, byte)
      :delete => _ = text.remove(at)
    }

    first = min(first, at)
    expect_read_or_refused(text)

    // Damage can spoil the token that it touches, or leave an earlier bracket open.
    found = refused_at(text) else continue
    touched = typed.words.last_where(word => word.start < first)?.start else 0
    expect found >= place(text, touched)
      or typed.words.any(
        word => word.text == "(" and word.start < first and found == place(text, word.start)
      )
  }
}
