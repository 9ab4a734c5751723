// Damaged text is either read or refused, and a refusal points to the right line and column.

import random
import /draughts { read_game }
import /src/collection { first_problem, games_before_refusal, place, read_all, refused_at }
import /src/problem { Problem, Reason }
import /src/typist {
  Word, is_comment, is_mark, is_move, is_result, is_tag, squares_in, typed_collection,
}

// Each is refused wherever a token could begin.
const intruders: List<(List<u8>, Reason)> = [
  (copy "}".bytes, :syntax),
  (copy "é".bytes, :syntax),
  ([0], :syntax),
  ([0xff], :syntax),
  (copy "32-51".bytes, :syntax),
  (['{', 0xe8, '}'], :encoding),
]

test "a stray token in a collection is refused where it stands" (seed: u64) {
  typed = typed_collection(seed, 3)
  for index, word in typed.words {
    (intruder, reason) = intruders[index % intruders.size]
    text = typed.inserting_before(word, concat([" ", intruder, " "]))
    found = first_problem(text) else panic("it was accepted")
    expect found.reason == reason and (found.line, found.column) == place(text, word.start + 1)
  }
}

test "an illegal move in a collection is refused where it stands" (seed: u64) {
  typed = typed_collection(seed, 3)
  for word in typed.words.filter(is_move) {
    found = first_problem(typed.replacing(word, "28-29")) else panic("it was accepted")
    expect found.reason == :illegal_move
    expect (found.line, found.column) == place(typed.text, word.start)
  }
}

const gaps: List<Text> = [" ", "\t ", "\n", "\r\n\r\n", "\u{a0}", "\u{202f}", "\u{feff}"]

const dots: List<Text> = [".", "...", "…", " .", "\u{a0}…", "\n."]

// Returns a move up to its last dash or cross, and the square after that.
fn cut_last_square(move: Word) -> (Text, Int) {
  squares = squares_in(move.text)
  last = squares[squares.size - 1]
  (move.text.trim_suffix("{last}").trim_end(), last)
}

test "a move that lacks its last square is refused, whatever move number follows" (seed: u64) {
  typed = typed_collection(seed, 2)
  var rng = random.new(seed)
  for word in typed.words.filter(is_move) {
    (half, missing) = cut_last_square(word)
    for number in [missing, 1 + rng.below(70)] {
      // That would be a draw.
      if half is "1-" | "1 -" and number == 1 { continue }

      (gap, dot) = (gaps[rng.below(gaps.size)], dots[rng.below(dots.size)])
      found = first_problem(typed.replacing(word, "{half}{gap}{number}{dot}"))
        else panic("it was accepted")
      expect found.reason == :syntax and (found.line, found.column) == place(typed.text, word.start)
    }
  }
}

test "a last square that has just blanks before it, or just a dot after it, is read" (seed: u64) {
  typed = typed_collection(seed, 1)
  whole = read_game(typed.text)
  for index, word in typed.words.filter(is_move) {
    (half, last) = cut_last_square(word)
    expect read_game(typed.replacing(word, "{half}{gaps[index % gaps.size]}{last}")) == whole
    expect read_game(typed.replacing(word, "{half}{last}{dots[index % dots.size]}")) == whole
  }
}

test "a mark is accepted just where it follows a move, or one of its variations" (seed: u64) {
  typed = typed_collection(seed, 1)
  for index, word in typed.words {
    text = typed.inserting_before(word, " $99 ")
    judged = typed.words[..index].last_where(it => not is_comment(it) and not is_mark(it))
    if judged is some(earlier) and (is_move(earlier) or earlier.text == ")") {
      expect read_game(text).all_items().has(:mark("$99"))
    } else {
      expect refused_at(text) == place(text, word.start + 1)
    }
  }
}

test "a comment that runs on to a \{ is refused at its own, and costs no earlier game" (seed: u64) {
  typed = typed_collection(seed, 4)

  // The last game is only there to be swallowed.
  for word in typed.words.filter(it => it.text.starts_with("\{") and it.games_before < 3) {
    text = concat([typed.replacing(word, word.text.trim_suffix("}")), "\{fin}"])
    if text[word.start + 1..].first_where(byte => byte is '{' | '}') == '}' { continue }

    expect refused_at(text) == place(text, word.start)
    expect games_before_refusal(text) == word.games_before
  }
}

const blank_lines: List<Text> = [
  "\n\n",
  "\r\n\r\n",
  "\r\r",
  "\n\r",
  "\n \t\n",
  "\r\n\u{a0}\u{202f}\u{feff}\r\n",
]

test "a blank line is refused just if it's between two tags of a game, at the second" (seed: u64) {
  typed = typed_collection(seed, 3)
  for index, word in typed.words {
    blank = blank_lines[index % blank_lines.size]
    text = typed.inserting_before(word, blank)
    earlier = typed.words[..index].last_where(is_tag)?.games_before
    later = typed.words[index..].first_where(is_tag)
    if later is some(tag) and tag.games_before == earlier {
      expect refused_at(text) == place(text, tag.start + blank.size)
      expect games_before_refusal(text) == tag.games_before
    } else {
      expect first_problem(text) is none
    }
  }
}

fn comment_count(text: [u8]) -> Int {
  read_all(text).sum(one => one.all_items().count(item => item is :comment(_)))
}

test "a ; is refused just if it would hide a number, a move or a result among the moves" (
  seed: u64,
) {
  typed = typed_collection(seed, 2)
  var rng = random.new(seed)
  for index, word in typed.words {
    latest = typed.words[..index].last_where(it => is_tag(it) or is_move(it) or is_result(it))
    is_among_moves = latest is some(earlier) and is_move(earlier)
    is_numeric = word.text[0].is_digit() or word.text.starts_with("½")

    // The word is typed twice, and the first is in a comment unless that's refused.
    gap = ["", " ", "\t ", "\u{a0}", "\u{202f}\u{feff}"][rng.below(5)]
    hidden = gap + word.text.replace("\r", "").replace("\n", "")
    var harmless: List<Text> = ["%{hidden}", ";a{hidden}", ";{gap}"]
    if is_among_moves and is_numeric {
      expect refused_at(typed.inserting_before(word, ";{hidden}\n"))
        == place(typed.text, word.start)
    } else {
      harmless.push(";{hidden}")
    }

    for comment in harmless {
      expect comment_count(typed.inserting_before(word, "{comment}\n"))
        == typed.words.count(is_comment) + 1
    }
  }
}

fn expect_read_or_refused(text: [u8]) {
  _ = read_game(text) catch problem { expect problem.line >= 1 and problem.column >= 1 }
  found = first_problem(text) else return
  expect (found.line, found.column) <= place(text, text.size)

  // What stands before the text moves the refusal along by just that much.
  column = if found.line == 1 { found.column + 3 } else { found.column }
  expect first_problem(concat(["\n\r\n \u{a0}\t", text]))
    == Problem { ..found, line: found.line + 2, column }
}

test "any bytes are read or refused" (bytes: List<u8>) { expect_read_or_refused(bytes) }

type Damage = overwrite(u8) | insert(u8) | delete

test "a collection with damaged bytes is refused no earlier than its damage" (
  seed: u64,
  damage: List<(u16, Damage)>,
) {
  typed = typed_collection(seed, 2)
  var text = copy typed.text.bytes, first = text.size
  for (drawn, kind) in damage {
    if text.is_empty() { break }
    at = Int(drawn) % text.size
    match kind {
      :overwrite(byte) => text[at] = byte
      :insert(byte) => text.insert(at, byte)
      :delete => _ = text.remove(at)
    }

    first = min(first, at)
    expect_read_or_refused(text)

    // Damage can spoil the token that it touches, or leave an earlier bracket open.
    found = refused_at(text) else continue
    touched = typed.words.last_where(word => word.start < first)?.start else 0
    expect found >= place(text, touched)
      or typed.words.any(
        word => word.text == "(" and word.start < first and found == place(text, word.start)
      )
  }
}
