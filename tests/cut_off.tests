// Texts that stop too soon. tests/slips.tests has the cuts that README.md says get through.

import /draughts { read_game, read_next_game, write_game }
import /src/board { Position }
import /src/collection { first_problem, games_before_refusal, place, read_all, refused_at }
import /src/model
import /src/problem { Problem }
import /src/typist { Word, is_move, is_tag, squares_in, typed_collection }
import /src/writer { Routes }

// ---- A final result that's missing ----

test "a text that stops before the result that its tag promises is refused at that tag" {
  cut = "[Result \"2-0\"]\n1. 32-28 19-23 2. 28x19"
  expect read_game(cut + each("", "\n")) fails Problem { line: 1, column: 1, .. }
  expect read_game(cut + each(" 2-0", " *")).outcome() == :white_won
}

test "a collection's last game needs its final result too, even inside a variation" {
  text =
    "1. 32-28 *\n[A \"b\"] [Result \"0-1\"] [C \"d\"]" + each("", " 32-28 \{a}", " 32-28 (31-27")
  var offset: Size = 0
  expect read_next_game(text, edit offset) is not none
  expect read_next_game(text, edit offset) fails Problem {
    reason: :bad_tag,
    line: 2,
    column: 9,
    message: "the text may be cut off: this game needs its final result",
  }
}

test "every other game may go without a final result" {
  games = read_all("[Result \"2-0\"]\n1. 32-28 19-23\n\n[Result \"*\"]\n1. 33-28")
  expect games.map(one => one.outcome()) == [:white_won, :unknown]
  expect read_game(each("", `[Result "4-6"]`) + "1. 32-28 19-23").outcome() == :unknown
}

// Cuts a clean score at each byte from the end of its Result tag to the end of its final result.
fn expect_each_cut_is_refused(score: Str) {
  earlier = "1. 32-28 *\n"
  tag = score.find_bytes("[Result ") else panic("it has a Result tag")
  for size in tag + `[Result "2-0"]`.size..score.trim_end().size {
    cut = score.bytes[..size]
    expect read_game(cut) fails Problem { .. }
    expect games_before_refusal(concat([earlier, cut])) == 1
  }

  expect first_problem(earlier + score) is none
}

test "a clean score that's cut off after its finished Result tag is refused" (seed: u64) {
  var finished = read_game(`[Event "a"] [Result "*"]` + typed_collection(seed, 1).text)
  if finished.outcome() == :unknown { finished.settle(:drawn) }
  expect_each_cut_is_refused(write_game(finished, each(Routes.all)))
}

// ---- A king's move that's cut off as a result ----

test "a king's move that's cut off as 1-1 isn't taken for the final result" {
  moved = each(`[FEN "W:WK1:B16"] 1. 1-1`, `[FEN "W:W50:BK1"] 1. 50-45 1-1`)
  expect read_game(`[Result "1-1"] ` + moved) fails Problem { reason: :bad_tag, column: 1, .. }
  expect read_game(`[Result "1-1"] ` + moved + each("\n", " ")).outcome() == :drawn
  expect read_game(moved).outcome() == :drawn
}

test "a text may end in 1-1 where no clean score could go on with 1-12" {
  moved = each(
    `[FEN "B:WK1:B16"] 1... 16-21 1-1`,
    `[FEN "W:WK1,12:B16"] 1. 1-1`,
    `[FEN "W:WK1:B7"] 1. 1-1`,
    `[FEN "W:W50:B1"] 1. 50-45 1-1`,
  )

  expect read_game(`[Result "1-1"] ` + moved).outcome() == :drawn
}

test "no move of a king on any square can be cut off so that it reads as the final result" {
  (king, outcome) = (each(1..=50), each("2-0", "1-1", "0-2", "0-0"))
  for (setup, opening) in [
    ("W:WK{king}:B", ""),
    ("B:W:BK{king}", ""),
    ("W:W31:BK{king}", "31-26"),
  ] {
    start = "[FEN \"{setup}\"] [Result \"{outcome}\"] {opening}"
    for to in 1..=50 {
      finished = read_game("{start} {king}-{to} *") catch _ { continue }
      expect_each_cut_is_refused(write_game(finished, :when_needed))
    }
  }
}

// ---- Cuts in a score with no Result tag ----

// Returns where a game that stops after these words is refused, or none if it's a game as it is.
fn place_of_unfinished(text: [u8], words: [Word]) -> (Int, Int)? {
  var brackets = List<Size>()
  for word in words {
    if word.text == "(" { brackets.push(word.start) }
    if word.text == ")" { _ = brackets.pop() }
  }

  if brackets.last() is some(bracket) { return place(text, bracket) }
  has_begun = words.any(word => is_tag(word) or is_move(word))
  if has_begun or words.is_empty() { none } else { place(text, text.size) }
}

test "a score that's cut off between tokens is refused just if it's unfinished" (seed: u64) {
  typed = typed_collection(seed, 1)
  for index, word in typed.words {
    cut = typed.text.bytes[..word.start]
    expect refused_at(cut) == place_of_unfinished(cut, typed.words[..index])
  }
}

// What's left of a token may be a whole one: a shorter comment, mark or number.
fn is_shorter_token(part: [u8]) -> Bool {
  match part[0] {
    ';' => part.utf8() is not none
    '0'..='9' => part.ends_with(".")
    else => part == "?"
  }
}

// What's left of a move may be another clear and legal one, as 7-1 is of 7-12, or even a draw.
fn is_other_move(position: Position, part: [u8]) -> Bool {
  squares = squares_in(part)
  fitting = model.outcomes(position).filter(outcome => model.abbreviates(squares, outcome.route))
  squares == [1, 1] and part.has('-') or Set.of(fitting.map(outcome => outcome.removed)).size == 1
}

test "a score that's cut off inside a token is refused at that token" (seed: u64) {
  typed = typed_collection(seed, 1)
  for index, word in typed.words {
    step = typed.game.steps.get(typed.words[..index].count(is_move))
    for size in 1..word.text.size {
      cut = typed.text.bytes[..word.start + size]
      part = cut[word.start..]
      is_move_still = is_move(word) and step is some(next) and is_other_move(next.before, part)
      expected = if is_move_still or is_shorter_token(part) {
        place_of_unfinished(cut, typed.words[..=index])
      } else {
        // "(!" is a variation that begins with a mark.
        place(cut, if part == "(!" { word.start + 1 } else { word.start })
      }

      expect refused_at(cut) == expected
    }
  }
}

test "a cut can leave another legal move" {
  expect first_problem(`[FEN "W:W25,K40,41:BK12,13,20,29,31,35,K37"] 40x` + each("18x4", "1"))
    is none

  setup = `[FEN "W:WK3,K15:BK4,9,16,21,23,27-29,31-33,K34,35,40,43,45,K49"] `
  expect first_problem(setup + each("3x25x39x48x26x8", "3x25x3")) is none
}
