// A game's result, in its Result tag and after its moves. tests/tagging.tests has more on setting
// one, and tests/cut_off.tests has a final result that's missing.

import /draughts { read_game, write_game }
import /src/game { Game }
import /src/outcome { Outcome }
import /src/problem { Problem }
import /src/typist { Gap }

// ---- The tag and the final result ----

test "the result comes from the tag or from the end of the moves" {
  text = each(`[Result "1-0"] 32-28 *`, `[Result "*"] 32-28 2-0`, `[Result "2-0"] 32-28 1-0`)
  expect read_game(text).outcome() == :white_won and read_game(text).tag("Result") == "2-0"
  expect read_game("32-28").outcome() == :unknown
}

test "a final result that contradicts the Result tag is refused, with the tag's points" {
  expect read_game("[Result \"1-0 au temps\"]\n1. 32-28 0-2") fails Problem {
    reason: :bad_tag,
    line: 2,
    column: 10,
    message: "the Result tag says 2-0",
  }
}

test "a Result tag that holds anything else is kept, and not compared" {
  value = each("4-6", "", "?", "10-0", "1/2", "0:2", "0-20 points", "2-0, forfait", "* en cours")
  replayed = read_game("[Result \"{value}\"] 32-28 1-1")
  expect replayed.tag("Result") == value and replayed.outcome() == :drawn
}

// ---- Ways to type a result ----

test "a Result tag counts even if it's typed with blanks or a long dash" {
  expect read_game(`[Result "2 - 0"] 32-28 0-2`) fails Problem { reason: :bad_tag, .. }
  expect read_game(`[Result "1–0 "] 32-28 *`).outcome() == :white_won
}

test "a draw in halves may have a long dash, as any other result may" {
  expect read_game("32-28 1/2–1/2").outcome() == :drawn
}

test "½-½ is a draw, in the Result tag and after the moves" {
  drawn = read_game("[Result \"½-½\"]\n1. 32-28 ½-½")
  expect drawn.tag("Result") == "1-1" and drawn.outcome() == :drawn
  expect read_game("[Result \"½-½\"]\n1. 32-28 2-0") fails Problem { reason: :bad_tag, .. }
}

// Each side's points, as in draughts and as in chess.
table Points | white: Str | black: Str | outcome: Outcome {
  win        | "2"        | "0"        | :white_won
  loss       | "0"        | "2"        | :black_won
  draw       | "1"        | "1"        | :drawn
  forfeit    | "0"        | "0"        | :both_lost
  chess_win  | "1"        | "0"        | :white_won
  chess_loss | "0"        | "1"        | :black_won
  chess_draw | "1/2"      | "1/2"      | :drawn
  half_signs | "½"        | "½"        | :drawn
}

data TypedResult { points: Points, has_long_dash: Bool, gaps: [Gap; 4] }

fn spell(typed: TypedResult) -> Text {
  [a, b, c, d] = typed.gaps
  dash = if typed.has_long_dash { "–" } else { "-" }
  "{a.text}{typed.points.white}{b.text}{dash}{c.text}{typed.points.black}{d.text}"
}

test "a result means the same in the tag and after the moves, however it's typed" (
  in_tag: TypedResult,
  at_end: TypedResult,
) {
  expect read_game("32-28 {spell(at_end)}").outcome() == at_end.points.outcome

  tagged = "[Result \"{spell(in_tag)}\"] 32-28 "
  outcome = in_tag.points.outcome
  clean = "[Result \"{outcome.points}\"]\n\n1. 32-28 {outcome.points}\n"
  expect write_game(read_game(tagged + "*"), :when_needed) == clean
  expect read_game(tagged) fails Problem { reason: :bad_tag, column: 1, .. }
  if at_end.points.outcome == outcome {
    expect write_game(read_game(tagged + spell(at_end)), :when_needed) == clean
  } else {
    expect read_game(tagged + spell(at_end)) fails Problem { reason: :bad_tag, .. }
  }
}

// ---- A Result with more text ----

test "a Result tag counts even if more text follows its result" {
  forfeit = "[Result \"0-2 forfait\"]\n1. 32-28"
  expect read_game(forfeit + " 2-0") fails Problem { reason: :bad_tag, line: 2, column: 10, .. }
  expect read_game(forfeit) fails Problem { reason: :bad_tag, line: 1, column: 1, .. }

  replayed = read_game(forfeit + " *")
  expect replayed.tag("Result") == "0-2 forfait" and replayed.outcome() == :black_won

  value = each("2-0 (forfait)", "2-0 \{forfait}", "2-0 0-2")
  expect read_game("[Result \"{value}\"] 32-28 1-1") fails Problem { reason: :bad_tag, .. }
}

// Returns the game with its Result set, or none if that's refused.
fn with_result(typed: Str, value: Str) -> Game? {
  var changed = read_game(typed)
  changed.set_tag("Result", value) catch _ { return none }
  changed
}

test "a Result with a blank and any more text means what it does alone, and is kept as typed" (
  in_tag: TypedResult,
  at_end: TypedResult,
  more: Text,
) {
  remark = more.replace("\n", "").replace("\r", "") + each("forfait", "2-0", "\{", "*")
  value = spell(in_tag) + each(" ", "\t", "\u{a0}", "\u{202f}") + remark
  escaped = value.replace(`\`, `\\`).replace(`"`, `\"`)
  (tag, outcome) = ("[Result \"{escaped}\"]", in_tag.points.outcome)

  finished = read_game("{tag} 32-28 *")
  expect write_game(finished, :when_needed) == "{tag}\n\n1. 32-28 {outcome.points}\n"
  expect with_result("32-28 *", value) == finished
  expect read_game("{tag} 32-28") fails Problem { reason: :bad_tag, column: 1, .. }

  moves = "32-28 {spell(at_end)}"
  if at_end.points.outcome == outcome {
    expect read_game(tag + moves) == finished and with_result(moves, value) == finished
  } else {
    expect read_game(tag + moves) fails Problem { reason: :bad_tag, .. }
    expect with_result(moves, value) is none
  }
}
