// Whole scores, typed at random from the model's moves, and then read, written and read again.

import random
import ./src/collection { read_all }
import ./src/game { Item }
import ./src/samples
import ./src/typist { Gap, Typist, contents }

fn expect_round_trip(typed: Typist) {
  first = read_game(typed.text)
  expect contents(first) == typed.game
  for routes in Routes.all { expect read_game(write_game(first, routes)) == first }
}

test "a game from the opening position keeps every position" {
  var typed = Typist { rng: random.new(each(0..30)) }
  typed.type_line(board.opening, 1, 120, 0)
  expect_round_trip(typed)
}

test "a study full of long captures keeps every position" {
  var rng = random.new(3)
  for seed in 0..500 {
    start = samples.hunting_ground(edit rng)
    var typed = Typist { rng: random.new(seed) }
    typed.set_up(start)
    typed.type_line(start, 1 + rng.below(60), 4, 0)
    expect_round_trip(typed)
  }
}

test "each game of a collection keeps its own tags, comments and result" (seed: u64) {
  var typed = Typist { rng: random.new(seed) }
  expected = typed.type_collection(8)
  games = read_all(typed.text)
  expect games.map(contents) == expected

  // An archive may put a blank line between scores, or nothing.
  for routes in Routes.all {
    scores = games.map(one => write_game(one, routes))
    expect read_all(scores.join("")) == games and read_all(scores.join("\n")) == games
  }
}

test "any comment or tag value is kept" (comment: Text, value: Text) {
  kept = comment.replace("\{", "").replace("}", "")
  name = value.replace("\n", "").replace("\r", "")
  escaped = name.replace(`\`, `\\`).replace(`"`, `\"`)
  first = read_game("[White \"{escaped}\"] \{{kept}} 32-28")
  second = read_game(write_game(first, :when_needed))
  expect second.tag("White") == name and second.all_items() == [:comment(kept), :ply(0)]
}

test "any line comment is kept, braces and all, unless it may be moves" (
  before: Text,
  after: Text,
) {
  kept = (before + each("", "\{", "}", "\{}", "}\{") + after).replace("\n", "").replace("\r", "")
  sign = each("%", ";")
  expect read_game("{sign}{kept}\n32-28").all_items() == [:comment(kept), :ply(0)]

  text = "32-28 {sign}{kept}\n19-23"
  lead = kept.char_list().first_where(c => c is not ' ' | '\t' | '\u{a0}' | '\u{202f}' | '\u{feff}')
  if sign == ";" and lead is some('0'..='9' | '½') {
    expect read_game(text) fails Problem { reason: :syntax, line: 1, column: 7, .. }
    return
  }

  first = read_game(text)
  expect first.all_items() == [:ply(0), :comment(kept), :ply(1)]
  expect read_game(write_game(first, :when_needed)) == first
}

type Judgment = good | bad

test "any run of ! and ? is one mark, in brackets or not" (first: Judgment, rest: List<Judgment>) {
  run = ([first] + rest).map(judgment => if judgment == :good { "!" } else { "?" }).join("")
  for mark in ["{run}", "({run})"] {
    replayed = read_game("32-28 {mark} (31-27{mark})")
    expect replayed.all_items()
      == [:ply(0), :mark(mark), :variation_start, :ply(1), :mark(mark), :variation_end]
    expect read_game(write_game(replayed, :when_needed)) == replayed
  }
}

// A line between two games. It may run on inside a comment in braces.
type Line = blank(Gap) | filled(Filling)

data Filling { indent: Gap, in_braces: List<Wording>, ending: Ending }

table Wording | text: Str {
  plain       | "a"
  two_lines   | "a\nb"
  paragraphs  | "a\n\nb"
}

type Ending = nothing | dot | percent | semicolon

// Returns a line's text, and its comments, which each begin with the label.
fn type_line(line: Line, label: Int, line_end: Str) -> (Text, List<Item>) {
  filling = match line {
    :blank(gap) => return ("{gap.text}", [])
    :filled(drawn) => drawn
  }

  var text = "{filling.indent.text}", comments = List<Item>()
  for index, wording in filling.in_braces {
    comment = "{label}.{index} " + wording.text.replace("\n", line_end)
    text.add("\{{comment}}")
    comments.push(:comment(comment))
  }

  match filling.ending {
    :nothing => {}
    :dot => text.add(".")
    :percent | :semicolon => {
      text.add(if filling.ending == :percent { "%{label}" } else { ";{label}" })
      comments.push(:comment("{label}"))
    }
  }

  (text, comments)
}

test "each comment between two games goes to one of them, by the first blank line" (
  beside_result: Line,
  below: List<Line>,
) {
  (result, line_end) = each(("2-0", "\n"), ("*", "\r\n"), ("½-½", "\r"))
  var text = "1. 32-28 {result}", comments = List<List<Item>>(), first_blank: Int? = none
  for index, line in [beside_result] + below {
    (typed, found) = type_line(line, index, line_end)
    if index > 0 and found.is_empty() and not typed.has('.') {
      first_blank = first_blank else index
    }

    text.add(typed + line_end)
    comments.push(found)
  }

  parting = first_blank else 1
  earlier = [Item.ply(0)] + comments[..parting].flat_map(found => found)
  later = comments[parting..].flat_map(found => found)
  for next in ["[A \"b\"]\n\n33-28", "1.\n\n33-28"] {
    expect read_all(text + next).map(one => copy one.all_items())
      == [earlier, later + [Item.ply(0)]]
  }

  // The last game takes them all.
  expect read_game(text).all_items() == earlier + later

  // A comment that's refused for a { counts as the next game's start.
  spoiled = text + "\{a\n\n[A \"b\"] 33-28 \{b} *"
  var offset: Size = 0
  expect read_next_game(spoiled, edit offset)?.all_items() == earlier
  expect read_next_game(spoiled, edit offset) fails Problem { reason: :syntax, .. }
}

const fragments: List<Text> = [
  "32-28",
  "31-27",
  "19-23",
  "28x19",
  "1.",
  "2.",
  "...",
  "(",
  ")",
  "!",
  "(?)",
  "$1",
  "\{a}",
  "%}",
  ";\{",
  "\n",
  " ",
  "*",
  "1-0",
  `[Result "1-0"]`,
  `[Result "*"]`,
  `[FEN "B:W32:B19"]`,
  `[A "\"]`,
  "x",
  "0",
]

test "a jumble of tokens is either refused or reads back" {
  var rng = random.new(4), accepted = 0
  for _ in 0..100_000 {
    var text = ""
    for _ in 0..=rng.below(8) { text.add(fragments[rng.below(fragments.size)]) }
    first = read_game(text) catch _ { continue }
    written = write_game(first, :when_needed)
    second = read_game(written)
    expect second.all_plies() == first.all_plies() and second.all_items() == first.all_items()
    expect second.all_tags() == first.all_tags() and second.outcome() == first.outcome()
    accepted += 1
  }

  expect accepted > 2000
}
