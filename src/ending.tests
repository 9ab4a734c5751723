// Where a game ends, which game gets the comments between two, and which is refused for a fault.

import /draughts { read_game, read_next_game, write_game }
import ./collection {
  Reading, games_before_refusal, place, read_all, read_until_refused, refused_at,
}
import ./game { Item }
import ./typist { Gap, is_comment, is_move, is_result, is_tag, typed_collection }

// ---- What may follow a game ----

test "a game in a collection ends at its result or at the next game's tags" {
  games = read_all(`[A "1"] 32-28 [A "2"] 31-27 2-0 1. 33-29 19-23 * [A "4"] 0-0 `)
  expect games.map(one => one.all_plies().size) == [1, 1, 2, 0]
  expect games.map(one => one.outcome()) == [:unknown, :white_won, :unknown, :both_lost]
  expect read_all(" \n").is_empty()
}

test "only comments may follow the result" {
  expect read_game("32-28 0-2 \{on time}").all_items() == [:ply(0), :comment("on time")]
  text = each("32-28 1-1 19-23", "32-28 (31-27 2-0)", `32-28 [A "b"]`)
  expect read_game(text) fails Problem { reason: :syntax, .. }
}

test "a second game isn't dropped when one was expected" {
  expect read_game("1. 32-28 *\n1. 31-27 *") fails Problem { reason: :syntax, line: 2, .. }
}

test "a move that's mistyped as a result doesn't cut a game short" {
  var offset: Size = 0
  expect read_next_game("1. 32-28 1-1 2. 37-32", edit offset) fails Problem { reason: :syntax, .. }
}

test "Black's first move isn't taken for the start of another game" {
  text = each(`[FEN "W:WK1:B16"] 1. 1-1 1... 16-21`, "1. 32-28* 1… 19-23")
  var offset: Size = 0
  expect read_next_game(text, edit offset) fails Problem { reason: :syntax, .. }
}

test "a game isn't cut short at a move that's mistyped as a result" (seed: u64) {
  typed = typed_collection(seed, 3)
  for index, word in typed.words {
    rest = typed.words[index + 1..].filter(it => it.games_before == word.games_before)
    if not is_move(word) or rest.all(is_comment) { continue }

    expect games_before_refusal(typed.replacing(word, "1-1")) == word.games_before
  }
}

// ---- A result above the moves ----

test "a result above the moves doesn't split a game in two" {
  text = "[White \"A\"]\n[Black \"B\"]\n2-0\n\n1. 32-28 19-23 2-0"
  var offset: Size = 0
  expect read_next_game(text, edit offset) fails Problem {
    reason: :syntax,
    line: 5,
    column: 1,
    message: "the result above may be misplaced: a game with no moves needs a tag after it",
  }

  games = read_all(text.replace("\n\n", "\n[White \"C\"]\n"))
  expect games.map(one => one.all_plies().size) == [0, 2]
}

test "a game with no moves is refused for what follows its result, in that thing's own words" {
  misplaced = "the result above may be misplaced: a game with no moves needs a tag after it"
  (rest, line, message) = each(
    ("\{x}\n1. 32-28 *", 5, misplaced),
    ("\{x}\n1... 19-23 *", 5, "the game has already ended"),
    ("\{x\n1. 32-28 *", 4, "this comment is never closed"),
    ("\{x}\nRonde 2", 5, "expected a move, a comment or a variation"),
  )

  expect read_until_refused("[White \"A\"]\n2-0\n\n{rest}")
    == Reading { games: [], problem: Problem { reason: :syntax, line, column: 1, message } }
}

test "a forfeit is handed over before a runaway comment, which may hide the next game's tags" {
  text = "[White \"A\"]\n2-0\n\{Round 2\n[White \"B\"] \{a}\n1. 32-28 *"
  var offset: Size = 0
  expect read_next_game(text, edit offset) is not none
  expect read_next_game(text, edit offset) fails Problem { line: 3, column: 1, .. }
}

test "a result between a game's tags and its moves refuses that game, and no other" (seed: u64) {
  typed = typed_collection(seed, 3)
  for index, word in typed.words {
    tag = typed.words[..index].last_where(it => not is_comment(it)) else continue
    next = typed.words[index..].first_where(it => not is_comment(it)) else continue
    if not is_tag(tag) or is_tag(next) or is_result(next) { continue }

    for result in [" 2-0 ", " *\n", "\n½-½\n\n", " 0-0 \{a}\n;b\n\n\{c}\n"] {
      text = typed.inserting_before(word, result)
      expect refused_at(text) == place(text, next.start + result.size)
      expect games_before_refusal(text) == word.games_before
    }
  }
}

// ---- Comments between games ----

test "a comment between games goes with the line that it's on" {
  games = read_all("32-28 2-0 \{a} %b\n\{c} \{d}\n[A \"2\"] 31-27 *\n\{e}\n")
  expect games[0].all_items() == [:ply(0), :comment("a"), :comment("b")]
  expect games[1].all_items() == [:comment("c"), :comment("d"), :ply(0), :comment("e")]
}

test "a result's line goes on past a line break that's inside a comment" {
  games = read_all("1. 32-28 2-0 \{won on\ntime} \{b}\n\{c}\n1. 33-28 *")
  expect games.map(one => write_game(one, :when_needed))
    == ["1. 32-28 \{won on\ntime} \{b} 2-0\n", "\{c} 1. 33-28 *\n"]
}

test "no kind of blank at the end of the result's line hides that the line has ended" {
  games = read_all("32-28 2-0" + each("\u{a0}", "\u{202f}", "\u{feff}", ".") + "\n\{a} 1. 31-27")
  expect games.map(one => copy one.all_items()) == [[:ply(0)], [:comment("a"), :ply(0)]]
}

test "a comment below a result stays with its game if a blank line parts it from the next" {
  text =
    "[White \"A\"]\n1. 32-28 2-0\n\{Black lost on time}\n\n\{Round 2}\n[White \"B\"]\n1. 33-28 0-2"
  (lost, round) = (Item.comment("Black lost on time"), Item.comment("Round 2"))
  line_end = each("\n", "\r\n")
  parted = read_all(text.replace("\n", line_end))
  expect parted.map(one => copy one.all_items()) == [[:ply(0), lost], [round, :ply(0)]]

  joined = read_all(text.replace("\n\n", "\n").replace("\n", line_end))
  expect joined.map(one => copy one.all_items()) == [[:ply(0)], [lost, round, :ply(0)]]
}

// A line between two games. It may run on inside a comment in braces.
type Line = blank(Gap) | filled(Filling)

data Filling { indent: Gap, in_braces: List<Wording>, tail: Tail }

table Wording | text: Str {
  plain       | "a"
  two_lines   | "a\nb"
  paragraphs  | "a\n\nb"
}

type Tail = nothing | dot | percent | semicolon

// Returns a line's text, and its comments, which each begin with the label.
fn type_line(line: Line, label: Int, line_end: Str) -> (Text, List<Item>) {
  filling = match line {
    :blank(gap) => return ("{gap.text}", [])
    :filled(drawn) => drawn
  }

  var text = "{filling.indent.text}", comments = List<Item>()
  for index, wording in filling.in_braces {
    comment = "{label}.{index} " + wording.text.replace("\n", line_end)
    text.add("\{{comment}}")
    comments.push(:comment(comment))
  }

  match filling.tail {
    :nothing => {}
    :dot => text.add(".")
    :percent | :semicolon => {
      text.add(if filling.tail == :percent { "%{label}" } else { ";{label}" })
      comments.push(:comment("{label}"))
    }
  }

  (text, comments)
}

test "each comment between two games goes to one of them, by the first blank line" (
  beside_result: Line,
  below: List<Line>,
) {
  (result, line_end) = each(("2-0", "\n"), ("*", "\r\n"), ("½-½", "\r"))
  var text = "1. 32-28 {result}", comments = List<List<Item>>(), first_blank: Int? = none
  for index, line in [beside_result] + below {
    (typed, found) = type_line(line, index, line_end)
    if index > 0 and found.is_empty() and not typed.has('.') {
      first_blank = first_blank else index
    }

    text.add(typed + line_end)
    comments.push(found)
  }

  parting = first_blank else 1
  earlier = [Item.ply(0)] + comments[..parting].flat_map(found => found)
  later = comments[parting..].flat_map(found => found)
  for next in ["[A \"b\"]\n\n33-28", "1.\n\n33-28"] {
    expect read_all(text + next).map(one => copy one.all_items())
      == [earlier, later + [Item.ply(0)]]
  }

  // The last game takes them all.
  expect read_game(text).all_items() == earlier + later

  // A comment that's refused for a { counts as the next game's start.
  spoiled = text + "\{a\n\n[A \"b\"] 33-28 \{b} *"
  var offset: Size = 0
  expect read_next_game(spoiled, edit offset)?.all_items() == earlier
  expect read_next_game(spoiled, edit offset) fails Problem { reason: :syntax, .. }
}

// ---- Which game a fault belongs to ----

test "a bad game is placed in the whole collection, and doesn't spoil the one before" {
  text = "1. 32-28 *\n" + each("[A b]", "1. 32-29")
  var offset: Size = 0
  expect read_next_game(text, edit offset) is not none and offset == 10
  expect read_next_game(text, edit offset) fails Problem { line: 2, .. }
  expect offset == 10
}

test "a game isn't refused for the next game's comment" {
  text = concat(["1. 32-28 *\n\{Deuxi", [0xe8], "me ronde}\n1. 31-27 *"])
  var offset: Size = 0
  expect read_next_game(text, edit offset) is not none
  expect read_next_game(text, edit offset) fails Problem { reason: :encoding, line: 2, .. }
}

test "a runaway comment on a line after the result is blamed on the next game" {
  text = "1. 32-28 *\n\{Round 2" + each("\n[A \"b\"] 1. 31-27 * \{fin}", " \{a}", " \{")
  var offset: Size = 0
  expect read_next_game(text, edit offset) is not none
  expect read_next_game(text, edit offset) fails Problem { line: 2, column: 1, .. }
  expect read_game(text) fails Problem {
    message: "this comment isn't closed before the next \{",
    ..,
  }
}

test "a fault in a game's own last comment is reported before one in what follows" {
  text = concat(["[A \"b\"] 2-0 \{", [0xe8], "}\n", each("1. 32-28", "19-23", "Ronde 2", "\{x")])
  expect read_game(text) fails Problem { reason: :encoding, line: 1, column: 13, .. }
}

test "a bad comment, tag or move costs its own game, and none before it" (seed: u64) {
  typed = typed_collection(seed, 3)
  for word in typed.words {
    spoiled: List<u8> = if is_comment(word) or is_tag(word) {
      concat([word.text[..1], [0xe8], word.text[1..]])
    } else if is_move(word) {
      copy "28-29".bytes
    } else {
      continue
    }

    expect games_before_refusal(typed.replacing(word, spoiled)) == word.games_before
  }
}
