// Reading one game: its moves and their numbers, variations, marks and tags.

import /draughts { write_game }
import ./collection { place, refused_at }
import ./fen
import ./typist { is_comment, is_mark, is_move, typed_collection }

// ---- Moves ----

test "the moves are replayed, and a short capture gets its route" {
  replayed = read_game("1. 33-28 18-23 2. 31-27 23-29 3. 34x23 17-22 4. 27x18 13x33")
  plies = replayed.all_plies()
  expect plies.map(ply => ply.number) == [1, 1, 2, 2, 3, 3, 4, 4]
  expect plies[7].move == Move { from: 13, via: [22], to: 33 }
  expect board.members(plies[7].captured).list() == [18, 28]
  expect plies[7].after == fen.parse("W:W23,32,35-50:B1-12,14-16,19,20,33")
}

test "an illegal move is refused where it stands" {
  expect read_game("1. 32-28 19-23\n2. 31-27") fails Problem {
    reason: :illegal_move,
    line: 2,
    column: 4,
    message: "31-27 is illegal: White has to play 28x19",
  }
}

test "an ambiguous capture is refused" {
  expect read_game(`[FEN "W:WK47:B14,19,29,31,42"] 1. 47x36`) fails Problem {
    reason: :ambiguous_move,
    column: 35,
    ..,
  }
}

test "a game needs a tag or a move" {
  expect read_game(each("", " \n", "*", "\{a} 2-0")) fails Problem { reason: :no_game, .. }
  expect read_game(`[White "Forfeit"] 0-2`).outcome() == :black_won
}

// ---- Move numbers ----

test "numbers may be left out, but mustn't be wrong" {
  expect read_game("32-28 19-23 28x19") == read_game("1.32-28 1...19-23 2.28x19")
  text = each("2. 32-28", "1. 32-28 2. 19-23", "1. 32-28 19-23 3. 28x19")
  expect read_game(text) fails Problem { reason: :wrong_number, .. }
}

test "a game from a set-up position may begin at any number, with either side" {
  setup = `[FEN "B:W32:B19"] `
  expect read_game(setup + "41... 19-23 42. 32-28").all_plies().map(ply => ply.number) == [41, 42]
  expect read_game(setup + "19-23 2. 32-28").all_plies().map(ply => ply.number) == [1, 2]

  text =
    each("41... 19-23 41. 32-28", "19-23 42. 32-28", "0... 19-23", "9223372036854775807. 19-23")
  expect read_game(setup + text) fails Problem { reason: :wrong_number, .. }
}

test "two different first numbers are refused" {
  expect read_game(`[FEN "B:W32:B19"] 40. 41... 19-23`) fails Problem { reason: :wrong_number, .. }
}

// ---- Variations ----

test "a variation replaces the move before it, and the outer line then goes on" {
  replayed = read_game("1. 32-28 (1. 33-29) (1. 31-27 19-23 (1... 17-21) 2. 33-28) 19-23 2. 28x19")
  plies = replayed.all_plies()
  expect plies.map(ply => ply.previous) == [none, none, none, 2, 2, 3, 0, 6]
  expect plies.map(ply => ply.depth) == [0, 1, 1, 1, 2, 1, 0, 0]
  expect plies.map(ply => ply.number) == [1, 1, 1, 1, 1, 2, 1, 2]
  expect plies[5].after == fen.parse("B:W27,28,32,34-50:B1-18,20,23")
  expect plies[7].after == fen.parse("B:W19,31,33-50:B1-18,20")
}

test "a variation's moves have to be legal in its own position" {
  text = each("32-28 (19-23)", "32-28 19-23 (18-22 28x19)", "32-28 (31-27) 19-23 27-22")
  expect read_game(text) fails Problem { reason: :illegal_move, .. }
}

test "a misplaced bracket is refused" {
  text = each("(32-28)", "32-28)", "32-28 ()", "32-28 ((31-27))", "32-28 (! 31-27)")
  expect read_game(text) fails Problem { reason: :syntax, .. }
  expect read_game("32-28 (31-27 (33-28)") fails Problem { reason: :syntax, column: 7, .. }
}

// ---- Marks ----

test "marks and comments keep their places" {
  expect read_game("\{a} 1. 32-28! \{b} 1... 19-23").all_items()
    == [:comment("a"), :ply(0), :mark("!"), :comment("b"), :ply(1)]

  expect read_game("! 1. 32-28") fails Problem { reason: :syntax, .. }
}

test "a double mark in brackets isn't taken for a variation" {
  expect read_game("1. 32-28 (!?)").all_items() == [:ply(0), :mark("(!?)")]
}

test "a mark after a move's number isn't given to the move before" {
  text = "1. 32-28 19-23 2. " + each("?? *", "! 28x19", "\{illisible} ?", "(18-22) ?")
  expect read_game(text) fails Problem { reason: :syntax, .. }
}

test "a number that ends a variation doesn't stop a mark on the outer move" {
  expect read_game("1. 32-28 (1. 31-27 19-23 2.) ?").all_items().last() == :mark("?")
}

type Judgment = good | bad

test "any run of ! and ? is one mark, in brackets or not" (first: Judgment, rest: List<Judgment>) {
  run = ([first] + rest).map(judgment => if judgment == :good { "!" } else { "?" }).join("")
  for mark in ["{run}", "({run})"] {
    replayed = read_game("32-28 {mark} (31-27{mark})")
    expect replayed.all_items()
      == [:ply(0), :mark(mark), :variation_start, :ply(1), :mark(mark), :variation_end]
    expect read_game(write_game(replayed, :when_needed)) == replayed
  }
}

test "a mark is accepted just where it follows a move, or one of its variations" (seed: u64) {
  typed = typed_collection(seed, 1)
  for index, word in typed.words {
    text = typed.inserting_before(word, " $99 ")
    judged = typed.words[..index].last_where(it => not is_comment(it) and not is_mark(it))
    if judged is some(earlier) and (is_move(earlier) or earlier.text == ")") {
      expect read_game(text).all_items().has(:mark("$99"))
    } else {
      expect refused_at(text) == place(text, word.start + 1)
    }
  }
}

// ---- Tags ----

test "tags are kept in order" {
  replayed = read_game(`% 1963` + "\n" + `[White "Baba Sy"] [GameType "20,W,10,10,N2,0"] 1. 32-28`)
  expect replayed.all_tags().map(tag => tag.name) == ["White", "GameType"]
  expect replayed.tag("White") == "Baba Sy" and replayed.tag("Black") is none
  expect replayed.all_items() == [:comment(" 1963"), :ply(0)]
}

test "a bad tag is refused" {
  text = each(`[A "1"] [A "2"]`, `[FEN "W:W28:B28"]`, `[GameType "21"]`, `[Result "2-0"] 0-2`)
  expect read_game(text) fails Problem { reason: :bad_tag, .. }
}

test "a GameType has to be 20, and not only begin with it" {
  expect read_game(each(`[GameType "200"]`, `[GameType "2,0"]`)) fails Problem {
    reason: :bad_tag,
    ..,
  }
}

test "the accepted tags stop before a fault among them, and leave out a tag that's refused" {
  fault = each(
    `[A "2"]`,
    `[FEN "W:W28:B28"]`,
    `[GameType "21"]`,
    `[B "2]`,
    `B "2"]`,
    "\n\n[B \"2\"]",
    "\{a \{b}",
  )

  text = `[A "1"] ` + fault + ` [C "3"] 32-28 *`
  expect accepted_tags(Scanner.new(text, 0)) == [Tag { name: "A", value: "1" }]
}

test "the accepted Result tag is in draughts points, whatever follows the moves" {
  (typed, value) = each(("1-0", "2-0"), ("*", "*"))
  text = "[Result \"{typed}\"] 1. 32-28 1-1 2. 37-32"
  expect accepted_tags(Scanner.new(text, 0)) == [Tag { name: "Result", value }]
}
