import /draughts { write_game }
import ./collection { read_all }
import ./fen

test "the moves are replayed, and a short capture gets its route" {
  replayed = read_game("1. 33-28 18-23 2. 31-27 23-29 3. 34x23 17-22 4. 27x18 13x33")
  plies = replayed.all_plies()
  expect plies.map(ply => ply.number) == [1, 1, 2, 2, 3, 3, 4, 4]
  expect plies[7].move == Move { from: 13, via: [22], to: 33 }
  expect board.members(plies[7].captured).list() == [18, 28]
  expect plies[7].after == fen.parse("W:W23,32,35-50:B1-12,14-16,19,20,33")
}

test "marks and comments keep their places" {
  expect read_game("\{a} 1. 32-28! \{b} 1... 19-23").all_items()
    == [:comment("a"), :ply(0), :mark("!"), :comment("b"), :ply(1)]

  expect read_game("! 1. 32-28") fails Problem { reason: :syntax, .. }
}

test "a double mark in brackets isn't taken for a variation" {
  expect read_game("1. 32-28 (!?)").all_items() == [:ply(0), :mark("(!?)")]
}

test "a mark after a move's number isn't given to the move before" {
  text = "1. 32-28 19-23 2. " + each("?? *", "! 28x19", "\{illisible} ?", "(18-22) ?")
  expect read_game(text) fails Problem { reason: :syntax, .. }
}

test "a number that ends a variation doesn't stop a mark on the outer move" {
  expect read_game("1. 32-28 (1. 31-27 19-23 2.) ?").all_items().last() == :mark("?")
}

test "an illegal move is refused where it stands" {
  expect read_game("1. 32-28 19-23\n2. 31-27") fails Problem {
    reason: :illegal_move,
    line: 2,
    column: 4,
    message: "31-27 is illegal: White has to play 28x19",
  }
}

test "numbers may be left out, but mustn't be wrong" {
  expect read_game("32-28 19-23 28x19") == read_game("1.32-28 1...19-23 2.28x19")
  text = each("2. 32-28", "1. 32-28 2. 19-23", "1. 32-28 19-23 3. 28x19")
  expect read_game(text) fails Problem { reason: :wrong_number, .. }
}

test "a variation replaces the move before it, and the outer line then goes on" {
  replayed = read_game("1. 32-28 (1. 33-29) (1. 31-27 19-23 (1... 17-21) 2. 33-28) 19-23 2. 28x19")
  plies = replayed.all_plies()
  expect plies.map(ply => ply.previous) == [none, none, none, 2, 2, 3, 0, 6]
  expect plies.map(ply => ply.depth) == [0, 1, 1, 1, 2, 1, 0, 0]
  expect plies.map(ply => ply.number) == [1, 1, 1, 1, 1, 2, 1, 2]
  expect plies[5].after == fen.parse("B:W27,28,32,34-50:B1-18,20,23")
  expect plies[7].after == fen.parse("B:W19,31,33-50:B1-18,20")
}

test "a variation's moves have to be legal in its own position" {
  text = each("32-28 (19-23)", "32-28 19-23 (18-22 28x19)", "32-28 (31-27) 19-23 27-22")
  expect read_game(text) fails Problem { reason: :illegal_move, .. }
}

test "a misplaced bracket is refused" {
  text = each("(32-28)", "32-28)", "32-28 ()", "32-28 ((31-27))", "32-28 (! 31-27)")
  expect read_game(text) fails Problem { reason: :syntax, .. }
  expect read_game("32-28 (31-27 (33-28)") fails Problem { reason: :syntax, column: 7, .. }
}

test "tags are kept in order" {
  replayed = read_game(`% 1963` + "\n" + `[White "Baba Sy"] [GameType "20,W,10,10,N2,0"] 1. 32-28`)
  expect replayed.all_tags().map(tag => tag.name) == ["White", "GameType"]
  expect replayed.tag("White") == "Baba Sy" and replayed.tag("Black") is none
  expect replayed.all_items() == [:comment(" 1963"), :ply(0)]
}

test "a bad tag is refused" {
  text = each(`[A "1"] [A "2"]`, `[FEN "W:W28:B28"]`, `[GameType "21"]`, `[Result "2-0"] 0-2`)
  expect read_game(text) fails Problem { reason: :bad_tag, .. }
}

test "a game from a set-up position may begin at any number, with either side" {
  setup = `[FEN "B:W32:B19"] `
  expect read_game(setup + "41... 19-23 42. 32-28").all_plies().map(ply => ply.number) == [41, 42]
  expect read_game(setup + "19-23 2. 32-28").all_plies().map(ply => ply.number) == [1, 2]

  text =
    each("41... 19-23 41. 32-28", "19-23 42. 32-28", "0... 19-23", "9223372036854775807. 19-23")
  expect read_game(setup + text) fails Problem { reason: :wrong_number, .. }
}

test "two different first numbers are refused" {
  expect read_game(`[FEN "B:W32:B19"] 40. 41... 19-23`) fails Problem { reason: :wrong_number, .. }
}

test "a GameType has to be 20, and not only begin with it" {
  expect read_game(each(`[GameType "200"]`, `[GameType "2,0"]`)) fails Problem {
    reason: :bad_tag,
    ..,
  }
}

test "an ambiguous capture is refused" {
  expect read_game(`[FEN "W:WK47:B14,19,29,31,42"] 1. 47x36`) fails Problem {
    reason: :ambiguous_move,
    column: 35,
    ..,
  }
}

test "a game needs a tag or a move" {
  expect read_game(each("", " \n", "*", "\{a} 2-0")) fails Problem { reason: :no_game, .. }
  expect read_game(`[White "Forfeit"] 0-2`).outcome() == :black_won
}

test "a comment whose closing brace was forgotten doesn't swallow the next game" {
  text = "[White \"A\"]\n1. 32-28 \{good 19-23 2-0\n\n[White \"B\"]\n1. 33-28 18-23 \{on time} 0-2"
  var offset: Size = 0
  expect read_next_game(text, edit offset) fails Problem {
    reason: :syntax,
    line: 2,
    column: 10,
    ..,
  }
}

test "a Result tag that's typed after the moves doesn't go to the next game" {
  text = "[White \"A\"]\n1. 32-28 19-23\n[Result \"2-0\"]\n\n[White \"B\"]\n1. 33-28 *"
  var offset: Size = 0
  first = read_next_game(text, edit offset) else panic("A's game comes first")
  expect first.tag("White") == "A" and first.outcome() == :unknown
  expect read_next_game(text, edit offset) fails Problem { line: 5, column: 1, .. }
}

test "a forfeit that has only tags doesn't merge with the next game" {
  line_end = each("\n", "\r\n")
  text = "[White \"A\"]\n[Result \"2-0\"]\n\n[Event \"B\"]\n1. 32-28 *"
  expect read_all(text.replace("\n", line_end)) fails Problem { line: 4, column: 1, .. }

  games = read_all(text.replace("\n\n", "\n2-0\n").replace("\n", line_end))
  expect games.map(one => one.outcome()) == [:white_won, :unknown]
}

test "a blank line means nothing inside a comment or a tag, or after the tags" {
  games = read_all("[White \"A\"]\n\{one\n\ntwo}\n[Black \"B\"]\n\n\n1. 32-28\n\n19-23 *")
  expect games.map(one => one.all_tags().size) == [2]
  expect games[0].all_items() == [:comment("one\n\ntwo"), :ply(0), :ply(1)]
  expect read_game("\{a}\n\n[A \"1\"]\n[B\n\n\"2\"]").all_tags().size == 2
}

test "a line that holds a comment or a dot isn't blank, and doesn't hide one that is" {
  line = each("%", "\{}", "...")
  expect read_game("[A \"1\"]\n{line}\n[B \"2\"]").all_tags().size == 2

  lines = each("\n{line}", "{line}\n")
  expect read_game("[A \"1\"]\n{lines}\n[B \"2\"]") fails Problem { reason: :bad_tag, line: 4, .. }
}

test "a move with no last square doesn't take the next move's number for it" {
  text = each(
    "[FEN \"W:W50:BK5\"]\n31. 50-44 5-\n32. 44-40 2-0",
    "[FEN \"W:W27,50:B17\"]\n27. 27-22 17x 28. 50-44 *",
  )

  expect read_game(text) fails Problem { reason: :syntax, line: 2, column: 11, .. }
  expect read_game("[FEN \"W:WK5:B1\"]\n32. 5- 32… 1-6 *") fails Problem { line: 2, column: 5, .. }
}

test "a move may have a blank before its last square or a dot after it, but not both" {
  expect read_game("1. 32-28. 19 - 23 2. 28x\n19 14x23 2 - 0.")
    == read_game("1. 32-28 19-23 2. 28x19 14x23 2-0")
  expect read_game("1. 32 - 28. 19-23 *") fails Problem { line: 1, column: 4, .. }
}

test "a dot on a later line makes a last square look like a move's number too" {
  expect read_game("1. 32 - 28\n... 19-23 *") fails Problem {
    reason: :syntax,
    line: 1,
    column: 4,
    message: "this move may lack its last square: 28 looks like a move's number",
  }
}

test "a ; between moves doesn't turn the rest of them into a comment" {
  expect read_game("[Result \"2-0\"]\n1. 32-28 19-23; 2. 28x19 14x23\n2-0") fails Problem {
    reason: :syntax,
    line: 2,
    column: 15,
    message: "this ; may hide a move or a result: a comment can go in braces",
  }

  expect read_game("1. 32-28 ;½-½") fails Problem { line: 1, column: 10, .. }
}

test "every other ; begins a comment, and so does every %" {
  replayed =
    read_game("; 2026 final\n1. 32-28 ; not 33-29\n19-23 % 18-23 too\n\{a; 2} 2-0 ; 40 minutes")
  expect replayed.all_items() == [
    :comment(" 2026 final"),
    :ply(0),
    :comment(" not 33-29"),
    :ply(1),
    :comment(" 18-23 too"),
    :comment("a; 2"),
    :comment(" 40 minutes"),
  ]
}

test "README.md's slips that still get through each give one game, with this result" {
  (text, outcome) = each(
    ("1. 32-28 \{good 2-0\n[A \"b\"] 1. 33-28 ;}\n0-2", Outcome.black_won),
    (`[Result "4-6"] 1. 32-28`, Outcome.unknown),
    (`[FEN "W:WK1:B16"] 1. 1-1`, Outcome.drawn),
    (`[Result "1-1"] [FEN "W:WK1:B16"] 1. 1 - 1`, Outcome.drawn),
    (`[Result "1-1"] [FEN "W:WK1:B16"] 1-1`, Outcome.drawn),
    ("[Result \"2-0\"]\n[White \"B\"]\n1. 33-28 *", Outcome.white_won),
    ("[White \"A\"]\n[Result \"2-0\"]\n\n1. 33-28 *", Outcome.white_won),
  )

  expect read_all(text).map(one => one.outcome()) == [outcome]
}

test "a * that's meant to mark a forced move ends the game" {
  text = "[Result \"2-0\"]\n1. 32-28 19-23 2. 28x19*"
  expect write_game(read_game(text), :when_needed)
    == "[Result \"2-0\"]\n\n1. 32-28 19-23 2. 28x19 2-0\n"
  expect read_game(text + " 14x23") fails Problem {
    reason: :syntax,
    line: 2,
    column: 26,
    message: "the game has already ended",
  }
}

test "2-08 that's cut off as 2-0 is read as a win" {
  cut = read_game("[Result \"2-0\"]\n[FEN \"W:WK2:BK45\"]\n1. 2-0")
  expect cut.outcome() == :white_won and cut.all_plies().is_empty()
}

test "a fen tag in small letters is kept, and sets up nothing" {
  replayed = read_game("[fen \"W:W32:B1\"]\n1. 33-28 19-23 *")
  expect replayed.tag("fen") == "W:W32:B1" and replayed.starting_position() == board.opening
}

test "README.md's limits of the slips that are caught give games with this many moves" {
  (text, counts) = each(
    (`[FEN "W:W50:BK5"] 31. 50-44 5-32. 44-40 2-0`, "3"),
    (`[FEN "B:W22,23:B17"] 17x 28x19`, "1"),
    (`[FEN "W:WK1:B16"] 1. 1- 1...`, "0"),
    ("1. 32-28 % 19-23\n2-0", "1"),
    ("[A \"b\"] 1. ; 32-28\n2-0", "0"),
    ("1. 32-28 19-23; \{good} 2. 28x19\n2-0", "2"),
    ("1. 32-28; ... 19-23\n2-0", "1"),
    ("[White \"A\"]\n2-0\n[Black \"B\"]\n1. 32-28 2-0", "0 1"),
    (`[Result "forfait 0-2"] 1. 32-28 2-0`, "1"),
    (`[Result "0-2. Forfait"] 1. 32-28 2-0`, "1"),
  )

  expect read_all(text).map(one => "{one.all_plies().size}").join(" ") == counts
}

test "the accepted tags stop before a fault among them, and leave out a tag that's refused" {
  fault = each(
    `[A "2"]`,
    `[FEN "W:W28:B28"]`,
    `[GameType "21"]`,
    `[B "2]`,
    `B "2"]`,
    "\n\n[B \"2\"]",
    "\{a \{b}",
  )

  text = `[A "1"] ` + fault + ` [C "3"] 32-28 *`
  expect accepted_tags(Scanner.new(text, 0)) == [Tag { name: "A", value: "1" }]
}

test "the accepted Result tag is in draughts points, whatever follows the moves" {
  (typed, value) = each(("1-0", "2-0"), ("*", "*"))
  text = "[Result \"{typed}\"] 1. 32-28 1-1 2. 37-32"
  expect accepted_tags(Scanner.new(text, 0)) == [Tag { name: "Result", value }]
}
