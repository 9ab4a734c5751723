// Setting a tag on a game that has been read.

import random
import /draughts { read_game, write_game }
import /src/fen
import /src/game { Game }
import /src/header { BadTag }
import /src/outcome { Outcome }
import /src/tag { Tag }
import /src/typist { Contents, Typist, contents }

// Returns the clean score with the tag set, which has to read back as the same game.
fn tagged(typed: Str, name: Str, value: Str) -> Text {
  var changed = read_game(typed)
  changed.set_tag(name, value)
  score = write_game(changed, :when_needed)
  expect read_game(score) == changed
  score
}

// Returns the message of the refusal, which has to leave the game as it was.
fn bad_tag_message(typed: Str, name: [u8], value: [u8]) -> Text? {
  var changed = read_game(typed)
  changed.set_tag(name, value) catch bad {
    expect changed == read_game(typed) and changed.all_tags() == read_game(typed).all_tags()
    return bad.message
  }

  none
}

test "a new tag is added after the last" {
  expect tagged("[White \"A\"]\n[Black \"B\"]\n1. 32-28 19-23 2-0", "Event", "Dakar Open")
    == "[White \"A\"]\n[Black \"B\"]\n[Event \"Dakar Open\"]\n\n1. 32-28 19-23 2-0\n"
  expect tagged("1. 33-28 *", "Round", "3") == "[Round \"3\"]\n\n1. 33-28 *\n"
}

test "a tag that's there gets the new value, and keeps its place" {
  typed = "[White \"Baba Si\"]\n[Black \"B\"]\n1. 32-28! \{solid} (1. 33-29) 18-23 *"
  expect tagged(typed, "White", "Baba Sy")
    == "[White \"Baba Sy\"]\n[Black \"B\"]\n\n1. 32-28! \{solid} (1. 33-29) 1... 18-23 *\n"
}

test "a name is case-sensitive, and a value is given as it's meant" {
  typed = "[Site \"Dakar\"]\n1. 32-28 *"
  expect tagged(typed, "site", `Club "Thiès"`)
    == "[Site \"Dakar\"]\n" + `[site "Club \"Thiès\""]` + "\n\n1. 32-28 *\n"
  expect tagged(typed, "Site", "") == "[Site \"\"]\n\n1. 32-28 *\n"
  expect tagged(typed, "Site", `\"\`) == `[Site "\\\"\\"]` + "\n\n1. 32-28 *\n"
  for name in ["fen", "result", "gametype"] {
    expect bad_tag_message("32-28 2-0", name, "0-2") is none
  }
}

test "a name needs ASCII letters, digits or _, and nothing else" {
  message = "a tag's name needs one or more ASCII letters, digits or _, and nothing else"
  typed = "[White \"A\"]\n1. 32-28 *"
  for name in ["White Club", "", " White", "Thiès"] {
    expect bad_tag_message(typed, name, "Diaraf") == message
  }

  allowed = "ABCDEFGHIJKLMNOPQRSTUVWXYZabcdefghijklmnopqrstuvwxyz0123456789_"
  for code in 0..256 {
    expect (bad_tag_message(typed, [u8(code)], "Diaraf") is none) == allowed.bytes.has(u8(code))
  }
}

test "a value that no score could hold is refused" {
  typed = `[Site "Dakar"] 32-28 *`
  name = each("Site", "Event")
  for value in ["a\nb", "a\r", "\r\n"] {
    expect bad_tag_message(typed, name, value) == "a tag's value can't hold a line break"
  }

  expect bad_tag_message(typed, name, concat(["Thi", [0xe8], "s"])) == "this tag isn't in UTF-8"
}

test "a GameType has to be 20" {
  typed = each("", `[GameType "20"] `) + "32-28 *"
  expect tagged(typed, "GameType", "20,W") == "[GameType \"20,W\"]\n\n1. 32-28 *\n"
  for value in ["21", "200", ""] {
    expect bad_tag_message(typed, "GameType", value)
      == "only international draughts, GameType 20, can be read"
  }
}

test "a FEN has to be a possible position" {
  typed = each("32-28 *", `[FEN "W:W32:B19"] 32-28 *`, `[FEN "W:W32:B19"] *`)
  expect bad_tag_message(typed, "FEN", each("", "W:W28:B28"))
    == "this FEN isn't a possible position"
}

test "a FEN may spell out the position that the moves were played from" {
  expect tagged("32-28 *", "FEN", "W:W31-50:B1-20") == "[FEN \"W:W31-50:B1-20\"]\n\n1. 32-28 *\n"
  expect tagged(`[FEN "B:W31,32:B19"] 41... 19-23 *`, "FEN", "B:B19:W31-32")
    == "[FEN \"B:B19:W31-32\"]\n\n41... 19-23 *\n"
}

test "a FEN can't put the moves in another position, even one where they're legal" {
  typed = each("", `[FEN "W:W32:B19"] `) + "32-28 *"
  expect bad_tag_message(typed, "FEN", each("W:W31:B19", "W:W32:B20", "W:WK32:B19", "B:W32:B19"))
    == "this game's moves were played from another position"
}

test "a game with no moves starts from the FEN that it's given" {
  var study = read_game(each(`[Event "Study"] *`, `[FEN "W:W32:B19"] *`))
  study.set_tag("FEN", "B:WK47:B14")
  expect study.starting_position() == fen.parse("B:WK47:B14")
  expect read_game(write_game(study, :when_needed)) == study
}

test "a Result finishes a game, and is written in draughts points" {
  typed = each("32-28", `[Result "*"] 32-28 *`, `[Result "4-6"] 32-28 *`)
  (value, points) = each(("2-0", "2-0"), ("0 – 1", "0-2"), ("½-½", "1-1"), ("*", "*"))
  expect tagged(typed, "Result", value) == "[Result \"{points}\"]\n\n1. 32-28 {points}\n"
}

test "a finished game keeps its result, whatever Result it's given" {
  typed = each("32-28 2-0", `[Result "2-0"] 32-28 2-0`, `[Result "2-0"] 32-28 *`)
  for value in ["0-2", "1/2-1/2", "0-0", "*"] {
    expect bad_tag_message(typed, "Result", value) == "this game's result is 2-0"
  }

  for (value, kept) in [("1-0", "2-0"), ("4-6", "4-6"), ("", "")] {
    expect tagged(typed, "Result", value) == "[Result \"{kept}\"]\n\n1. 32-28 2-0\n"
  }
}

test "a Result with more text counts as the result that it begins with, and is kept as typed" {
  won = "[Result \"2-0\"]\n1. 32-28 2-0"
  expect bad_tag_message(won, "Result", "0-2 forfait") == "this game's result is 2-0"
  expect tagged(won, "Result", "1-0 au temps") == "[Result \"1-0 au temps\"]\n\n1. 32-28 2-0\n"
  expect tagged("1. 32-28 *", "Result", "0-2 forfait")
    == "[Result \"0-2 forfait\"]\n\n1. 32-28 0-2\n"
}

test "a result that came from a tag with more text is kept, and dots alone aren't more text" {
  typed = "[Result \"1-0 au temps\"]\n1. 32-28 *"
  expect bad_tag_message(typed, "Result", each("0-2", "*")) == "this game's result is 2-0"
  expect tagged(typed, "Result", "1-0 ...") == "[Result \"2-0\"]\n\n1. 32-28 2-0\n"
}

const names: List<Text> = ["White", "white", "Round", "Result", "FEN", "GameType", "A b", ""]

const values: List<Text> = [
  "",
  "20",
  "*",
  "2-0",
  "0-1",
  "½-½",
  "4-6",
  "0-2 forfait",
  "1-0 au temps",
  "0-20 points",
  "* en cours",
  "W:W31-50:B1-20",
  "B:W32:B19",
  `"Le Lion" \`,
  "] \{ %",
  "two\nlines",
]

table outcome_meant(value: Str) -> Outcome? {
  "*"            => :unknown
  "2-0"          => :white_won
  "0-1"          => :black_won
  "½-½"          => :drawn
  "0-2 forfait"  => :black_won
  "1-0 au temps" => :white_won
  else           => none
}

// A plain model of setting a tag, which returns none for a refusal.
fn with_tag(before: Contents, name: Str, value: Str) -> Contents? {
  if name is "A b" | "" or value.has('\n') or (name == "GameType" and value != "20") { return none }

  var after = before, tag = Tag { name, value }
  if name == "FEN" {
    after.start = try fen.parse(value)
    if before.steps.first() is some(step) and step.before != after.start { return none }
  }

  if name == "Result" and outcome_meant(value) is some(outcome) {
    if not [:unknown, outcome].has(before.outcome) { return none }
    after.outcome = outcome
    if not value.has(' ') { tag.value = outcome.points }
  }

  if after.tags.find_where(other => other.name == name) is some(at) {
    after.tags[at] = tag
  } else {
    after.tags.push(tag)
  }

  after
}

test "tags that are set in turn agree with a plain model, and the score reads back" (seed: u64) {
  var typed = Typist { rng: random.new(seed) }, rng = random.new(seed)
  var expected = typed.type_collection(1)[0], changed = read_game(typed.text)
  for _ in 0..30 {
    name = names[rng.below(names.size)]
    value = values[rng.below(values.size)]
    if with_tag(expected, name, value) is some(after) {
      changed.set_tag(name, value)
      expected = after
    } else {
      expect changed.set_tag(name, value) fails BadTag { .. }
    }

    expect contents(changed) == expected
    expect contents(read_game(write_game(changed, :when_needed))) == expected
  }
}

test "any value on one line is kept, and any other is refused" (value: Text) {
  if value.has('\n') or value.has('\r') {
    expect bad_tag_message("32-28", "Event", value) is not none
  }

  line = value.replace("\n", "").replace("\r", "")
  expect read_game(tagged("32-28", "Event", line)).tag("Event") == line
}
