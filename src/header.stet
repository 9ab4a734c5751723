// A game's tags. Most are only kept, but FEN, GameType and Result say something about the moves.

import ./board { Position }
import ./fen
import ./outcome { Outcome }
import ./tag { Tag, is_tag_name }
import ./tokens { Scanner }

// Why a tag was refused. `message` is for the typist.
pub data BadTag { message: Text }

// Makes a tag from a caller's bytes, unless a score couldn't hold it.
pub fn to_tag(name: [u8], value: [u8]) -> Tag fails BadTag {
  if not is_tag_name(name) {
    fail BadTag {
      message: "a tag's name needs one or more ASCII letters, digits or _, and nothing else",
    }
  }

  if tokens.has_line_end(value) {
    fail BadTag { message: "a tag's value can't hold a line break" }
  }

  Tag { name: decode(name), value: decode(value) }
}

fn decode(bytes: [u8]) -> Text {
  bytes.utf8() else fail BadTag { message: "this tag isn't in UTF-8" }
}

pub type Header {
  values: Map<Text, Text> = Map(),
  // The position that a FEN tag gave.
  pub readonly setup: Position? = none,
  pub readonly outcome: Outcome = :unknown,
}

pub fn Header.new() -> Header { Header {} }

pub fn Header.is_empty(self) -> Bool { @values.is_empty() }

pub fn Header.value(self, name: Str) -> Str? { @values.get(name) }

pub fn Header.tags(self) -> List<Tag> { @values.map((name, value) => Tag { name, value }) }

// A tag that's refused isn't kept.
pub fn Header.add(edit self, take tag: Tag) fails BadTag {
  if @values.has(tag.name) { fail BadTag { message: "there's already a {tag.name} tag" } }
  @set(tag, played_from: none)
}

// Replaces the value of the tag that has this name, or else adds the tag after the last.
// `played_from` is the position before the game's first move, or none if it has no move yet.
pub fn Header.set(edit self, take tag: Tag, played_from: Position?) fails BadTag {
  match tag.name {
    "GameType" => check_game_type(tag.value)
    "FEN" => @setup = read_setup(tag.value, played_from)

    // A value that states no result, such as "4-6", is only kept.
    "Result" => if read_result(tag.value) is some(stated) {
      @record(stated.outcome, complaint: "this game's result is")
      respell(edit tag.value, stated, @outcome)
    }
    else => {}
  }

  @values[tag.name] = tag.value
}

const international = "20"

fn check_game_type(value: Str) {
  if value.cut(',').0.trim() != international {
    fail BadTag { message: "only international draughts, GameType 20, can be read" }
  }
}

fn read_setup(value: Str, played_from: Position?) -> Position {
  setup = fen.parse(value) else fail BadTag { message: "this FEN isn't a possible position" }
  if played_from is some(start) and start != setup {
    fail BadTag { message: "this game's moves were played from another position" }
  }

  setup
}

// Takes the result from the end of the moves. PDN also uses * just to end a game, so there it
// doesn't contradict the tag.
pub fn Header.settle(edit self, outcome: Outcome) fails BadTag {
  if outcome == :unknown { return }
  @record(outcome, complaint: "the Result tag says")
  if edit @values.get("Result") is some(value) and read_result(value) is some(stated) {
    respell(edit value, stated, outcome)
  }
}

// A finished game keeps its result. Even * is refused, since reading would put the result back in
// its place. A refusal's message is the complaint, and then the result that stands.
fn Header.record(edit self, outcome: Outcome, complaint: Str) {
  if @outcome != :unknown and @outcome != outcome {
    fail BadTag { message: "{complaint} {@outcome.points}" }
  }

  @outcome = outcome
}

// A finished game's Result tag has its points, unless it says more, when it stays as it was typed.
fn respell(edit value: Text, stated: StatedResult, outcome: Outcome) {
  if outcome != :unknown and not stated.has_more_text { value = outcome.points }
}

// What a Result tag's value says.
type StatedResult { outcome: Outcome, has_more_text: Bool }

// Reads a result in any form that may end a game. A finished one may have a blank and more text
// after it, as in "0-2 forfait". Returns none for any other value.
fn read_result(value: Str) -> StatedResult? {
  var scanner = Scanner.new(value, 0)
  token = scanner.next_token() catch _ { return none }
  :outcome(outcome) = token else return none

  has_blank = not scanner.eat_blanks().is_empty()
  has_more_text = scanner.peek_byte() is not none
  if has_more_text and (outcome == :unknown or not has_blank) { return none }
  StatedResult { outcome, has_more_text }
}
