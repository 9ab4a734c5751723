// A game's tags. Most are only kept, but FEN, GameType and Result say something about the moves.

import ./board { Position }
import ./fen
import ./outcome { Outcome }
import ./tag { Tag, is_tag_name }
import ./tokens { Scanner }

// Why a tag was refused. `message` is for the typist.
pub data BadTag { message: Text }

// Makes a tag from a caller's bytes, unless a score couldn't hold it.
pub fn to_tag(name: [u8], value: [u8]) -> Tag fails BadTag {
  if not is_tag_name(name) {
    fail BadTag {
      message: "a tag's name needs one or more ASCII letters, digits or _, and nothing else",
    }
  }

  if tokens.has_line_end(value) {
    fail BadTag { message: "a tag's value can't hold a line break" }
  }

  Tag { name: decode(name), value: decode(value) }
}

fn decode(bytes: [u8]) -> Text {
  bytes.utf8() else fail BadTag { message: "this tag isn't in UTF-8" }
}

pub type Header {
  values: Map<Text, Text> = Map(),
  // The position that a FEN tag gave.
  pub readonly setup: Position? = none,
  pub readonly outcome: Outcome = :unknown,
}

pub fn Header.new() -> Header { Header {} }

pub fn Header.is_empty(self) -> Bool { @values.is_empty() }

pub fn Header.value(self, name: Str) -> Str? { @values.get(name) }

pub fn Header.tags(self) -> List<Tag> { @values.map((name, value) => Tag { name, value }) }

// A tag that's refused isn't kept.
pub fn Header.add(edit self, take tag: Tag) fails BadTag {
  if @values.has(tag.name) { fail BadTag { message: "there's already a {tag.name} tag" } }
  @set(tag)
}

// Replaces the value of the tag that has this name, or else adds the tag after the last.
pub fn Header.set(edit self, take tag: Tag) fails BadTag {
  // Even * is refused for a finished game, since reading would put the result back in its place.
  stated = if tag.name == "Result" { stated_outcome(tag.value) } else { none }
  if stated is some(outcome) and @outcome != :unknown and @outcome != outcome {
    fail BadTag { message: "this game's result is {@outcome.points}" }
  }

  if tag.name == "GameType" and tag.value.cut(',').0.trim() != international {
    fail BadTag { message: "only international draughts, GameType 20, can be read" }
  }

  if tag.name == "FEN" {
    @setup = fen.parse(tag.value) else fail BadTag { message: "this FEN isn't a possible position" }
  }

  @values[tag.name] = tag.value

  // A result in some other system of points stays as it was typed.
  if stated is some(outcome) { @settle(outcome) }
}

const international = "20"

// Records a result, from the Result tag or from the end of the moves. PDN also uses * just to end a
// game, so that doesn't contradict the tag.
pub fn Header.settle(edit self, outcome: Outcome) fails BadTag {
  if outcome == :unknown { return }
  if @outcome != :unknown and @outcome != outcome {
    fail BadTag { message: "the Result tag says {@outcome.points}" }
  }

  @outcome = outcome

  // A value that says more than its result stays as it was typed.
  if edit @values.get("Result") is some(value) and parse_outcome(value) is not none {
    value = outcome.points
  }
}

// Reads a text that holds just a result, in any form that may end a game.
fn parse_outcome(text: Str) -> Outcome? {
  var scanner = Scanner.new(text, 0)
  token = scanner.next_token() catch _ { return none }
  if token is :outcome(outcome) and scanner.peek_byte() is none { outcome } else { none }
}

// Reads a Result tag's value. A finished result may have a blank and more text after it, as in
// "0-2 forfait".
fn stated_outcome(value: Str) -> Outcome? {
  var scanner = Scanner.new(value, 0)
  token = scanner.next_token() catch _ { return none }
  if token is :outcome(outcome) and outcome != :unknown and not scanner.eat_blanks().is_empty() {
    return outcome
  }

  parse_outcome(value)
}
