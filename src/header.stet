// A game's tags. Most are only kept, but FEN, GameType and Result say something about the moves.

import ./board { Position }
import ./fen
import ./tokens { Outcome, Tag }

pub data BadTag { message: Text }

pub type Header {
  values: Map<Text, Text> = Map(),
  // The position that a FEN tag gave.
  pub readonly setup: Position? = none,
  pub readonly outcome: Outcome = :unknown,
}

pub fn Header.new() -> Header { Header {} }

pub fn Header.is_empty(self) -> Bool { @values.is_empty() }

pub fn Header.value(self, name: Str) -> Str? { @values.get(name) }

pub fn Header.tags(self) -> List<Tag> { @values.map((name, value) => Tag { name, value }) }

// A tag that's refused isn't kept.
pub fn Header.add(edit self, take tag: Tag) fails BadTag {
  if @values.has(tag.name) { fail BadTag { message: "there's already a {tag.name} tag" } }
  if tag.name == "GameType" and tag.value.cut(',').0.trim() != international {
    fail BadTag { message: "only international draughts, GameType 20, can be read" }
  }

  if tag.name == "FEN" {
    @setup = fen.parse(tag.value) else fail BadTag { message: "this FEN isn't a possible position" }
  }

  @values[tag.name] = tag.value

  // A result in some other system of points stays as it was typed.
  if tag.name == "Result" and tokens.parse_outcome(tag.value) is some(outcome) { @settle(outcome) }
}

const international = "20"

// Records a result, from the Result tag or from the end of the moves. PDN also uses * just to end a
// game, so that doesn't contradict the tag.
pub fn Header.settle(edit self, outcome: Outcome) fails BadTag {
  if outcome == :unknown { return }
  if @outcome != :unknown and @outcome != outcome {
    fail BadTag { message: "the Result tag says {@outcome.points}" }
  }

  @outcome = outcome
  if edit @values.get("Result") is some(value) and tokens.parse_outcome(value) is not none {
    value = outcome.points
  }
}
