// A game that has been replayed.

import ./board { Position, Square, Squares }
import ./header { BadTag, Header }
import ./lines { Nesting }
import ./moves { Move }
import ./notation { Notation, Refusal }
import ./outcome { Outcome }
import ./rules
import ./score
import ./tag { Tag }

// One side's move, with its whole route and the positions on each side of it.
pub data Ply {
  // White's move and Black's reply share a number.
  number: Size,
  // How many variations it's inside, which is 0 on the main line.
  depth: Size,
  // The index of the ply that this one answers, or none if it's played from the starting position.
  previous: Size?,
  move: Move,
  // The squares of the pieces that it removes, with bit n for square n.
  captured: Squares,
  before: Position,
  after: Position,
}

// One part of a score.
pub type Item =
  // An index into the game's plies.
  | ply(Size)
  // A judgment of the latest move, such as !? or $14.
  | mark(Text)
  | comment(Text)
  // The items up to the matching end are played in place of the latest move.
  | variation_start
  | variation_end

// A game whose moves are all legal. Its lists are flat, so variations may nest to any depth without
// using up the caller's stack.
pub type Game {
  header: Header,
  first_number: u32 = 1,
  plies: List<Ply> = [],
  items: List<Item> = [],
}
  // Every move is legal in the position that the moves before it have reached.
  claim every ply in @plies { rules.is_legal(ply.before, ply.move) }
  claim every ply in @plies { rules.leads_to(ply.before, ply.move, ply.after) }
  claim every ply in @plies {
    every square: Square {
      board.has(ply.captured, square) == rules.removes(ply.before, ply.move, square)
    }
  }
  claim every index, ply in @plies {
    if ply.previous is some(previous) {
      previous < index and ply.before == @plies[previous].after
    } else {
      ply.before == (@header.setup else board.opening)
    }
  }
  // The items list each ply once, and their brackets say which move it answers.
  claim @plies.size == lines.nesting_after(@items).ply_count
  claim every at, item in @items { lines.may_come_next(lines.nesting_after(@items[..at]), item) }
  claim every at, item in @items {
    if item is :ply(index) {
      nesting = lines.nesting_after(@items[..at])
      index < @plies.size
        and @plies[index].previous == nesting.line.latest
        and @plies[index].depth == nesting.outer.size
    }
  }
  claim every line in lines.nesting_after(@items).outer {
    line.has_moved and is_among(line, @plies)
  }
  claim is_among(lines.nesting_after(@items).line, @plies)
  // The number goes up by one after each of Black's moves, in a variation too.
  claim every ply in @plies {
    if ply.previous is some(previous) {
      answered = @plies[previous]
      ply.number - answered.number == if answered.before.turn == :black { 1 } else { 0 }
    } else {
      ply.number == @first_number
    }
  }
  claim every index, ply in @plies { ply.number <= @first_number + index }

// The plies agree with what the line says of its latest move.
spec fn is_among(line: lines.Line, plies: [Ply]) -> Bool {
  if line.latest is some(index) {
    index < plies.size and (not line.has_moved or plies[index].previous == line.answered)
  } else {
    not line.has_moved
  }
}

// Where the score stands after its last item.
pub spec fn Game.nesting(self) -> Nesting { lines.nesting_after(@items) }

pub fn Game.new(take header: Header) -> Game { Game { header } }

// Returns the value of a tag, such as "White" or "Event".
export fn Game.tag(self, name: Str) -> Str? { @header.value(name) }

// Returns the tags, in the order that they were typed.
export fn Game.all_tags(self) -> List<Tag> { @header.tags() }

// Gives a tag a new value in its place, or else adds it after the last. The value has no quotes or
// escapes, and the game keeps its own copy. If it's refused, the game is as it was, and you free
// the refusal. It takes bytes, since a call from C would abort if it were given a Str that isn't
// UTF-8.
export fn Game.set_tag(edit self, name: [u8], value: [u8]) fails BadTag {
  claim never panics
  claim terminates
  claim if fails { identical(self, old self) }

  // Every tag keeps its place, every other keeps its value, and only a new one is added.
  spec before = (old self).all_tags()
  spec is_new = every kept in before { kept.name.bytes != name }
  claim if succeeds {
    @all_tags().size == before.size + (if is_new { 1 } else { 0 })
  }

  claim every at, kept in before {
    @all_tags().get(at) is some(now)
      and now.name == kept.name
      and (kept.name.bytes == name or now.value == kept.value)
  }

  // The tag has the value, unless that's a result, which may be put in draughts points.
  claim if succeeds {
    any now in @all_tags() {
      now.name.bytes == name
        and (now.value.bytes == value or (now.name == "Result" and now.value == @outcome().points))
    }
  }

  // No move, position, comment or finished result is lost.
  claim identical(@plies, old @plies) and identical(@items, old @items)
  claim @starting_position() == (old self).starting_position()
    or (name == "FEN".bytes and @plies.is_empty())
  claim @outcome() == (old self).outcome()
    or (name == "Result".bytes and (old self).outcome() == :unknown)

  // Only the three tags that say something about the moves are refused for any other reason.
  claim if not score.can_hold_tag(name, value) {
    fails
  } else {
    succeeds or name == "FEN".bytes or name == "GameType".bytes or name == "Result".bytes
  }

  played_from = if @plies.is_empty() { none } else { some(@starting_position()) }
  @header.set(header.to_tag(name, value), played_from)
}

// Returns the result, from the end of the score or from its Result tag.
export fn Game.outcome(self) -> Outcome { @header.outcome }

// Returns the position before the first move.
export fn Game.starting_position(self) -> Position { @header.setup else board.opening }

// Returns every move, in the order of the score, with those of the variations.
export fn Game.all_plies(self) -> [Ply] { @plies }

// Returns the parts of the score, in order.
export fn Game.all_items(self) -> [Item] { @items }

// Returns whether it has no tag and no move.
pub fn Game.is_blank(self) -> Bool { @plies.is_empty() and @header.is_empty() }

pub fn Game.ply(self, index: Size) -> read Ply {
  proved require index < @plies.size

  @plies.get(index) else panic("a ply's index comes from `play`")
}

pub fn Game.position_after(self, previous: Size?) -> Position {
  proved require if previous is some(index) { index < @plies.size }

  if previous is some(index) { @ply(index).after } else { @starting_position() }
}

pub fn Game.number_after(self, previous: Size?) -> Size {
  proved require if previous is some(index) { index < @plies.size }

  ply = @ply(previous else return @first_number)
  if ply.before.turn == :black { ply.number + 1 } else { ply.number }
}

// The first number is a u32 so that counting on from it can't overflow.
pub fn Game.number_from(edit self, first: u32) {
  proved require @plies.is_empty()

  if not @plies.is_empty() { panic("the first number comes before the first move") }
  @first_number = first
}

// Adds a move that answers `previous`, and returns its index.
pub fn Game.play(edit self, previous: Size?, depth: Size, written: Notation) -> Size fails Refusal {
  proved require previous == @nesting().line.latest and depth == @nesting().outer.size

  // It's the move that was written, judged in the position after `previous`.
  spec position = (old self).position_after(previous)
  claim (fails Refusal.illegal)
    == every move: Move { not notation.is_reading(position, written, move) }
  claim (fails Refusal.ambiguous) == notation.is_ambiguous(position, written)
  claim if succeeds {
    result == old @plies.size
      and @plies.get(result) is some(ply)
      and ply.before == position
      and every move: Move {
        if notation.is_reading(position, written, move) {
          rules.leads_to(position, move, ply.after)
        }
      }
  }

  before = @position_after(previous)
  move = notation.resolve(before, written)
  captured = moves.captured(before, move)
  after = moves.play(before, move)
  number = @number_after(previous)

  index = @plies.size
  @plies.push(Ply { number, depth, previous, move, captured, before, after })
  @items.push(:ply(index))
  index
}

pub fn Game.add_mark(edit self, take mark: Text) {
  proved require @nesting().line.has_moved

  @items.push(:mark(mark))
}

pub fn Game.add_comment(edit self, take comment: Text) { @items.push(:comment(comment)) }

pub fn Game.start_variation(edit self) {
  proved require @nesting().line.has_moved

  @items.push(:variation_start)
}

pub fn Game.end_variation(edit self) {
  proved require @nesting().line.has_moved and not @nesting().outer.is_empty()

  @items.push(:variation_end)
}

pub fn Game.settle(edit self, outcome: Outcome) { @header.settle(outcome) }
