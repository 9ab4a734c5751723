// Laws about several calls. Nothing calls these functions, which are only here to be proved.

import ./draughts
import ./src/board { Position, Square }
import ./src/moves { Move }
import ./src/notation { Notation }
import ./src/rules
import ./src/sifter { Bookmark }
import ./src/tokens { Scanner }

// A legal move that's written either way is read again, and leads to the same position.
pub fn move_reads_back(position: Position, move: Move, is_in_full: Bool) -> Bool {
  proved require rules.is_legal(position, move)
  claim succeeds and result

  written = if is_in_full {
    notation.in_full(position, move)
  } else {
    notation.notate(position, move)
  }

  moves.play(position, notation.resolve(position, written)) == moves.play(position, move)
}

// Two legal moves that remove different pieces are never written alike.
pub proof fn captures_are_told_apart(position: Position, a: Move, b: Move) {
  require rules.is_legal(position, a), rules.is_legal(position, b)
  require not notation.remove_the_same(position, a, b)

  claim notation.notate(position, a) != notation.notate(position, b)
}

spec fn count_removed(position: Position, move: Move) -> Int {
  range_list(1, 51).count(square => 1 <= square <= 50 and rules.removes(position, move, square))
}

// The rules count a capture's jumps. This says it in pieces: no capture at all, legal or not,
// removes more than a legal move does.
pub proof fn legal_move_removes_the_most(position: Position, move: Move, other: Move) {
  require rules.is_legal(position, move), rules.is_capture(position, other)
  claim count_removed(position, move) >= count_removed(position, other) > 0

  each_jump_removes_one(position, move.from, move.via + [move.to])
  each_jump_removes_one(position, other.from, other.via + [other.to])
}

spec fn is_jumped(position: Position, from: Square, stops: [Square], square: Int) -> Bool {
  1 <= square <= 50
    and rules.has_opponent(position, square)
    and rules.passes_over(from, stops, square)
}

proof fn each_jump_removes_one(position: Position, from: Square, stops: [Square]) {
  require rules.is_chain(position, from, stops)
  claim range_list(1, 51).count(square => is_jumped(position, from, stops, square)) == stops.size
  claim rules.has_piece(position, position.turn, from)

  if stops.last() is some(to) {
    earlier = stops[..stops.size - 1]
    each_jump_removes_one(position, from, earlier)
    prove every victim: Square {
      if rules.is_jump(position, from, rules.end_of(from, earlier), victim, to)
          and not rules.passes_over(from, earlier, victim) {
        range_list(1, 51).count(square => is_jumped(position, from, stops, square)) == stops.size
      }
    } by {
      prove every square in 1..51 {
        is_jumped(position, from, stops, square)
          == (is_jumped(position, from, earlier, square) or square == victim)
      }

      count_grows_by_one(position, from, earlier, stops, victim, 51)
    }
  }
}

proof fn count_grows_by_one(
  position: Position,
  from: Square,
  earlier: [Square],
  stops: [Square],
  victim: Square,
  end: Int,
) {
  require 1 <= end <= 51, not is_jumped(position, from, earlier, victim)
  require every square in 1..51 {
    is_jumped(position, from, stops, square)
      == (is_jumped(position, from, earlier, square) or square == victim)
  }

  claim range_list(1, end).count(square => is_jumped(position, from, stops, square))
    == range_list(1, end).count(square => is_jumped(position, from, earlier, square))
      + (if victim < end { 1 } else { 0 })

  if end > 1 {
    count_grows_by_one(position, from, earlier, stops, victim, end - 1)
  }
}

// A text's entries, joined in order, give it back. It has none only if it has nothing to read.
pub fn joined_entries(text: [u8]) -> List<u8> {
  claim result == text or (result.is_empty() and tokens.has_nothing_to_read(text, 0, text.size))

  var bookmark = Bookmark(), joined = List<u8>()
  loop {
    invariant bookmark.place.offset <= text.size and joined == text[..bookmark.place.offset]
    invariant joined.is_empty() or Scanner.from_place(text, bookmark.place).is_at_token()

    entry = draughts.read_next_entry(text, edit bookmark) else return joined
    joined.extend(text[entry.start..entry.end])
  }
}
