// Decides where a game ends, once its moves and its result have been read.

import ./game { Game }
import ./problem { Problem }
import ./tokens { Scanner }

// Reads a game's last comments, such as how it was lost, up to those that introduce the next game.
// Then it refuses the game if what follows can't follow it.
pub fn read_ending(edit scanner: Scanner, edit replayed: Game) {
  claim replayed.nesting() == (old replayed).nesting()
  claim scanner.goes_on_from(old scanner)

  ending = find_ending(scanner, has_moves: not replayed.all_plies().is_empty())
  while not is_at(ending.boundary, scanner) {
    decreases scanner.left()

    replayed.add_comment(scanner.next_comment() else break)
  }

  if ending.refusal is some(refusal) { fail refusal }
}

// A refusal waits until the game's comments have been read, since a fault in those comes first.
type Ending { boundary: Boundary, refusal: Problem? = none }

// How far a game's comments go.
type Boundary = first_blank_line | first_line_end | last_comment

// Judges what comes after the comments. What they hold isn't judged here, since it may be the next
// game's fault.
fn find_ending(scanner: Scanner, has_moves: Bool) -> Ending {
  var ahead = scanner
  has_blank_line = ahead.skip_comments()
  between_games: Boundary = if has_blank_line { :first_blank_line } else { :first_line_end }

  // A runaway comment may have swallowed the next game's tags, so it counts as one of them.
  if ahead.peek_byte() == '[' or ahead.is_at_runaway_comment() {
    return Ending { boundary: between_games }
  }

  token = ahead.next_token() catch refusal { return Ending { boundary: :last_comment, refusal } }
  match token {
    :end => Ending { boundary: :last_comment }
    :number(1) if has_moves => Ending { boundary: between_games }

    // Moves that have no tags, below a game that has no moves, are probably that game's own.
    :number(1) => Ending {
      boundary: between_games,
      refusal: ahead.problem(:syntax, misplaced_result),
    }

    // A move that was mistyped as a result mustn't cut its game short.
    else => Ending { boundary: :last_comment, refusal: ahead.problem(:syntax, already_ended) }
  }
}

const already_ended = "the game has already ended"

const misplaced_result =
  "the result above may be misplaced: a game with no moves needs a tag after it"

fn is_at(boundary: Boundary, scanner: Scanner) -> Bool {
  match boundary {
    :first_blank_line => scanner.is_before_blank_line()
    :first_line_end => scanner.is_at_line_end()
    :last_comment => false
  }
}
