// Reads a score, and replays each move as it's met.

import ./board { Position }
import ./explain
import ./game { Game }
import ./notation { Notation }
import ./problem { Problem }
import ./tokens { Scanner }

// Reads a text that holds one game.
export fn read_game(text: [u8]) -> Game fails Problem {
  var scanner = Scanner.new(text, 0), replay = Replay { game: Game(board.opening) }
  loop {
    match scanner.next_token() {
      :number(number) => replay.check_number(number, scanner)
      :move(written) => replay.play(written, scanner)
      :mark(mark) => replay.add_mark(mark, scanner)
      :comment(comment) => replay.game.add_comment(comment)
      :end => return take replay.game
      :open | :close | :tag(_) | :outcome(_) => fail scanner.problem(:syntax, "expected a move")
    }
  }
}

// A game that's being read. Its methods take the scanner to say where a problem is.
type Replay { game: Game, latest: Size? = none }

// Numbers are optional, but a wrong one may mean that the typist skipped a line of the score sheet.
fn Replay.check_number(self, number: Int, scanner: Scanner) {
  expected = @game.number_after(@latest)
  if number != expected {
    fail scanner.problem(:wrong_number, "this is move {expected}, not move {number}")
  }
}

fn Replay.play(edit self, written: Notation, scanner: Scanner) {
  @latest = @game.play(@latest, written) catch refusal {
    position = @game.position_after(@latest)
    fail match refusal {
      :illegal => scanner.problem(:illegal_move, explain.illegal(position, written))
      :ambiguous => scanner.problem(:ambiguous_move, explain.ambiguous(position, written))
    }
  }
}

fn Replay.add_mark(edit self, take mark: Text, scanner: Scanner) {
  if @latest is none { fail scanner.problem(:syntax, "a mark has to follow a move") }
  @game.add_mark(mark)
}
