// Reads a score, and replays each move as it's met.

import ./board { Position }
import ./explain
import ./game { Game }
import ./notation { Notation }
import ./problem { Problem }
import ./tokens { Scanner }

// Reads a text that holds one game.
export fn read_game(text: [u8]) -> Game fails Problem {
  var scanner = Scanner.new(text, 0), replay = Replay { game: Game(board.opening) }
  loop {
    match scanner.next_token() {
      :number(number) => replay.check_number(number, scanner)
      :move(written) => replay.play(written, scanner)
      :mark(mark) => replay.add_mark(mark, scanner)
      :comment(comment) => replay.game.add_comment(comment)
      :open => replay.open_variation(scanner)
      :close => replay.close_variation(scanner)
      :end => return replay.finish(scanner)
      :tag(_) | :outcome(_) => fail scanner.problem(:syntax, "expected a move")
    }
  }
}

// A game that's being read. Its methods take the scanner to say where a problem is.
type Replay {
  game: Game,
  // The ply that the next move answers.
  latest: Size? = none,
  // Whether the line that's being read has a move of its own yet.
  has_moved: Bool = false,
  // The variations that are open, with the innermost last.
  branches: List<Branch> = [],
}

// The ply that a variation replaces, and the offset of its opening bracket.
type Branch { replaced: Size, offset: Size }

// Numbers are optional, but a wrong one may mean that the typist skipped a line of the score sheet.
fn Replay.check_number(self, number: Int, scanner: Scanner) {
  expected = @game.number_after(@latest)
  if number != expected {
    fail scanner.problem(:wrong_number, "this is move {expected}, not move {number}")
  }
}

fn Replay.play(edit self, written: Notation, scanner: Scanner) {
  @latest = @game.play(@latest, @branches.size, written) catch refusal {
    position = @game.position_after(@latest)
    fail match refusal {
      :illegal => scanner.problem(:illegal_move, explain.illegal(position, written))
      :ambiguous => scanner.problem(:ambiguous_move, explain.ambiguous(position, written))
    }
  }

  @has_moved = true
}

fn Replay.add_mark(edit self, take mark: Text, scanner: Scanner) {
  if not @has_moved { fail scanner.problem(:syntax, "a mark has to follow a move") }
  @game.add_mark(mark)
}

fn Replay.open_variation(edit self, scanner: Scanner) {
  if not @has_moved {
    fail scanner.problem(:syntax, "a variation has to follow the move it replaces")
  }

  replaced = @latest else panic("a line that has moved has a latest ply")
  @branches.push(Branch { replaced, offset: scanner.start })
  @latest = @game.all_plies()[replaced].previous
  @has_moved = false
  @game.start_variation()
}

fn Replay.close_variation(edit self, scanner: Scanner) {
  branch = @branches.pop() else fail scanner.problem(:syntax, "no variation is open")
  if not @has_moved { fail scanner.problem(:syntax, "a variation needs a move") }
  @latest = branch.replaced
  @game.end_variation()
}

fn Replay.finish(take self, scanner: Scanner) -> Game {
  if @branches.last() is some(branch) {
    fail problem.at(scanner.text, branch.offset, :syntax, "this variation is never closed")
  }

  take @game
}
