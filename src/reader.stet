// Reads a score, and replays each move as it's met.

part read_back

import ./board { Position, Square }
import ./ending { read_ending }
import ./explain
import ./game { Game }
import ./header { Header }
import ./lines
import ./moves { Move }
import ./notation { Notation }
import ./outcome { Outcome }
import ./problem { Problem }
import ./rules
import ./tag { Tag }
import ./tokens { Scanner }

pub fn read_game(text: [u8]) -> Game fails Problem {
  claim if succeeds { result.nesting().outer.is_empty() }

  var scanner = Scanner.new(text, 0)
  replayed = read_one(edit scanner)
  if scanner.next_token() is not :end { fail scanner.problem(:syntax, "a second game begins here") }
  replayed
}

pub fn read_next_game(text: [u8], edit offset: Size) -> Game? fails Problem {
  require offset <= text.size
  claim if succeeds and result is some(replayed) { replayed.nesting().outer.is_empty() }
  claim if succeeds and result is none { tokens.has_nothing_to_read(text, offset, text.size) }

  var scanner = Scanner.new(text, offset)
  if scanner.peek_byte() is none { return none }
  replayed = read_one(edit scanner)
  offset = scanner.at
  replayed
}

// Reads the game that begins at the scanner, and moves past it.
pub fn read_one(edit scanner: Scanner) -> Game {
  claim if succeeds { result.nesting().outer.is_empty() }
  claim if succeeds {
    scanner.goes_on_from(old scanner) and scanner.at > old scanner.at
  }

  var replay = read_header(edit scanner)
  replay.read_moves(edit scanner)
  var replayed = replay.finish(scanner)
  read_ending(edit scanner, edit replayed)
  replayed
}

// Returns the tags of the game that begins at the scanner, up to any fault among them.
pub fn accepted_tags(scanner: Scanner) -> List<Tag> {
  var ahead = scanner, preamble = Preamble {}

  // Reading the whole game meets the same fault, and reports it.
  preamble.read(edit ahead) catch _ {}
  preamble.tags.tags()
}

fn read_header(edit scanner: Scanner) -> Replay {
  claim scanner.goes_on_from(old scanner)
  claim if succeeds { result.game.is_blank() or scanner.at > old scanner.at }

  var preamble = Preamble {}
  preamble.read(edit scanner)

  Preamble { tags, comments, result_tag } = take preamble
  var replay = Replay { takes_any_number: tags.setup is not none, result_tag, game: Game(tags) }
  for comment in take comments { replay.game.add_comment(comment) }
  replay
}

// The tags, and any comments before the first move. `result_tag` is for the Replay.
type Preamble {
  tags: Header = Header.new(),
  comments: List<Text> = [],
  result_tag: Scanner? = none,
}

// If it fails, it keeps what came before the fault.
fn Preamble.read(edit self, edit scanner: Scanner) {
  claim scanner.goes_on_from(old scanner)
  claim if succeeds { identical(@tags, old @tags) or scanner.at > old scanner.at }

  var has_blank_line = false
  loop {
    decreases scanner.left()

    if not @tags.is_empty() and scanner.is_before_blank_line() { has_blank_line = true }

    var ahead = scanner
    match ahead.next_token() {
      // The tags before the blank line probably belong to another game than this one does.
      :tag(_) if has_blank_line => fail ahead.problem(:bad_tag, parted_tags)
      :tag(tag) => @tags.add(tag) catch bad { fail ahead.problem(:bad_tag, bad.message) }
      :comment(comment) => @comments.push(comment)
      else => return
    }

    if @result_tag is none and @tags.outcome != :unknown { @result_tag = ahead }
    scanner = ahead
  }
}

const parted_tags = "a blank line parts this tag from the one before, which may be another game's"

// A game that's being read. Its methods take the scanner to say where a problem is.
type Replay {
  game: Game,
  // A game from a set-up position may begin at any number.
  takes_any_number: Bool,
  // How the scanner stood at the Result tag, if that says that the game was finished.
  result_tag: Scanner? = none,
  // The ply that the next move answers.
  latest: Size? = none,
  // Whether the line that's being read has a move of its own yet.
  has_moved: Bool = false,
  // Whether that line has a number whose move hasn't come yet.
  awaits_move: Bool = false,
  // The variations that are open, with the innermost last.
  branches: List<Branch> = [],
}
  // It stands where the brackets that it has read say that it does.
  claim @latest == @game.nesting().line.latest and @has_moved == @game.nesting().line.has_moved
  claim if @takes_any_number { @game.all_plies().is_empty() }
  claim @branches.size == @game.nesting().outer.size
  claim every depth, branch in @branches { @game.nesting().outer[depth].latest == branch.replaced }

// The ply that a variation replaces, and how its outer line and the scanner stood at its bracket.
type Branch { replaced: Size, awaits_move: Bool, bracket: Scanner }

// Reads up to the result, the next game's first tag or the end of the text.
fn Replay.read_moves(edit self, edit scanner: Scanner) {
  claim scanner.goes_on_from(old scanner)
  claim if succeeds { identical(@game, old @game) or scanner.at > old scanner.at }

  while scanner.peek_byte() != '[' {
    decreases scanner.left()

    @check_semicolon(scanner)
    match scanner.next_token() {
      :number(number) | :reply_number(number) => @check_number(number, scanner)
      :move(written) => @play(written, scanner)
      :mark(mark) => @add_mark(mark, scanner)
      :comment(comment) => @add_comment(comment)
      :open => @open_variation(scanner)
      :close => @close_variation(scanner)
      :outcome(outcome) => {
        @settle(outcome, scanner)
        if @is_at_cut_move(scanner) { @check_no_result_is_due() }
        return
      }
      :tag(_) => panic("the loop stops before a tag")
      :end => return @check_no_result_is_due()
    }
  }
}

// A ; that's only meant to part two moves would turn the rest of its line into a comment.
fn Replay.check_semicolon(self, scanner: Scanner) {
  if scanner.is_at_semicolon_before_numeral() and not @game.all_plies().is_empty() {
    fail scanner.problem(:syntax, "this ; may hide a move or a result: a comment can go in braces")
  }
}

// Numbers are optional, but a wrong one may mean that the typist skipped a line of the score sheet.
fn Replay.check_number(edit self, number: Int, scanner: Scanner) {
  if @takes_any_number and u32.of(number) is some(first) and first > 0 { @game.number_from(first) }
  @takes_any_number = false
  @awaits_move = true

  expected = @game.number_after(@latest)
  if number != expected {
    fail scanner.problem(:wrong_number, "this is move {expected}, not move {number}")
  }
}

fn Replay.play(edit self, written: Notation, scanner: Scanner) {
  // A clear, legal move is added to the game, and any other refuses the score.
  spec before = (old self).game.position_after(old @latest)
  claim succeeds
    == (not notation.is_ambiguous(before, written)
      and any move: Move { notation.is_reading(before, written, move) })
  claim if succeeds {
    @game.all_plies().get((old self).game.all_plies().size) is some(ply)
      and ply.before == before
      and every move: Move {
        if notation.is_reading(before, written, move) { rules.leads_to(before, move, ply.after) }
      }
  }

  @latest = @game.play(@latest, @branches.size, written) catch refusal {
    position = @game.position_after(@latest)
    fail match refusal {
      :illegal => scanner.problem(:illegal_move, explain.illegal(position, written))
      :ambiguous => scanner.problem(:ambiguous_move, explain.ambiguous(position, written))
    }
  }

  @has_moved = true
  @awaits_move = false
  @takes_any_number = false
}

// In "19-23 2. ??", the mark stands for a move that couldn't be read, and doesn't judge 19-23.
fn Replay.add_mark(edit self, take mark: Text, scanner: Scanner) {
  if not @has_moved or @awaits_move { fail scanner.problem(:syntax, "a mark has to follow a move") }
  @game.add_mark(mark)
}

fn Replay.add_comment(edit self, take comment: Text) { @game.add_comment(comment) }

fn Replay.open_variation(edit self, scanner: Scanner) {
  from scanner

  if not @has_moved {
    fail scanner.problem(:syntax, "a variation has to follow the move it replaces")
  }

  replaced = @latest else panic("a line that has moved has a latest ply")
  @branches.push(Branch { replaced, awaits_move: @awaits_move, bracket: scanner })
  @latest = @game.ply(replaced).previous
  @has_moved = false
  @awaits_move = false
  @game.start_variation()
}

fn Replay.close_variation(edit self, scanner: Scanner) {
  if not @has_moved and not @branches.is_empty() {
    fail scanner.problem(:syntax, "a variation needs a move")
  }

  branch = @branches.pop() else fail scanner.problem(:syntax, "no variation is open")
  @latest = branch.replaced
  @awaits_move = branch.awaits_move
  @game.end_variation()
}

fn Replay.settle(edit self, outcome: Outcome, scanner: Scanner) {
  @game.settle(outcome) catch bad { fail scanner.problem(:bad_tag, bad.message) }
}

// Returns whether the result that was just read may be a king's 1-12 or 1-18, cut off as 1-1. A
// king that can reach 18 can reach 12, and in a clean score White's move comes after its number.
fn Replay.is_at_cut_move(self, scanner: Scanner) -> Bool {
  if not scanner.ends_with_token("1-1") { return false }
  position = @game.position_after(@latest)
  written = Notation { from: 1, to: 12, is_capture: false }
  (@awaits_move or position.turn == :black)
    and moves.legal_moves(position).any(move => notation.fits(position, move, written))
}

// The text has ended without a final result. If the tags give one, the clean score would end with
// it, and would look complete however many moves were lost.
fn Replay.check_no_result_is_due(self) {
  tag = @result_tag else return
  fail tag.problem(:bad_tag, "the text may be cut off: this game needs its final result")
}

fn Replay.finish(take self, scanner: Scanner) -> Game {
  claim if succeeds {
    result.nesting().outer.is_empty() and not (old @game).is_blank()
  }

  if @branches.last() is some(branch) {
    fail branch.bracket.problem(:syntax, "this variation isn't closed before the game ends")
  }

  if @game.is_blank() {
    fail scanner.problem(:no_game, "a game needs a tag or a move")
  }

  take @game
}
