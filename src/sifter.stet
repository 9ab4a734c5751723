// Splits a collection into entries, each of which is a game or is set aside, and finds where
// reading resumes after a refusal.

import ./game { Game }
import ./problem { Place, Problem }
import ./reader
import ./tag { Tag }
import ./tokens { Scanner }

// A part of a collection, which covers its bytes from `start` up to but not including `end`.
// Entries are numbered from 1.
pub data Entry { number: Size, start: Size, end: Size, verdict: Verdict }

pub type Verdict = game(Game) | set_aside(SetAside)

// The problem's line and column count in the whole text. The tags were accepted before it was met.
pub data SetAside { problem: Problem, tags: List<Tag> }

// How far a collection has been sifted. It keeps the line and column, so that no text is counted
// again for each refusal.
pub type Bookmark { pub readonly place: Place, pub readonly entry_count: Size }
  where entry_count <= place.offset

// Returns a bookmark at the start of any text. It owns no memory, so there's nothing to free.
export fn Bookmark.new() -> Bookmark { Bookmark { place: Place(), entry_count: 0 } }

pub fn read_next_entry(text: [u8], edit bookmark: Bookmark) -> Entry? {
  require bookmark.place.offset <= text.size

  var scanner = Scanner.from_place(text, bookmark.place)
  if scanner.peek_byte() is none { return none }
  verdict = judge(edit scanner)

  // The blanks after an entry go with it.
  _ = scanner.peek_byte()
  (number, start) = (bookmark.entry_count + 1, bookmark.place.offset)
  bookmark = Bookmark { place: scanner.place(), entry_count: number }
  Entry { number, start, end: scanner.at, verdict }
}

// Reads the game that begins at the scanner, or else moves on to where reading resumes.
fn judge(edit scanner: Scanner) -> Verdict {
  claim scanner.goes_on_from(old scanner)
  claim scanner.at > old scanner.at or scanner.left() == 0

  var ahead = scanner
  replayed = reader.read_one(edit ahead) catch refusal {
    tags = reader.accepted_tags(scanner)
    skip_to_game_below(edit scanner, refusal.line)
    return :set_aside(SetAside { problem: refusal, tags })
  }

  scanner = ahead
  :game(replayed)
}

// Moves from a token to the first likely game that's below a line, or else to the end.
fn skip_to_game_below(edit scanner: Scanner, line: Int) {
  claim scanner.goes_on_from(old scanner) and (scanner.at > old scanner.at or scanner.left() == 0)

  var place = scanner.place()
  loop {
    decreases scanner.left()

    skip_to_likely_game(edit scanner)
    place = place.moved_to(scanner.text, scanner.at)
    if place.line > line or scanner.at == scanner.text.size { return }
  }
}

// Moves from a token, through text that may be damaged, to the next [ that probably begins a game,
// or else to the end. That [ is first on its line, below a blank line that's outside any comment.
// What comes before the blank line can't end with ], since that may be a tag of the same game.
fn skip_to_likely_game(edit scanner: Scanner) {
  claim scanner.goes_on_from(old scanner) and (scanner.at > old scanner.at or scanner.left() == 0)
  claim scanner.left() == 0 or scanner.text.get(scanner.at) == '['

  var is_in_line_comment = false
  while scanner.text.get(scanner.at) is some(byte) {
    decreases scanner.left()

    _ = scanner.eat_bytes(1)
    match byte {
      _ if is_in_line_comment => {}
      '%' | ';' => is_in_line_comment = true
      '{' => skip_closed_comment(edit scanner)
      '[' => skip_name_and_value(edit scanner)
      else => {}
    }

    gap = scanner.eat_blanks()
    is_at_bracket = scanner.text.get(scanner.at) == '['
    if byte != ']' and is_at_bracket and tokens.holds_blank_line(gap) { return }
    if is_in_line_comment and tokens.has_line_end(gap) { is_in_line_comment = false }
  }
}

// Moves past the rest of a comment in braces, unless it meets another { or the end of the text.
fn skip_closed_comment(edit scanner: Scanner) {
  size = tokens.find_closing_brace(scanner.text[scanner.at..]) else return
  _ = scanner.eat_bytes(size + 1)
}

// Moves past what follows a tag's [, up to the quote that closes its value, if there is one.
fn skip_name_and_value(edit scanner: Scanner) {
  claim scanner.goes_on_from(old scanner)

  var ahead = scanner
  if ahead.read_name_and_value() is not none { scanner = ahead }
}
