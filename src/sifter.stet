// Splits a collection into entries, each of which is a game or is set aside.

import ./game { Game }
import ./problem { Place, Problem }
import ./reader
import ./tag { Tag }
import ./tokens { Scanner }

// A part of a collection, which covers its bytes from `start` up to but not including `end`.
// Entries are numbered from 1.
pub data Entry { number: Size, start: Size, end: Size, verdict: Verdict }

pub type Verdict = game(Game) | set_aside(SetAside)

// The problem's line and column count in the whole text. The tags were accepted before it was met.
pub data SetAside { problem: Problem, tags: List<Tag> }

// How far a collection has been sifted. It keeps the line and column, so that no text is counted
// again for each refusal.
pub type Bookmark { pub readonly place: Place, pub readonly entry_count: Size }
  where entry_count <= place.offset

// Returns a bookmark at the start of any text. It owns no memory, so there's nothing to free.
export fn Bookmark.new() -> Bookmark { Bookmark { place: Place(), entry_count: 0 } }

pub fn read_next_entry(text: [u8], edit bookmark: Bookmark) -> Entry? {
  require bookmark.place.offset <= text.size

  var scanner = Scanner.from_place(text, bookmark.place)
  if scanner.peek_byte() is none { return none }
  verdict = judge(edit scanner)

  // The blanks after an entry go with it.
  _ = scanner.peek_byte()
  (number, start) = (bookmark.entry_count + 1, bookmark.place.offset)
  bookmark = Bookmark { place: scanner.place(), entry_count: number }
  Entry { number, start, end: scanner.at, verdict }
}

// Reads the game that begins at the scanner, or else moves on to where reading resumes.
fn judge(edit scanner: Scanner) -> Verdict {
  claim scanner.goes_on_from(old scanner)
  claim scanner.at > old scanner.at or scanner.left() == 0

  var ahead = scanner
  replayed = reader.read_one(edit ahead) catch refusal {
    tags = reader.accepted_tags(scanner)
    scanner.skip_to_game_below(refusal.line)
    return :set_aside(SetAside { problem: refusal, tags })
  }

  scanner = ahead
  :game(replayed)
}
