// Reads and writes scores of international draughts, for a program in C. The methods of Game,
// Position and Bookmark are exported too, from src/game.stet, src/board.stet and src/sifter.stet.

// A panic would abort the caller's process.
must only panic explicitly

import ./src/board { Position }
import ./src/fen
import ./src/game { Game }
import ./src/problem { Problem }
import ./src/reader
import ./src/sifter { Bookmark, Entry }
import ./src/tokens
import ./src/writer { Routes }

// Reads a text that holds one game. Free the game, or else the problem, when you're done with it.
export fn read_game(text: [u8]) -> Game fails Problem {
  claim never panics except ["deep recursion"]
  claim terminates

  reader.read_game(text)
}

// Reads the game at `offset` in a collection, and moves `offset` past it. Begin with 0. It returns
// none when there are no more games, and a failure leaves `offset` as it was.
export fn read_next_game(text: [u8], edit offset: Size) -> Game? fails Problem {
  require offset <= text.size
  claim never panics except ["deep recursion"]
  claim terminates

  // So a loop over a collection comes to an end.
  claim if succeeds and result is not none {
    old offset < offset <= text.size
  } else {
    offset == old offset
  }

  // And it doesn't end while a tag, a move or a comment is left to read.
  claim if succeeds and result is none { tokens.has_nothing_to_read(text, offset, text.size) }

  reader.read_next_game(text, edit offset)
}

// Reads the entry at `bookmark` in a collection, and moves `bookmark` past it, even if it's set
// aside. Begin with a new bookmark, and pass the same text each time. It returns none when there
// are no more entries. Free each entry when you're done with it.
export fn read_next_entry(text: [u8], edit bookmark: Bookmark) -> Entry? {
  require bookmark.place.offset <= text.size
  claim never panics except ["deep recursion"]
  claim terminates

  // Each entry begins where the one before ended, and has the next number. None is empty.
  claim if result is some(entry) {
    old bookmark.place.offset == entry.start
      and entry.start < entry.end <= text.size
      and entry.end == bookmark.place.offset
      and entry.number == old bookmark.entry_count + 1
      and entry.number == bookmark.entry_count
  } else {
    identical(bookmark, old bookmark)
      and tokens.has_nothing_to_read(text, bookmark.place.offset, text.size)
  }

  sifter.read_next_entry(text, edit bookmark)
}

// Returns the game's score, which ends with its result and a newline. Free it when you're done.
export fn write_game(game: Game, routes: Routes) -> Text {
  claim never panics except ["deep recursion"]
  claim terminates

  writer.write_game(game, routes)
}

// Returns the position as the value of a FEN tag, such as "W:W32,K47:B19,23".
export fn to_fen(position: Position) -> Text { fen.to_fen(position) }
