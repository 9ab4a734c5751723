// Why a text was refused, and where.

pub type Reason =
  // There's no tag and no move.
  | no_game
  // Something isn't part of the notation, or is out of place.
  | syntax
  // A comment or a tag isn't in UTF-8.
  | encoding
  // A move has another number than the one that's written before it.
  | wrong_number
  // The move can't be played in the position reached.
  | illegal_move
  // The capture could be any of several that remove different pieces.
  | ambiguous_move
  // A tag is repeated, sets up an impossible position, names another game, denies the result,
  // gives one that the text stops short of, or is parted from the tag before by a blank line.
  | bad_tag

// `line` and `column` count from 1, and a column counts characters. `message` is for the typist.
pub data Problem { reason: Reason, line: Int, column: Int, message: Text }

pub Problem is Shown {
  fn text(self) -> Text { "line {@line}, column {@column}: {@message}" }
}

// An offset in a text, with its line and column.
pub type Place { pub readonly offset: Size, pub readonly line: Int, pub readonly column: Int }
  where 1 <= line <= offset + 1 and 1 <= column <= offset + 1

// Returns the start of any text.
pub fn Place.new() -> Place { Place { offset: 0, line: 1, column: 1 } }

// Counts on to a later offset, and only looks at the bytes between.
pub fn Place.moved_to(self, text: [u8], offset: Size) -> Place {
  require @offset <= offset <= text.size

  var line = @line, column = @column
  for index in @offset..offset {
    // A carriage return alone ends a line too, as it does for a comment or a tag.
    byte = text[index]
    if byte == '\n' or (byte == '\r' and text.get(index + 1) != '\n') {
      (line, column) = (line + 1, 1)
    } else if not is_continuation(byte) {
      column += 1
    }
  }

  Place { offset, line, column }
}

fn is_continuation(byte: u8) -> Bool { byte is 0x80..=0xbf }
