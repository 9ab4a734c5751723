// A slow, plain version of sifting. It judges each game with read_next_game, and looks at whole
// lines to find where reading resumes.

import /draughts { read_next_game }
import /src/game { Game }
import /src/problem { Problem }

pub data Part { end: Size, game: Game? = none, refusal: Problem? = none }

pub fn parts(text: [u8]) -> List<Part> {
  plain = with_plain_blanks(text)
  var offset: Size = 0, found = List<Part>()
  loop {
    next = read_next_game(text, edit offset) catch refusal {
      offset = resumption(plain, offset, refusal.line)
      found.push(Part { end: offset, refusal })
      continue
    }

    if next is none { return found }
    found.push(Part { end: plain.replace("…", "...").skip(offset, blanks_and_dots), game: next })
  }
}

const blanks = ascii_set(" \r\n")
const blanks_and_dots = ascii_set(" \r\n.")

// Puts a space for each byte of any other blank, so that no offset changes.
fn with_plain_blanks(text: [u8]) -> List<u8> {
  var plain = copy text
  for blank in ["\t", "\u{a0}", "\u{202f}", "\u{feff}"] {
    plain = plain.replace(blank, " ".repeat(blank.size))
  }

  plain
}

data Line { start: Size, bytes: List<u8> }

fn lines_of(text: [u8]) -> List<Line> {
  var start: Size = 0, found = List<Line>()
  for bytes in text.replace("\r\n", " \n").replace("\r", "\n").split('\n') {
    found.push(Line { start, bytes })
    start += bytes.size + 1
  }

  found
}

// Returns the offset of the [ where reading resumes, for an entry that begins at `from`.
fn resumption(text: [u8], from: Size, refused_line: Int) -> Size {
  (lines, commented) = (lines_of(text), inside_braces(text, from))
  for index in refused_line..lines.size {
    (line, above) = (lines[index], lines[index - 1])
    nearest = lines[..index].last_where(it => not it.bytes.trim_chars(blanks).is_empty())
    if line.bytes.trim_chars(blanks).starts_with("[")
        and above.bytes.trim_chars(blanks).is_empty()
        and not commented.has(above.start)
        and nearest?.bytes.trim_chars(blanks).last() != ']' {
      return text.skip(line.start, blanks)
    }
  }

  text.size
}

// Returns the offsets that are inside a comment in braces.
fn inside_braces(text: [u8], from: Size) -> Set<Int> {
  var inside = Set<Int>(), at = from
  while at < text.size {
    rest = text[at + 1..]
    size = match text[at] {
      '%' | ';' => rest.find_where(byte => byte is '\r' | '\n') else rest.size
      '[' => size_through_value(rest) else 0
      '{' if rest.first_where(byte => byte is '{' | '}') == '}' => rest.find_or_end('}')
      else => 0
    }

    if text[at] == '{' {
      for offset in at..=at + size { inside.add(offset) }
    }

    at += 1 + size
  }

  inside
}

// Returns the size of a tag's name and quoted value, if the text begins with those.
fn size_through_value(text: [u8]) -> Size? {
  (before, after) = text.cut('"')
  name = before.trim_chars(blanks)
  if name.is_empty() or not name.all(c => c.is_letter() or c.is_digit() or c == '_') { return none }

  value = (try after).replace(`\\`, "__").replace(`\"`, "__")
  size = try value.find_where(byte => byte is '"' | '\r' | '\n')
  if value[size] == '"' { before.size + size + 2 } else { none }
}
