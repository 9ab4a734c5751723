// Splits a score into tokens. It works on bytes, since a call from C would abort if it were given
// a Str that isn't UTF-8.

import ./board { Square }
import ./notation { Notation }
import ./outcome { Outcome, outcome_of }
import ./problem { Place, Problem, Reason }
import ./tag { Tag, name_bytes }

pub type Token =
  | tag(Tag)
  | number(Int)
  // A number with several dots, as in 12... before Black's move.
  | reply_number(Int)
  | move(Notation)
  | mark(Text)
  | comment(Text)
  | open
  | close
  | outcome(Outcome)
  | end

// `start` is where the latest token began. A problem's line and column are counted on from
// `origin`.
pub type Scanner { pub readonly text: [u8], origin: Place, start: Size, pub readonly at: Size }
  where origin.offset <= start <= at <= text.size

pub fn Scanner.new(text: [u8], at: Size) -> Scanner {
  require at <= text.size

  Scanner { text, origin: Place(), start: at, at }
}

// Begins at a known place, so that a problem doesn't cost a pass over all the text before it.
pub fn Scanner.from_place(text: [u8], origin: Place) -> Scanner {
  require origin.offset <= text.size

  Scanner { text, origin, start: origin.offset, at: origin.offset }
}

pub spec fn Scanner.left(self) -> Int { @text.size - @at }

pub spec fn Scanner.goes_on_from(self, earlier: Scanner) -> Bool {
  @text == earlier.text and @at >= earlier.at
}

// These bytes hold no tag, move or comment, since each of those has a digit or its own symbol.
pub spec fn has_nothing_to_read(text: [u8], from: Size, to: Size) -> Bool {
  every at in from..to { text.get(at) is not some('0'..='9' | '[' | '{' | '%' | ';') }
}

// There's no blank or dot to skip.
pub spec fn Scanner.is_at_token(self) -> Bool {
  rest = @text[@at..]
  not (rest.first() is some(byte) and blanks.has(byte))
    and not rest.starts_with("\u{a0}")
    and not rest.starts_with("\u{202f}")
    and not rest.starts_with("\u{feff}")
    and not rest.starts_with(".")
    and not rest.starts_with("…")
}

pub fn Scanner.place(self) -> Place { @origin.moved_to(@text, @at) }

// Returns a Problem that points to the latest token.
pub fn Scanner.problem(self, reason: Reason, take message: Text) -> Problem {
  place = @origin.moved_to(@text, @start)
  Problem { reason, line: place.line, column: place.column, message }
}

const digits = ascii_set("0123456789")
const blanks = ascii_set(" \t\r\n")
const line_ends = ascii_set("\r\n")
const braces = ascii_set("\{}")
const judgments = ascii_set("!?")

pub fn has_line_end(text: [u8]) -> Bool { text.find_in(line_ends) is not none }

// Returns whether a run of blanks holds a whole line, which takes two line ends.
pub fn holds_blank_line(gap: [u8]) -> Bool {
  // A CR LF is two bytes but one line end, so then a second line end takes a third byte.
  bytes_needed = if gap.contains("\r\n") { 3 } else { 2 }
  gap.count(byte => line_ends.has(byte)) >= bytes_needed
}

// Returns whether the next token begins on a later line.
pub fn Scanner.is_at_line_end(self) -> Bool {
  var ahead = self
  _ = ahead.peek_byte()
  has_line_end(@text[@at..ahead.at])
}

// Returns whether a line that's empty, or holds only blanks, comes before the next token.
pub fn Scanner.is_before_blank_line(self) -> Bool {
  var ahead = self
  loop {
    decreases ahead.left()

    if holds_blank_line(ahead.eat_blanks()) { return true }
    if not ahead.eat_dot() { return false }
  }
}

// Returns whether the latest token is typed just so, and not a byte comes after it.
pub fn Scanner.ends_with_token(self, typed: Str) -> Bool { @text[@start..] == typed.bytes }

// Moves to the next token and returns its first byte, or none at the end of the text.
pub fn Scanner.peek_byte(edit self) -> u8? {
  claim @goes_on_from(old self) and result == @text.get(@at) and @is_at_token()
  claim if (old self).is_at_token() { @at == old @at }
  claim has_nothing_to_read(@text, old @at, @at)

  @skip_blanks()
  while @eat_dot() {
    decreases @left()

    // Only dots and blanks have been skipped.
    invariant has_nothing_to_read(@text, old @at, @at)

    @skip_blanks()
  }

  @start = @at
  @text.get(@at)
}

pub fn Scanner.next_token(edit self) -> Token {
  claim @goes_on_from(old self)
  claim if succeeds and result is not :end { @at > old @at }
  claim if succeeds and result is :tag(_) and (old self).is_at_token() { @text.get(old @at) == '[' }

  match @peek_byte() else return :end {
    '0'..='9' => @read_numeric()
    '!' | '?' => :mark(@eat_text(@run_size(judgments)))
    else => @read_symbolic()
  }
}

// Reads the next token if it's a comment.
pub fn Scanner.next_comment(edit self) -> Text? {
  claim @goes_on_from(old self)
  claim if succeeds and result is not none { @at > old @at }

  _ = @peek_byte()
  comment = try @eat_comment()
  @decode(comment)
}

// Moves past any comments, whatever their encoding, but stops at one that isn't closed. Returns
// whether it passed a blank line that's outside them.
pub fn Scanner.skip_comments(edit self) -> Bool {
  var has_blank_line = false
  loop {
    decreases @left()

    if @is_before_blank_line() { has_blank_line = true }
    if @peek_byte() is none or @eat_closed_comment() is none { return has_blank_line }
  }
}

// Returns whether a comment begins here that meets another { before any }. Its own } was probably
// forgotten, so reading on to the next one would swallow moves, or whole games.
pub fn Scanner.is_at_runaway_comment(self) -> Bool {
  rest = @text[@at..].strip_prefix("\{") else return false
  rest.find_in(braces) is some(size) and rest.get(size) == '{'
}

// Returns whether a ; is here, and what comes next on its line begins as a move or a result does.
pub fn Scanner.is_at_semicolon_before_numeral(self) -> Bool {
  var ahead = self
  if not ahead.eat(";") { return false }
  ahead.skip_blanks()
  not has_line_end(@text[@at..ahead.at]) and (ahead.run_size(digits) > 0 or ahead.eat("½"))
}

// Reads a token that begins with a symbol.
fn Scanner.read_symbolic(edit self) -> Token {
  claim @goes_on_from(old self) and (fails or @at > old @at)
  claim if succeeds and result is :tag(_) { @text.get(old @at) == '[' }

  if @eat("$") { return :mark(@read_glyph()) }
  if @eat_comment() is some(comment) { return :comment(@decode(comment)) }
  if @eat("[") { return :tag(@read_tag()) }
  if @eat("(") { return @read_open_or_mark() }
  if @eat(")") { return :close }
  if @eat("*") { return :outcome(:unknown) }
  if @eat("½") { return @read_draw_in_halves("½") }
  fail @problem(:syntax, "expected a move, a comment or a variation")
}

// A bracket opens a variation, unless it's part of a mark such as (!?).
fn Scanner.read_open_or_mark(edit self) -> Token {
  claim @goes_on_from(old self) and (fails or result is not :tag(_))

  size = @run_size(judgments)
  if size == 0 or @text.get(@at + size) != ')' { return :open }
  :mark("(" + @eat_text(size + 1))
}

// Reads a move, a move's number or a result.
fn Scanner.read_numeric(edit self) -> Token {
  claim @goes_on_from(old self) and (fails or (@at > old @at and result is not :tag(_)))

  if @eat("1/2") { return @read_draw_in_halves("1/2") }
  first = @eat_digits()
  @skip_blanks()
  if @eat("…") { return :reply_number(@move_number(first)) }
  if @eat(".") {
    number = @move_number(first)
    @skip_blanks()
    return if @eat_dot() { :reply_number(number) } else { :number(number) }
  }

  if @eat_dash() { return @read_plain_move_or_outcome(first) }
  if @eat_cross() { return :move(@read_capture(first)) }
  fail @problem(:syntax, "expected a move such as 32-28, or a number such as 12.")
}

// Reads the rest of 1/2-1/2 or ½-½.
fn Scanner.read_draw_in_halves(edit self, half: Str) -> Token {
  claim @goes_on_from(old self)

  @skip_blanks()
  if @eat_dash() {
    @skip_blanks()
    if @eat(half) { return :outcome(:drawn) }
  }

  fail @problem(:syntax, "expected the result {half}-{half}")
}

// No move looks like a result, since those name square 0, or square 1 twice.
fn Scanner.read_plain_move_or_outcome(edit self, first: [u8]) -> Token {
  claim @goes_on_from(old self)

  is_after_blank = not @eat_blanks().is_empty()
  second = @eat_digits()
  if first is [a] and second is [b] and outcome_of("{Char(a)}-{Char(b)}") is some(outcome) {
    return :outcome(outcome)
  }

  (from, to) = (@square(first), @later_square(second, is_after_blank))
  :move(Notation { from, to, is_capture: false })
}

fn Scanner.read_capture(edit self, first: [u8]) -> Notation {
  claim @goes_on_from(old self)

  var via = List<Square>()
  loop {
    decreases @left()

    is_after_blank = not @eat_blanks().is_empty()
    number = @eat_digits()
    stop = @later_square(number, is_after_blank)
    @skip_blanks()
    if not @eat_cross() {
      return Notation { from: @square(first), via, to: stop, is_capture: true }
    }

    via.push(stop)
  }
}

fn Scanner.move_number(self, number: [u8]) -> Int {
  number.to_int() else fail @problem(:wrong_number, "this number is too large")
}

fn Scanner.square(self, number: [u8]) -> Square {
  if number.to_int() is some(n) and Square.of(n) is some(square) { return square }
  fail @problem(:syntax, "a move needs squares from 1 to 50")
}

// Judges the digits that were just read after a dash or a cross. In "5- 32. 44-40", the move was
// left unfinished, and 32 is the next one's number.
fn Scanner.later_square(self, number: [u8], is_after_blank: Bool) -> Square {
  square = @square(number)
  if is_after_blank and @is_before_dot() {
    fail @problem(
      :syntax,
      "this move may lack its last square: {square} looks like a move's number",
    )
  }

  square
}

fn Scanner.is_before_dot(self) -> Bool {
  var ahead = self
  ahead.skip_blanks()
  ahead.eat_dot()
}

// Reads the rest of one of PDN's numbered annotations, such as $14.
fn Scanner.read_glyph(edit self) -> Text {
  if @eat_digits().is_empty() { fail @problem(:syntax, "expected a number after $") }
  @decode(@text[@start..@at])
}

// Moves past a comment that begins here, and returns what it holds.
fn Scanner.eat_comment(edit self) -> [u8]? {
  claim @goes_on_from(old self)
  claim if succeeds { (result is none) == (@at == old @at) }

  if @eat_closed_comment() is some(comment) { return comment }
  if @text.get(@at) != '{' { return none }
  if @is_at_runaway_comment() {
    fail @problem(:syntax, "this comment isn't closed before the next \{")
  }

  fail @problem(:syntax, "this comment is never closed")
}

// A line comment is always closed. One in braces is closed if its next brace is a }.
fn Scanner.eat_closed_comment(edit self) -> [u8]? {
  claim @goes_on_from(old self) and (result is none) == (@at == old @at)

  if @eat("%") or @eat(";") {
    return @eat_bytes(@text[@at..].find_in(line_ends) else (@text.size - @at))
  }

  rest = try @text[@at..].strip_prefix("\{")
  size = try find_closing_brace(rest)
  @at += size + 2
  rest[..size]
}

// Returns where the } is in what follows a {, unless another { or the end of the text comes first.
pub fn find_closing_brace(rest: [u8]) -> Size? {
  claim if result is some(at) { at < rest.size }

  at = try rest.find_in(braces)
  if rest[at] == '}' { at } else { none }
}

fn Scanner.read_tag(edit self) -> Tag {
  claim @goes_on_from(old self)

  if @read_name_and_value() is some((name, value)) {
    @skip_blanks()
    if @eat("]") { return Tag { name: @decode(name), value: @decode(value) } }
  }

  fail @problem(:syntax, `expected a tag such as [White "Baba Sy"]`)
}

pub fn Scanner.read_name_and_value(edit self) -> ([u8], List<u8>)? {
  claim @goes_on_from(old self)

  @skip_blanks()
  name = @eat_bytes(@run_size(name_bytes))
  if name.is_empty() { return none }
  @skip_blanks()
  (name, try @read_quoted())
}

// A backslash escapes a quote or a backslash, and otherwise stands for itself.
fn Scanner.read_quoted(edit self) -> List<u8>? {
  if not @eat(`"`) { return none }
  var value = List<u8>()
  while @text.get(@at) is some(byte) and not line_ends.has(byte) {
    @at += 1
    if byte == '"' { return value }
    if byte == '\\' and @eat(`"`) {
      value.push('"')
    } else {
      if byte == '\\' { _ = @eat(`\`) }
      value.push(byte)
    }
  }

  none
}

// Guessing at another encoding could garble a player's name for good, so it's refused.
fn Scanner.decode(self, bytes: [u8]) -> Text {
  bytes.utf8() else fail @problem(:encoding, "this text isn't in UTF-8")
}

// Word processors add byte order marks, and French ones put a no-break space before ! and ?.
fn Scanner.skip_blanks(edit self) {
  claim @goes_on_from(old self)
  claim has_nothing_to_read(@text, old @at, @at)

  loop {
    decreases @left()

    // Only blanks have been skipped.
    invariant has_nothing_to_read(@text, old @at, @at)

    @at = @text.skip(@at, blanks)

    // No other blank is ASCII, so most calls can stop here. Sifting makes one for each byte.
    if @text.get(@at) is some(0..=0x7f) { return }
    if not (@eat("\u{a0}") or @eat("\u{202f}") or @eat("\u{feff}")) { return }
  }
}

// Skips any blanks, and returns them.
pub fn Scanner.eat_blanks(edit self) -> [u8] {
  claim @goes_on_from(old self)

  from = @at
  @skip_blanks()
  @text[from..@at]
}

fn Scanner.eat_dot(edit self) -> Bool { @eat(".") or @eat("…") }

fn Scanner.eat_dash(edit self) -> Bool { @eat("-") or @eat("–") }

fn Scanner.eat_cross(edit self) -> Bool { @eat("x") or @eat("X") or @eat("×") }

fn Scanner.eat(edit self, expected: Str) -> Bool {
  if not @text[@at..].starts_with(expected) { return false }
  @at += expected.size
  true
}

// Returns how many of the next bytes are in the set.
fn Scanner.run_size(self, set: AsciiSet) -> Size { @text.skip(@at, set) - @at }

fn Scanner.eat_digits(edit self) -> [u8] { @eat_bytes(@run_size(digits)) }

fn Scanner.eat_text(edit self, size: Size) -> Text {
  require size <= @text.size - @at

  bytes = @eat_bytes(size)
  @decode(bytes)
}

pub fn Scanner.eat_bytes(edit self, size: Size) -> [u8] {
  require size <= @text.size - @at

  @at += size
  @text[@at - size..@at]
}
