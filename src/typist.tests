// Types scores at random from the model's moves, and remembers what a reader should find in them.

import random
import ./board { Position }
import ./fen
import ./game { Game, Item }
import ./model
import ./outcome { Outcome }
import ./samples
import ./tag { Tag }

// What one game should hold.
pub data Contents {
  tags: List<Tag> = [],
  start: Position = board.opening,
  steps: List<Step> = [],
  items: List<Item> = [],
  outcome: Outcome = :unknown,
}

pub data Step { number: Int, depth: Int, before: Position, after: Position }

pub fn contents(replayed: Game) -> Contents {
  Contents {
    tags: replayed.all_tags(),
    start: replayed.starting_position(),
    steps: replayed.all_plies().map(ply => {
      Step { number: ply.number, depth: ply.depth, before: ply.before, after: ply.after }
    }),
    items: replayed.all_items(),
    outcome: replayed.outcome(),
  }
}

// A token, the offset where it was typed, and how many games come before its own.
pub data Word { start: Size, text: Text, games_before: Int }

// Returns the numbers between a move's dashes or crosses, or nothing if it has anything else.
pub fn squares_in(token: [u8]) -> List<Int> {
  parts = token.replace(" ", "").replace("×", "x").lower_ascii().replace("-", "x").split('x').list()
  squares = parts.filter_map(part => part.to_int())
  if squares.size == parts.size { squares } else { [] }
}

pub fn is_move(word: Word) -> Bool {
  squares = squares_in(word.text)
  squares.size > 1 and not squares.has(0) and word.text != "1-1"
}

pub fn is_result(word: Word) -> Bool {
  word.text is "*" | "1/2-1/2" | "½-½" or (squares_in(word.text).size > 1 and not is_move(word))
}

pub fn is_tag(word: Word) -> Bool { word.text.starts_with("[") }

pub fn is_comment(word: Word) -> Bool { word.text[0] is '{' | ';' }

pub fn is_mark(word: Word) -> Bool { word.text[0] is '!' | '?' | '$' or word.text == "(!)" }

// `game` is the one that's being typed.
pub data Typist {
  rng: random.Rng,
  text: Text = "",
  words: List<Word> = [],
  game: Contents = Contents {},
  games_before: Int = 0,
}

pub fn typed_collection(seed: u64, count: Int) -> Typist {
  var typed = Typist { rng: random.new(seed) }
  _ = typed.type_collection(count)
  typed
}

// Returns the text with something else in a word's place.
pub fn Typist.replacing(self, word: Word, other: [u8]) -> List<u8> {
  concat([@text[..word.start], other, @text[word.start + word.text.size..]])
}

// Returns the text with something more just before a word.
pub fn Typist.inserting_before(self, word: Word, extra: [u8]) -> List<u8> {
  @replacing(word, concat([extra, word.text]))
}

fn Typist.pick(edit self, choices: [Str]) -> Text { choices[@rng.below(choices.size)] }

fn Typist.type_token(edit self, token: Str) {
  blank = @pick([" ", " ", "\r\n", "\t "])

  // After a line comment, another line break could leave a blank line among the tags.
  @text.add(if @game.steps.is_empty() and @text.ends_with("\n") { " " } else { blank })
  @type_at_once(token)
}

fn Typist.type_at_once(edit self, token: Str) {
  @words.push(Word { start: @text.size, text: token, games_before: @games_before })
  @text.add(token)
}

pub fn Typist.type_collection(edit self, count: Int) -> List<Contents> {
  var games = List<Contents>(), is_closed = true
  for index in 0..count {
    is_after_forfeit = index > 0 and @game.steps.is_empty()
    @game = Contents {}
    @games_before = index

    // A game that has no result goes on up to the next tag, and takes any comment before it.
    if is_closed { @type_comments(0.3) }
    @type_game(needs_tag: not is_closed or is_after_forfeit)
    is_closed = @game.steps.is_empty() or @rng.chance(0.7)
    if is_closed { @type_result() }
    if index == count - 1 { @type_comments(0.3) }
    @text.add(@pick(["\n", " \r\n", "\t\n\n", "\u{a0}\n", "\u{feff}\r"]))
    games.push(@game)
  }

  games
}

fn Typist.type_game(edit self, needs_tag: Bool) {
  if needs_tag or @rng.chance(0.5) { @type_tag("Round", "{@rng.below(1000)}") }
  for name in ["White", "Black", "Site"] {
    if @rng.chance(0.7) { continue }
    value = @pick(["", "Baba Sy", "Thiès", `"Le Lion" \`, "] \{ 1-0"])
    @type_tag(name, value)
    @type_comments(0.1)
  }

  var first_number = 1
  if @rng.chance(0.3) {
    start = samples.hunting_ground(edit @rng)
    @set_up(start)
    first_number += @rng.below(60)
  }

  (start, length) = (@game.start, @rng.between(if @game.tags.is_empty() { 1 } else { 0 }, 5))
  @type_line(start, first_number, length, 0)
}

pub fn Typist.set_up(edit self, start: Position) {
  @type_tag("FEN", fen.to_fen(start))
  @game.start = start
}

fn Typist.type_tag(edit self, name: Str, value: Str) {
  escaped = value.replace(`\`, `\\`).replace(`"`, `\"`)
  @type_token("[{name} \"{escaped}\"]")
  @game.tags.push(Tag { name, value })
}

table spellings(outcome: Outcome) -> Str {
  :unknown   => "*"
  :white_won => "2-0,1-0"
  :black_won => "0-2,0 - 1"
  :drawn     => "1-1,1/2-1/2,½-½"
  :both_lost => "0-0"
}

// Types a result, and perhaps some comments on its line.
fn Typist.type_result(edit self) {
  outcome = Outcome.all[@rng.below(Outcome.all.size)]
  spelling = @pick(spellings(outcome).split(',').list())
  @type_token(spelling)
  @game.outcome = outcome

  while @rng.chance(0.3) {
    comment = @pick(["on time", "two\nlines"])
    @text.add(" ")
    @type_at_once("\{{comment}}")
    @game.items.push(:comment(comment))
  }
}

pub fn Typist.type_line(edit self, start: Position, first_number: Int, length: Int, depth: Int) {
  var reached = start, number = first_number
  for _ in 0..length {
    outcomes = model.outcomes(reached)
    chosen = @rng.choice(outcomes) else return
    dots = if reached.turn == :white { "." } else { "..." }
    if @game.steps.is_empty() or @rng.chance(0.6) { @type_token("{number}{dots}") }
    @type_move(chosen, outcomes)
    @game.items.push(:ply(@game.steps.size))
    @game.steps.push(Step { number, depth, before: reached, after: chosen.after })
    @type_marks()
    @type_comments(0.1)

    while depth < 3 and @rng.chance(0.15) { @type_variation(reached, number, depth + 1) }

    if reached.turn == :black { number += 1 }
    reached = chosen.after
  }
}

fn Typist.type_variation(edit self, start: Position, number: Int, depth: Int) {
  @type_at_once("(")
  @game.items.push(:variation_start)
  @type_comments(0.1)

  length = 1 + @rng.below(5)
  @type_line(start, number, length, depth)

  @type_at_once(")")
  @game.items.push(:variation_end)
  @type_marks()
}

fn Typist.type_move(edit self, chosen: model.Outcome, outcomes: [model.Outcome]) {
  (from, to) = (chosen.route[0], chosen.route[chosen.route.size - 1])
  is_clear = outcomes.all(other => {
    other.route[0] != from or other.route.last() != to or other.removed == chosen.removed
  })

  squares: List<Int> = if is_clear and @rng.chance(0.7) { [from, to] } else { chosen.route }
  separator = if chosen.removed.is_empty() { @pick(["-", " - "]) } else { @pick(["x", " X ", "×"]) }
  @type_token(squares.map(square => "{square}").join(separator))
}

fn Typist.type_marks(edit self) {
  while @rng.chance(0.15) {
    mark = @pick(["!", "?!", "(!)", "$3"])
    @type_token(mark)
    @game.items.push(:mark(mark))
  }
}

fn Typist.type_comments(edit self, chance: F64) {
  while @rng.chance(chance) {
    comment = @pick(["", "très fort", " 2. 32-28 (*) ", "two\r\nlines", "a } b", "% [A \{"])
    if comment.has('{') or comment.has('}') {
      @type_token(";{comment}")
      @text.add("\n")
    } else {
      @type_token("\{{comment}}")
    }

    @game.items.push(:comment(comment))
  }
}

// What may be typed where blanks are optional, for a test to draw from.
pub table Gap | text: Str {
  closed      | ""
  space       | " "
  tabs        | "\t\t"
  no_break    | "\u{a0}"
  narrow      | "\u{202f}"
}
