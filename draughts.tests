// Whole scores, typed at random from the model's moves, and then read, written and read again.

import random
import ./src/board
import ./src/model
import ./src/samples

// A score, with what a reader should find in it.
type Typist {
  rng: random.Rng,
  text: Text = "",
  steps: List<(Position, Position)> = [],
  comments: List<Text> = [],
}

fn Typist.pick(edit self, choices: [Str]) -> Text { choices[@rng.below(choices.size)] }

fn Typist.type_line(edit self, start: Position, first_number: Int, length: Int, depth: Int) {
  var reached = start, number = first_number
  for _ in 0..length {
    outcomes = model.outcomes(reached)
    chosen = @rng.choice(outcomes) else return
    dots = if reached.turn == :white { "." } else { "..." }
    if @steps.is_empty() or @rng.chance(0.6) { @text.add(" {number}{dots}") }
    @type_move(chosen, outcomes)
    @steps.push((reached, chosen.after))
    @type_remarks()

    while depth < 3 and @rng.chance(0.15) {
      @text.add("(")
      variation_length = 1 + @rng.below(5)
      @type_line(reached, number, variation_length, depth + 1)
      @text.add(")")
    }

    if reached.turn == :black { number += 1 }
    reached = chosen.after
  }
}

fn Typist.type_move(edit self, chosen: model.Outcome, outcomes: [model.Outcome]) {
  (from, to) = (chosen.route[0], chosen.route[chosen.route.size - 1])
  is_clear = outcomes.all(other => {
    other.route[0] != from or other.route.last() != to or other.removed == chosen.removed
  })

  squares: List<Int> = if is_clear and @rng.chance(0.7) { [from, to] } else { chosen.route }
  separator = if chosen.removed.is_empty() { @pick(["-", " - "]) } else { @pick(["x", " X ", "×"]) }
  blank = @pick([" ", "\r\n", "\t "])
  @text.add(blank + squares.map(square => "{square}").join(separator))
}

fn Typist.type_remarks(edit self) {
  while @rng.chance(0.15) {
    mark = @pick(["!", "?!", "(!)", "$3"])
    @text.add(" {mark}")
  }

  while @rng.chance(0.1) {
    comment = @pick(["", "très fort", " 2. 32-28 (*) ", "two\r\nlines", "a } b", "% [A \{"])
    @text.add(if comment.has('}') { " ;{comment}\n" } else { "\{{comment}}" })
    @comments.push(comment)
  }
}

fn expect_same_as_typed(replayed: Game, typist: Typist) {
  expect replayed.all_plies().map(ply => (ply.before, ply.after)) == typist.steps
  comments =
    replayed.all_items().filter_map(item => if item is :comment(text) { text } else { none })
  expect comments.map(text => copy text) == typist.comments
}

fn expect_round_trip(typist: Typist) {
  first = read_game(typist.text)
  expect_same_as_typed(first, typist)
  for routes in Routes.all {
    second = read_game(write_game(first, routes))
    expect_same_as_typed(second, typist)
    expect second == first
  }
}

test "a game from the opening position keeps every position" {
  var typist = Typist { rng: random.new(each(0..30)) }
  typist.type_line(board.opening, 1, 120, 0)
  expect_round_trip(typist)
}

test "a study full of long captures keeps every position" {
  var rng = random.new(3)
  for seed in 0..500 {
    start = samples.hunting_ground(edit rng)
    var typist = Typist { rng: random.new(seed), text: "[FEN \"{to_fen(start)}\"]" }
    typist.type_line(start, 1 + rng.below(60), 4, 0)
    expect_round_trip(typist)
  }
}

test "any comment or tag value is kept" (comment: Text, value: Text) {
  (kept, name) = (comment.replace("}", ""), value.replace("\n", "").replace("\r", ""))
  escaped = name.replace(`\`, `\\`).replace(`"`, `\"`)
  first = read_game("[White \"{escaped}\"] \{{kept}} 32-28")
  second = read_game(write_game(first, :when_needed))
  expect second.tag("White") == name and second.all_items() == [:comment(kept), :ply(0)]
}

const fragments: List<Text> = [
  "32-28",
  "31-27",
  "19-23",
  "28x19",
  "1.",
  "2.",
  "...",
  "(",
  ")",
  "!",
  "(?)",
  "$1",
  "\{a}",
  "%}",
  "\n",
  " ",
  "*",
  "1-0",
  `[Result "1-0"]`,
  `[Result "*"]`,
  `[FEN "B:W32:B19"]`,
  `[A "\"]`,
  "x",
  "0",
]

test "a jumble of tokens is either refused or reads back" {
  var rng = random.new(4), accepted = 0
  for _ in 0..100_000 {
    var text = ""
    for _ in 0..=rng.below(8) { text.add(fragments[rng.below(fragments.size)]) }
    first = read_game(text) catch _ { continue }
    written = write_game(first, :when_needed)
    second = read_game(written)
    expect second.all_plies() == first.all_plies() and second.all_items() == first.all_items()
    expect second.all_tags() == first.all_tags() and second.outcome() == first.outcome()
    accepted += 1
  }

  expect accepted > 2000
}
