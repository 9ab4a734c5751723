// Whole scores are read, written and read again: those that are typed from the model's moves, those
// with any comment or tag value, and jumbles of tokens.

import random
import ./src/collection { read_all }
import ./src/samples
import ./src/typist { Typist, contents }

fn expect_round_trip(typed: Typist) {
  first = read_game(typed.text)
  expect contents(first) == typed.game
  for routes in Routes.all { expect read_game(write_game(first, routes)) == first }
}

test "a game from the opening position keeps every position" {
  var typed = Typist { rng: random.new(each(0..30)) }
  typed.type_line(board.opening, 1, 120, 0)
  expect_round_trip(typed)
}

test "a study full of long captures keeps every position" {
  var rng = random.new(3)
  for seed in 0..500 {
    start = samples.hunting_ground(edit rng)
    var typed = Typist { rng: random.new(seed) }
    typed.set_up(start)
    typed.type_line(start, 1 + rng.below(60), 4, 0)
    expect_round_trip(typed)
  }
}

test "each game of a collection keeps its own tags, comments and result" (seed: u64) {
  var typed = Typist { rng: random.new(seed) }
  expected = typed.type_collection(8)
  games = read_all(typed.text)
  expect games.map(contents) == expected

  // An archive may put a blank line between scores, or nothing.
  for routes in Routes.all {
    scores = games.map(one => write_game(one, routes))
    expect read_all(scores.join("")) == games and read_all(scores.join("\n")) == games
  }
}

test "any comment or tag value is kept" (comment: Text, value: Text) {
  kept = comment.replace("\{", "").replace("}", "")
  name = value.replace("\n", "").replace("\r", "")
  escaped = name.replace(`\`, `\\`).replace(`"`, `\"`)
  first = read_game("[White \"{escaped}\"] \{{kept}} 32-28")
  second = read_game(write_game(first, :when_needed))
  expect second.tag("White") == name and second.all_items() == [:comment(kept), :ply(0)]
}

const fragments: List<Text> = [
  "32-28",
  "31-27",
  "19-23",
  "28x19",
  "1.",
  "2.",
  "...",
  "(",
  ")",
  "!",
  "(?)",
  "$1",
  "\{a}",
  "%}",
  ";\{",
  "\n",
  " ",
  "*",
  "1-0",
  `[Result "1-0"]`,
  `[Result "*"]`,
  `[FEN "B:W32:B19"]`,
  `[A "\"]`,
  "x",
  "0",
]

test "a jumble of tokens is either refused or reads back" {
  var rng = random.new(4), accepted = 0
  for _ in 0..100_000 {
    var text = ""
    for _ in 0..=rng.below(8) { text.add(fragments[rng.below(fragments.size)]) }
    first = read_game(text) catch _ { continue }
    written = write_game(first, :when_needed)
    second = read_game(written)
    expect second.all_plies() == first.all_plies() and second.all_items() == first.all_items()
    expect second.all_tags() == first.all_tags() and second.outcome() == first.outcome()
    accepted += 1
  }

  expect accepted > 2000
}
