// A collection is sifted into games, and entries that are set aside.

import random
import /draughts { read_game, read_next_entry, write_game }
import /src/game { Game }
import /src/problem { Problem }
import /src/sifter { Bookmark, Entry }
import /src/tokens { Scanner }
import /src/typist { Typist, contents }
import /src/writer { Routes }
import ./sifting_model { Part }

// Returns a text's entries, which have to be numbered in order and to cover it exactly.
fn sift(text: [u8]) -> List<Entry> {
  var bookmark = Bookmark(), entries = List<Entry>()
  while read_next_entry(text, edit bookmark) is some(entry) {
    expect entry.number == entries.size + 1
    expect (entries.last()?.end else 0) == entry.start < entry.end
    entries.push(entry)
  }

  if entries.last() is some(last) { expect last.end == text.size }
  entries
}

// Expects the parts, when they're joined, to be sifted apart again, and each good one to be the
// game that it is alone. Returns "filed" for those, and each other's place and tags.
fn verdicts(parts: [List<u8>]) -> List<Text> {
  text = parts.flat_map(part => part)
  entries = sift(text)
  expect entries.map(entry => copy text[entry.start..entry.end]) == parts

  entries.map(entry => match entry.verdict {
    :game(replayed) => {
      expect replayed == read_game(text[entry.start..entry.end])
      "filed"
    }
    :set_aside(aside) => {
      tags = aside.tags.map(tag => " {tag.name}={tag.value}").join("")
      "{aside.problem.line}:{aside.problem.column}{tags}"
    }
  })
}

// The same for texts, with each kind of line end.
fn expect_verdicts(parts: [Str], expected: [Str]) {
  for line_end in ["\n", "\r\n", "\r"] {
    typed = parts.map(part => part.replace("\n", line_end).into_bytes())
    expect verdicts(typed).join(", ") == expected.join(", ")
  }
}

fn problem_of(entry: Entry) -> Problem? {
  if entry.verdict is :set_aside(aside) { aside.problem } else { none }
}

test "the good games are given, and each bad one is set aside with its refusal and tags" {
  parts = [
    "[White \"A\"]\n1. 32-28 2-0\n\n",
    "[White \"B\"]\n[Black \"C\"]\n1. 32-28 19-23 2. 33-29 0-2\n\n",
    "[White \"D\"]\n1. 33-28 *\n\n",
    "[White \"E\"]\n1. 31-27 3. 19-23 *\n",
  ]

  expect_verdicts(parts, ["filed", "6:19 White=B Black=C", "filed", "12:10 White=E"])
  expect sift(parts.join("")).filter_map(problem_of).map(found => found.message)
    == ["33-29 is illegal: White has to play 28x19", "this is move 1, not move 3"]
}

test "a forgotten } doesn't cost the next game" {
  expect_verdicts(
    [
      "[White \"A\"]\n1. 32-28 \{good 19-23 2-0\n\n",
      "[White \"B\"]\n1. 33-28 18-23 \{on time} 0-2",
    ],
    ["2:10 White=A", "filed"],
  )
}

const good = "[White \"C\"]\n1. 33-28 *"

test "the moves go aside with their broken tags" {
  bad = "[White \"A\"]\nBlack \"B\"]\n[Result \"2-0\"]\n\n1. 32-28 2-0\n\n"
  expect_verdicts([bad, good], ["2:1 White=A", "filed"])
}

test "a game with blank lines among its tags is one entry" {
  bad = "[White \"A\"]\n\n[Black \"B\"]\n\n[Result \"2-0\"]\n\n1. 32-28 2-0\n\n"
  expect_verdicts([bad, good], ["3:1 White=A", "filed"])
}

test "a game that's quoted in a comment isn't filed" {
  bad = "[White \"A\"]\n1. 32-29 \{as in\n\n[White \"X\"]\n1. 33-28 2-0\n\n[White \"Y\"]} *\n\n"
  expect_verdicts([bad, "[White \"B\"]\n1. 33-28 *"], ["2:4 White=A", "filed"])
}

test "reading doesn't resume at a game that has no blank line before it, or no tags" {
  (second, third) = ("[White \"B\"]\n1. 33-28 *\n\n", "1. 31-27 *")
  expect_verdicts(["[White \"A\"]\n1. 32-29 *\n{second}{third}"], ["2:4 White=A"])
  expect_verdicts(["[White \"A\"]\n1. 32-28 *\n", second, third], ["filed", "filed", "filed"])
}

test "a tag that isn't UTF-8 and a game that's cut off are both set aside" {
  parts = [
    concat([`[White "S`, [0xe8], "ne\"]\n1. 32-28 *\n\n"]),
    copy "[Result \"2-0\"]\n[White \"B\"]\n1. 32-28".bytes,
  ]

  expect verdicts(parts) == ["1:1", "4:1 Result=2-0 White=B"]
  expect problem_of(sift(parts[0] + parts[1])[1])?.message
    == "the text may be cut off: this game needs its final result"
}

test "a game with half a move is set aside" {
  bad = "[FEN \"W:W50:BK5\"]\n31. 50-44 5-\n32. 44-40 2-0\n\n"
  expect_verdicts([bad, good], ["2:11 FEN=W:W50:BK5", "filed"])
}

test "a game with a result above its moves is set aside whole" {
  bad = "[White \"A\"]\n[Black \"B\"]\n2-0\n\n1. 32-28 19-23 2-0\n\n"
  expect_verdicts([bad, good], ["5:1 White=A Black=B", "filed"])
}

test "a text with nothing to read has no entries" {
  expect sift(each("", "\n\n", " \t\r\u{a0}\u{202f}\u{feff}", ". …")).is_empty()
}

test "blanks and stray dots go with the earlier entry, or with the first" {
  parts = ["\u{feff}\n 32-28 *.\n. ", "[A \"b\"] 32-29 *\n\n \u{feff}", "{good} \n\n"]
  expect_verdicts(parts, ["filed", "3:11 A=b", "filed"])
}

test "a comment between games is in the entry of its own game" {
  (bad, last) = ("[A \"b\"] 32-29 * \{c}\n\n", "{good}\n\{d}")
  expect_verdicts(["32-28 * \{a}\n", "\{b}\n{bad}", last], ["filed", "3:9 A=b", "filed"])
  expect_verdicts(["32-28 * \{a}\n\{b}\n\n", bad, last], ["filed", "4:9 A=b", "filed"])
}

test "a comment below a good game's result isn't set aside with the bad game after it" {
  parts = [
    "[White \"A\"]\n1. 32-28 2-0\n\{Black lost on time}\n\n",
    "\{Round 2}\n[White \"B\"]\n1. 33-27 0-2",
  ]

  expect_verdicts(parts, ["filed", "7:4 White=B"])
}

test "a refusal's column counts the entries before it on its line" {
  expect_verdicts(["32-28 * \{é} ", "1. 31-27 * ", "1. 32-29"], ["filed", "filed", "1:27"])
}

fn filed(entry: Entry) -> Game? {
  if entry.verdict is :game(replayed) { replayed } else { none }
}

// The model reads each game as read_next_game does, so this compares with that too.
fn expect_model_agrees(text: [u8]) -> List<Entry> {
  entries = sift(text)
  expect entries.map(entry => Part {
    end: entry.end,
    game: filed(entry),
    refusal: problem_of(entry),
  }) == sifting_model.parts(text)

  entries
}

test "any bytes are sifted as the model says" (bytes: List<u8>) { _ = expect_model_agrees(bytes) }

const fragments: List<Text> = [
  "\n\n[A \"b\"] 32-28 *",
  "\n\n[",
  "\n",
  "\r",
  "\r\n\r\n",
  " ",
  "\u{a0}",
  "\u{feff}",
  ".",
  "[A \"",
  "\"]",
  `[Result "2-0"]`,
  `"`,
  `\`,
  "]",
  "\{",
  "}",
  "%",
  ";",
  "(",
  "é",
  "1.",
  "32-28",
  "32-29",
  "*",
]

test "a jumble of tokens and line ends is sifted as the model says" {
  var rng = random.new(5), resumed = 0
  for _ in 0..30_000 {
    var text = ""
    for _ in 0..=rng.below(20) { text.add(fragments[rng.below(fragments.size)]) }
    if expect_model_agrees(text).count(entry => problem_of(entry) is not none) > 1 { resumed += 1 }
  }

  expect resumed > 3000
}

test "a collection with more and more damage is sifted as the model says" (seed: u64) {
  var typed = Typist { rng: random.new(seed) }, rng = random.new(seed)
  _ = typed.type_collection(6)
  var text = copy typed.text.bytes
  for _ in 0..12 {
    _ = expect_model_agrees(text)
    at = rng.below(text.size)
    patch: List<u8> = match rng.below(3) {
      0 => []
      1 => [u8(rng.below(256))]
      else => copy fragments[rng.below(fragments.size)].bytes
    }

    text = concat([text[..at], patch, text[at + rng.below(2)..]])
  }
}

// Whole lines, many of which make one of README.md's slips or come close.
const typed_lines: List<Text> = [
  "",
  "",
  `[White "A"]`,
  `[White "A"] 0-2`,
  `[Result "0-2 forfait"]`,
  `[FEN "W:WK1:B16"]`,
  "1. 32-28",
  "1. 32-28 0-2",
  "1. 32 - 28 *",
  "1. 1-",
  "19-23;",
  "0-2",
  "*",
  "\{a}",
  "\{b\n\nc}",
  "\{d",
  "; 2 }",
  "% \{",
]

fn expect_reads_back(games: [Game]) {
  printed = games.map(one => write_game(one, :when_needed) + "\n").join("")
  expect sift(printed).map(entry => filed(entry).map(contents))
    == games.map(one => some(contents(one)))
}

test "the games that are filed read back when they're printed together, tagged or not" {
  var rng = random.new(6), several = 0
  for _ in 0..30_000 {
    lines = List.filled_by(rng.below(14), _ => typed_lines[rng.below(typed_lines.size)])
    var games = expect_model_agrees(lines.join("\n")).filter_map(filed)
    expect_reads_back(games)
    if games.size > 1 { several += 1 }

    for edit one in games {
      one.set_tag("Result", "0-1 au temps") catch _ {}
    }

    expect_reads_back(games)
  }

  expect several > 2000
}

// Comments that look as if they began a game, or another comment.
const decoys: List<Text> = [
  "as in\n\n[White \"X\"]\n\n1. 33-28 2-0\n\n[White \"Y\"]",
  "50% [A \"",
  "\{ [1]",
  "}",
]

// Returns a clean score that has tags, and ends with some decoys.
fn clean_score(edit rng: random.Rng) -> Text {
  var typed = Typist { rng: random.new(rng.below(1_000_000)) }
  _ = typed.type_collection(1)
  var replayed = read_game(`[Event "50% \" {"]` + typed.text)
  while rng.chance(0.6) { replayed.add_comment(decoys[rng.below(decoys.size)]) }
  write_game(replayed, Routes.all[rng.below(2)])
}

// Returns the score once for each of its moves, with an illegal one in that move's place.
fn with_each_move_spoiled(score: Str) -> List<Text> {
  var scanner = Scanner.new(score, 0), spoiled = List<Text>()
  while scanner.peek_byte() is not none {
    start = scanner.at
    if scanner.next_token() is :move(_) {
      spoiled.push("{score[..start]}28-29 {score[scanner.at..]}")
    }
  }

  spoiled
}

test "among clean scores, an illegal move costs its own game and no other" (seed: u64) {
  var rng = random.new(seed)
  scores = List.filled_by(3, _ => clean_score(edit rng) + "\n")
  for index, score in scores {
    for spoiled in with_each_move_spoiled(score) {
      parts = scores[..index] + [spoiled] + scores[index + 1..]
      text = parts.join("")
      entries = sift(text)
      expect entries.map(entry => copy text[entry.start..entry.end]) == parts

      for at, entry in entries {
        original = read_game(scores[at])
        match entry.verdict {
          :game(replayed) => expect at != index and replayed == original
          :set_aside(aside) => {
            expect at == index and aside.problem.reason == :illegal_move
            expect aside.tags == original.all_tags()
          }
        }
      }
    }
  }
}

const illegal = "[White \"A\"]\n1. 32-29"

test "README.md's good games that are set aside" {
  between = each(" *\n", " *\n\n\{a}\n", " *\n\n\{a} ", "\n[Result \"*\"]\n\n", " * % see [1]\n\n")
  expect_verdicts(["{illegal}{between}{good}"], ["2:4 White=A"])
  expect_verdicts(["{illegal} *\n\n1. 33-28 *"], ["2:4 White=A"])
  expect_verdicts(["1.\n\n{good}"], ["3:1"])
  expect_verdicts(["{illegal} \{a *\n\n{good} ;}"], ["2:4 White=A"])
}

test "README.md's tag below the last result, which is filed as a game" {
  parts = ["[White \"A\"]\n1. 32-28 19-23 2-0\n", `[Annotator "X"]`]
  expect_verdicts(parts, ["filed", "filed"])
  expect write_game(read_game(parts[1]), :when_needed) == "[Annotator \"X\"]\n\n*\n"
}

test "README.md's comment that's parted from its game" {
  expect_verdicts(["{illegal} *\n\n\{Round 2}\n\n", good], ["2:4 White=A", "filed"])
}

test "README.md's parts of a bad game that are filed" {
  broken = each("[Event \"a\"", "[Event a] \{b}")
  expect_verdicts(["{broken}\n\n", good], ["1:1", "filed"])
  expect_verdicts(["1. 32-28 \{as in\n\n", good], ["1:10", "filed"])
  expect_verdicts(["{illegal}\n\n", "[Result \"2-0\"] 2-0"], ["2:4 White=A", "filed"])
  expect_verdicts(["1. 32-28\n", "[White \"A\"] 19-23 *"], ["filed", "2:13 White=A"])
}
