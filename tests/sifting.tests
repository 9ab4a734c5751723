// A collection is sifted into games, and entries that are set aside.

import /draughts { read_game, read_next_entry }
import /src/problem { Problem }
import /src/sifter { Bookmark, Entry }

// Returns a text's entries, which have to be numbered in order and to cover it exactly.
fn sift(text: [u8]) -> List<Entry> {
  var bookmark = Bookmark(), entries = List<Entry>()
  while read_next_entry(text, edit bookmark) is some(entry) {
    expect entry.number == entries.size + 1
    expect (entries.last()?.end else 0) == entry.start < entry.end
    entries.push(entry)
  }

  if entries.last() is some(last) { expect last.end == text.size }
  entries
}

// Expects the parts, when they're joined, to be sifted apart again, and each good one to be the
// game that it is alone. Returns "filed" for those, and each other's place and tags.
fn verdicts(parts: [List<u8>]) -> List<Text> {
  text = parts.flat_map(part => part)
  entries = sift(text)
  expect entries.map(entry => copy text[entry.start..entry.end]) == parts

  entries.map(entry => match entry.verdict {
    :game(replayed) => {
      expect replayed == read_game(text[entry.start..entry.end])
      "filed"
    }
    :set_aside(aside) => {
      tags = aside.tags.map(tag => " {tag.name}={tag.value}").join("")
      "{aside.problem.line}:{aside.problem.column}{tags}"
    }
  })
}

// The same for texts, with each kind of line end.
fn expect_verdicts(parts: [Str], expected: [Str]) {
  for line_end in ["\n", "\r\n", "\r"] {
    typed = parts.map(part => part.replace("\n", line_end).into_bytes())
    expect verdicts(typed).join(", ") == expected.join(", ")
  }
}

fn refusal(entry: Entry) -> Problem? {
  if entry.verdict is :set_aside(aside) { aside.problem } else { none }
}

test "the good games are given, and each bad one is set aside with its refusal and tags" {
  parts = [
    "[White \"A\"]\n1. 32-28 2-0\n\n",
    "[White \"B\"]\n[Black \"C\"]\n1. 32-28 19-23 2. 33-29 0-2\n\n",
    "[White \"D\"]\n1. 33-28 *\n\n",
    "[White \"E\"]\n1. 31-27 3. 19-23 *\n",
  ]

  expect_verdicts(parts, ["filed", "6:19 White=B Black=C", "filed", "12:10 White=E"])
  expect sift(parts.join("")).filter_map(refusal).map(found => found.message)
    == ["33-29 is illegal: White has to play 28x19", "this is move 1, not move 3"]
}

test "a forgotten } doesn't cost the next game" {
  expect_verdicts(
    [
      "[White \"A\"]\n1. 32-28 \{good 19-23 2-0\n\n",
      "[White \"B\"]\n1. 33-28 18-23 \{on time} 0-2",
    ],
    ["2:10 White=A", "filed"],
  )
}

const good = "[White \"C\"]\n1. 33-28 *"

test "the moves go aside with their broken tags" {
  bad = "[White \"A\"]\nBlack \"B\"]\n[Result \"2-0\"]\n\n1. 32-28 2-0\n\n"
  expect_verdicts([bad, good], ["2:1 White=A", "filed"])
}

test "a game with blank lines among its tags is one entry" {
  bad = "[White \"A\"]\n\n[Black \"B\"]\n\n[Result \"2-0\"]\n\n1. 32-28 2-0\n\n"
  expect_verdicts([bad, good], ["3:1 White=A", "filed"])
}

test "a game that's quoted in a comment isn't filed" {
  bad = "[White \"A\"]\n1. 32-29 \{as in\n\n[White \"X\"]\n1. 33-28 2-0\n\n[White \"Y\"]} *\n\n"
  expect_verdicts([bad, "[White \"B\"]\n1. 33-28 *"], ["2:4 White=A", "filed"])
}

test "reading doesn't resume at a game that has no blank line before it, or no tags" {
  (second, third) = ("[White \"B\"]\n1. 33-28 *\n\n", "1. 31-27 *")
  expect_verdicts(["[White \"A\"]\n1. 32-29 *\n{second}{third}"], ["2:4 White=A"])
  expect_verdicts(["[White \"A\"]\n1. 32-28 *\n", second, third], ["filed", "filed", "filed"])
}

test "a tag that isn't UTF-8 and a game that's cut off are both set aside" {
  parts = [
    concat([`[White "S`, [0xe8], "ne\"]\n1. 32-28 *\n\n"]),
    copy "[Result \"2-0\"]\n[White \"B\"]\n1. 32-28".bytes,
  ]

  expect verdicts(parts) == ["1:1", "4:1 Result=2-0 White=B"]
  expect refusal(sift(parts[0] + parts[1])[1])?.message
    == "the text may be cut off: this game needs its final result"
}

test "a text with nothing to read has no entries" {
  expect sift(each("", "\n\n", " \t\r\u{a0}\u{202f}\u{feff}", ". …")).is_empty()
}

test "blanks and stray dots go with the earlier entry, or with the first" {
  parts = ["\u{feff}\n 32-28 *.\n. ", "[A \"b\"] 32-29 *\n\n \u{feff}", "{good} \n\n"]
  expect_verdicts(parts, ["filed", "3:11 A=b", "filed"])
}

test "a comment between games is in the entry of its own game" {
  parts = ["32-28 * \{a}\n", "\{b}\n\n[A \"b\"] 32-29 * \{c}\n\n", "{good}\n\{d}"]
  expect_verdicts(parts, ["filed", "4:9 A=b", "filed"])
}

test "a refusal's column counts the entries before it on its line" {
  expect_verdicts(["32-28 * \{é} ", "1. 31-27 * ", "1. 32-29"], ["filed", "filed", "1:27"])
}
