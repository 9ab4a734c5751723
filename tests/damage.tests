// Text with a stray token, an illegal move or damaged bytes is either read or refused, and a
// refusal points to the right line and column.

import /draughts { read_game }
import /src/collection { first_problem, place, refused_at }
import /src/problem { Problem, Reason }
import /src/typist { is_move, typed_collection }

// Each is refused wherever a token could begin.
const intruders: List<(List<u8>, Reason)> = [
  (copy "}".bytes, :syntax),
  (copy "é".bytes, :syntax),
  ([0], :syntax),
  ([0xff], :syntax),
  (copy "32-51".bytes, :syntax),
  (['{', 0xe8, '}'], :encoding),
]

test "a stray token in a collection is refused where it stands" (seed: u64) {
  typed = typed_collection(seed, 3)
  for index, word in typed.words {
    (intruder, reason) = intruders[index % intruders.size]
    text = typed.inserting_before(word, concat([" ", intruder, " "]))
    found = first_problem(text) else panic("it was accepted")
    expect found.reason == reason and (found.line, found.column) == place(text, word.start + 1)
  }
}

test "an illegal move in a collection is refused where it stands" (seed: u64) {
  typed = typed_collection(seed, 3)
  for word in typed.words.filter(is_move) {
    found = first_problem(typed.replacing(word, "28-29")) else panic("it was accepted")
    expect found.reason == :illegal_move
    expect (found.line, found.column) == place(typed.text, word.start)
  }
}

fn expect_read_or_refused(text: [u8]) {
  _ = read_game(text) catch problem { expect problem.line >= 1 and problem.column >= 1 }
  found = first_problem(text) else return
  expect (found.line, found.column) <= place(text, text.size)

  // What stands before the text moves the refusal along by just that much.
  column = if found.line == 1 { found.column + 3 } else { found.column }
  expect first_problem(concat(["\n\r\n \u{a0}\t", text]))
    == Problem { ..found, line: found.line + 2, column }
}

test "any bytes are read or refused" (bytes: List<u8>) { expect_read_or_refused(bytes) }

type Damage = overwrite(u8) | insert(u8) | delete

test "a collection with damaged bytes is refused no earlier than its damage" (
  seed: u64,
  damage: List<(u16, Damage)>,
) {
  typed = typed_collection(seed, 2)
  var text = copy typed.text.bytes, first = text.size
  for (drawn, kind) in damage {
    if text.is_empty() { break }
    at = Int(drawn) % text.size
    match kind {
      :overwrite(byte) => text[at] = byte
      :insert(byte) => text.insert(at, byte)
      :delete => _ = text.remove(at)
    }

    first = min(first, at)
    expect_read_or_refused(text)

    // Damage can spoil the token that it touches, or leave an earlier bracket open.
    found = refused_at(text) else continue
    touched = typed.words.last_where(word => word.start < first)?.start else 0
    expect found >= place(text, touched)
      or typed.words.any(
        word => word.text == "(" and word.start < first and found == place(text, word.start)
      )
  }
}
