import random
import ./model
import ./samples { position }

// The king has two ways from 47 to 36. One takes 19, and the other takes 14.
const forked = "W:WK47:B14,19,29,31,42"

// The man can go around either way, and takes the same four pieces.
const ring = "W:W32:B17,18,27,28"

fn typed(text: Str) -> Notation {
  squares = text.replace("-", "x").split('x').map(number => {
    Square.of(number.to_int() else 0) else panic("a test has a bad square")
  })

  last = squares.size - 1
  Notation { from: squares[0], via: squares[1..last], to: squares[last], is_capture: text.has('x') }
}

fn expanded(setup: Str, text: Str) -> Text {
  "{in_full(position(setup), resolve(position(setup), typed(text)))}"
}

fn cleaned(setup: Str, text: Str) -> Text {
  "{notate(position(setup), resolve(position(setup), typed(text)))}"
}

test "a short capture is expanded, and a route that isn't needed is dropped" {
  expect expanded("W:W32:B28,19", "32x14") == "32x23x14"
  expect cleaned("W:W32:B28,19", "32x23x14") == "32x14"
}

test "captures that remove different pieces need their routes" {
  expect expanded(forked, each("47x36", "47x38x36")) fails :ambiguous
  expect cleaned(forked, each("47x38x24x13x36", "47x24x36")) == "47x38x24x13x36"
  expect cleaned(forked, each("47x38x20x9x36", "47x9x36")) == "47x38x20x9x36"
}

test "a king's stop on a straight line is written just behind its victim" {
  expect cleaned(forked, "47x33x24x13x36") == "47x38x24x13x36"
}

test "wherever a king goes straight on, its stop is just behind a victim" {
  var rng = random.new(6), straight_stops = 0
  for _ in 0..1000 {
    start = samples.hunting_ground(edit rng)
    for move in legal_moves(start) {
      kept = resolve(start, in_full(start, move))
      route = [kept.from] + kept.via + [kept.to]
      for at in 1..route.size - 1 {
        if not board.has(board.between(route[at - 1], route[at + 1]), route[at]) { continue }
        jumped = board.between(route[at - 1], route[at]) & captured(start, kept)
        expect board.members(jumped).any(victim => board.between(victim, route[at]) == 0)
        straight_stops += 1
      }
    }
  }

  expect straight_stops > 100
}

test "routes that remove the same pieces are one move" {
  expect cleaned(ring, each("32x32", "32x21x12x23x32", "32x23x12x21x32")) == "32x32"
}

test "a route that the piece can't take is refused" {
  expect expanded(forked, each("47x24x9x36", "47x13x24x36", "47x42x36", "47x13")) fails :illegal
}

test "the separator has to be the right one" {
  expect expanded("W:W32:B28", "32-23") fails :illegal
  expect expanded("W:W32:B1", "32x28") fails :illegal
}

test "a route is written just when the model needs it, and reads back" {
  var rng = random.new(2), spelled_out = 0
  for _ in 0..3000 {
    start = samples.hunting_ground(edit rng)
    outcomes = model.outcomes(start)
    for outcome in outcomes {
      last = outcome.route.size - 1
      separator = if outcome.removed.is_empty() { "-" } else { "x" }
      move = resolve(start, typed(outcome.route.map(square => "{square}").join(separator)))
      is_needed = outcomes.any(other => {
        other.route[0] == outcome.route[0]
          and other.route[last] == outcome.route[last]
          and other.removed != outcome.removed
      })

      written = notate(start, move)
      expect written.via.size == if is_needed { last - 1 } else { 0 }
      expect moves.play(start, resolve(start, written)) == outcome.after
      if is_needed {
        expect resolve(start, Notation { ..written, via: [] }) fails :ambiguous
        spelled_out += 1
      }
    }
  }

  expect spelled_out > 100
}

test "any stops, in any order, are judged as the model judges them" {
  var rng = random.new(5), counts = Map<Text, Int>()
  for _ in 0..2000 {
    start = samples.hunting_ground(edit rng)
    outcomes = model.outcomes(start)
    chosen = rng.choice(outcomes) else continue
    if chosen.removed.size < 3 { continue }

    last = chosen.route.size - 1
    stops = rng.sample(chosen.route[1..last], rng.below(3))
    squares = [chosen.route[0]] + stops + [chosen.route[last]]
    written = typed(squares.map(square => "{square}").join("x"))
    fitting = outcomes.filter(outcome => model.abbreviates(squares, outcome.route))
    if fitting.is_empty() {
      expect resolve(start, written) fails :illegal
      counts.increment("illegal")
    } else if fitting.any(outcome => outcome.removed != fitting[0].removed) {
      expect resolve(start, written) fails :ambiguous
      counts.increment("ambiguous")
    } else {
      expect moves.play(start, resolve(start, written)) == fitting[0].after
      counts.increment("clear")
    }
  }

  expect counts.size == 3 and counts.all((_, count) => count >= 5)
}
