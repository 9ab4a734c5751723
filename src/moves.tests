import random
import ./fen
import ./model
import ./samples { position, Placement }

fn squares_of(move: Move) -> List<Square> { [move.from] + move.via + [move.to] }

fn routes(setup: Str) -> List<Text> {
  legal_moves(position(setup)).map(move => squares_of(move).map(at => "{at}").join(" "))
}

fn after_first_move(setup: Str) -> Text {
  before = position(setup)
  fen.to_fen(play(before, legal_moves(before)[0]))
}

test "a man steps forward, and a king flies until it's blocked" {
  expect routes("W:W28:B1") == ["28 22", "28 23"]
  expect routes("B:W50:B28") == ["28 32", "28 33"]
  expect routes("W:WK46:B28,23") == ["46 41", "46 37", "46 32"]
}

test "a capture is compulsory, backward too" { expect routes("W:W28,50:B33") == ["28 39"] }

test "the longest capture is compulsory, and a king counts as one piece" {
  expect routes("W:W32:BK27,28,19") == ["32 23 14"]
  expect routes("W:W32:BK27,28") == ["32 21", "32 23"]
}

test "a king may land on any free square behind its victim" {
  expect routes("W:WK46:B23") == ["46 19", "46 14", "46 10", "46 5"]
}

test "a jumped piece stays in the way until the capture is over" {
  // If either piece left the board at once, the king could turn back and take the other too.
  expect routes("W:WK32:B10,41") == ["32 5", "32 46"]
}

test "a capture may end where it began" {
  expect routes("W:W32:B17,18,27,28") == ["32 21 12 23 32", "32 23 12 21 32"]
  expect after_first_move("W:W32:B17,18,27,28") == "B:W32:B"
}

test "a man is crowned only if it stops on the far row" {
  expect after_first_move("W:W13:B8") == "B:WK2:B"
  expect after_first_move("W:W13:B8,K7") == "B:W11:B"
  expect after_first_move("B:W20:B45") == "W:W20:BK50"
}

// Counts the games of a given length, as draughts programs do to compare their rules. Routes that
// have the same effect count once.
fn count_games(start: Position, length: Int) -> Int {
  if length == 0 { return 1 }
  var seen = Set<(Square, Square, Squares)>(), total = 0
  for move in legal_moves(start) {
    effect = (move.from, move.to, captured(start, move))
    if seen.has(effect) { continue }
    seen.add(effect)
    total += count_games(play(start, move), length - 1)
  }

  total
}

fn expect_counts(setup: Str, counts: [Int]) {
  for index, count in counts { expect count_games(position(setup), index + 1) == count }
}

test "the numbers of games match the well-known perft figures" {
  expect_counts("W:W31-50:B1-20", [9, 81, 658, 4265, 27_117, 167_140])
  expect_counts("B:W6,9-11,20-23,30,K31,33,37,41-44,46:BK17,K24", [14, 55, 1168, 5432, 87_195])
  expect_counts("W:W25,27,28,30,32-35,37,38:B12-14,16,18,19,21,23,24,26", [
    6, 12, 30, 73, 215, 590, 1944, 6269, 22_369, 88_050,
  ])
}

fn expect_model_agrees(start: Position) {
  found = legal_moves(start).map(move => model.Outcome {
    route: squares_of(move).map(square => Int(square)),
    removed: board.members(captured(start, move)).map(square => Int(square)),
    after: play(start, move),
  })

  expect found.sorted_by(it => it.route[..]) == model.outcomes(start).sorted_by(it => it.route[..])
}

test "the model agrees on any position" (placements: List<Placement>, turn: Side) {
  expect_model_agrees(samples.scattered(placements, turn))
}

test "the model agrees on long captures" {
  var rng = random.new(1)
  for _ in 0..2000 { expect_model_agrees(samples.hunting_ground(edit rng)) }
}

test "the model agrees throughout a game" {
  var rng = random.new(each(0..10)), reached = board.opening
  for _ in 0..150 {
    expect_model_agrees(reached)
    reached = play(reached, rng.choice(legal_moves(reached)) else break)
  }
}
