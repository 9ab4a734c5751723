// The results that a game can have, and their points.

// How a game ended. It's `unknown` for a game that's unfinished or has no result.
pub table Outcome | points: Str {
  unknown         | "*"
  white_won       | "2-0"
  black_won       | "0-2"
  drawn           | "1-1"
  both_lost       | "0-0"
}

// A win is worth two points in draughts, but many people type it as in chess.
pub table outcome_of(points: Str) -> Outcome? {
  "2-0" or "1-0" => :white_won
  "0-2" or "0-1" => :black_won
  "1-1"          => :drawn
  "0-0"          => :both_lost
  else           => none
}
