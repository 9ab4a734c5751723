// Reads a whole collection for the other tests, and says where it's refused.

import /draughts { read_game, read_next_game, write_game }
import ./game { Game }
import ./problem { Problem }
import ./typist { contents }

// The games up to the first refusal, and that refusal if there is one.
pub data Reading { games: List<Game>, problem: Problem? = none }

// Each game has to move the offset on, and a refusal has to leave it alone and have a message.
pub fn read_until_refused(text: [u8]) -> Reading {
  var offset: Size = 0, games = List<Game>()
  loop {
    start = offset
    found = read_next_game(text, edit offset) catch problem {
      expect offset == start and not problem.message.is_empty()
      return Reading { games, problem }
    }

    next = found else return Reading { games }
    expect offset > start
    games.push(next)
  }
}

pub fn read_all(text: [u8]) -> List<Game> fails Problem {
  Reading { games, problem } = read_until_refused(text)
  if problem is some(found) { fail found }
  games
}

// Reads every game, and returns the refusal if there is one. Each game before it has to read back.
pub fn first_problem(text: [u8]) -> Problem? {
  reading = read_until_refused(text)
  for one in reading.games {
    expect contents(read_game(write_game(one, :when_needed))) == contents(one)
  }

  reading.problem
}

// Returns how many games are read before one is refused, or none if none is.
pub fn games_before_refusal(text: [u8]) -> Int? {
  reading = read_until_refused(text)
  if reading.problem is none { none } else { reading.games.size }
}

pub fn refused_at(text: [u8]) -> (Int, Int)? {
  first_problem(text).map(found => (found.line, found.column))
}

// Returns the line and column of an offset, as an editor would show them.
pub fn place(text: [u8], offset: Int) -> (Int, Int) {
  lines = text[..offset].utf8_lossy().replace("\r\n", "\n").replace("\r", "\n").split('\n').list()
  (lines.size, lines[lines.size - 1].char_count() + 1)
}
