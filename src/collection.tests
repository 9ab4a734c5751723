// Reads a whole collection for the other tests.

import /draughts { read_next_game }
import ./game { Game }
import ./problem { Problem }

// The games up to the first refusal, and that refusal if there is one.
pub data Reading { games: List<Game>, problem: Problem? = none }

// Each game has to move the offset on, and a refusal has to leave it alone and have a message.
pub fn read_until_refused(text: [u8]) -> Reading {
  var offset: Size = 0, games = List<Game>()
  loop {
    start = offset
    found = read_next_game(text, edit offset) catch problem {
      expect offset == start and not problem.message.is_empty()
      return Reading { games, problem }
    }

    next = found else return Reading { games }
    expect offset > start
    games.push(next)
  }
}

pub fn read_all(text: [u8]) -> List<Game> fails Problem {
  Reading { games, problem } = read_until_refused(text)
  if problem is some(found) { fail found }
  games
}
