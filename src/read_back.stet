// A law about a whole game. Nothing calls it, and it's part of the reader so that it can use a
// Replay.

part of reader

// Gives a new Replay each of a game's items, with each move as the writer abbreviates it. Nothing
// is refused, and every position comes back, in the variations too.
pub fn game_reads_back(
  original: Game,
  take tags: Header,
  is_in_full: Bool,
  scanner: Scanner,
) -> ProofOnly<Bool> {
  proved require (tags.setup else board.opening) == original.starting_position()
  claim succeeds and result

  var replay = Replay { takes_any_number: false, game: Game(tags) }
  items = original.all_items()
  for _done, item in items {
    invariant replay.game.all_items() == items[.._done] and repeats(replay.game, original)
    invariant not replay.awaits_move and every branch in replay.branches { not branch.awaits_move }

    prove lines.may_come_next(replay.game.nesting(), item)
    match item {
      :ply(index) => replay.play_again(original, index, is_in_full, scanner)
      :mark(mark) => replay.add_mark(mark, scanner)
      :comment(comment) => replay.add_comment(comment)
      :variation_start => replay.open_variation(scanner)
      :variation_end => replay.close_variation(scanner)
    }
  }

  proof_only(
    replay.game.all_items() == items
      and replay.game.all_plies().size == original.all_plies().size
      and repeats(replay.game, original)
  )
}

// As far as it goes, `again` has the original's positions.
spec fn repeats(again: Game, original: Game) -> Bool {
  again.starting_position() == original.starting_position()
    and every index, ply in again.all_plies() {
      original.all_plies().get(index) is some(first)
        and ply.before == first.before
        and ply.after == first.after
    }
}

fn Replay.play_again(edit self, original: Game, index: Size, is_in_full: Bool, scanner: Scanner) {
  proved require repeats(@game, original) and index == @game.all_plies().size
  proved require index < original.all_plies().size
    and original.all_plies()[index].previous == @latest
  claim succeeds and repeats(@game, original)
  claim @game.all_items() == (old self).game.all_items() + [:ply(index)]
  claim not @awaits_move

  ply = original.ply(index)
  written = if is_in_full {
    notation.in_full(ply.before, ply.move)
  } else {
    notation.notate(ply.before, ply.move)
  }

  prove @game.position_after(@latest) == ply.before
  prove notation.is_reading(ply.before, written, ply.move)
  prove every move: Move {
    if notation.is_reading(ply.before, written, move) {
      notation.remove_the_same(ply.before, move, ply.move)
    }
  }

  @play(written, scanner)

  spec again = @game.all_plies()[index]
  proof leads_to_one_position(ply.before, ply.move, ply.after, again.after)
}

proof fn leads_to_one_position(before: Position, move: Move, after_a: Position, after_b: Position) {
  require rules.leads_to(before, move, after_a), rules.leads_to(before, move, after_b)
  claim after_a == after_b

  prove every square: Square { after_a.piece_on(square) == after_b.piece_on(square) }

  board.same_members(after_a.white, after_b.white)
  board.same_members(after_a.black, after_b.black)
  board.same_members(after_a.kings, after_b.kings)
}
