# Draughts game records
A library for C that reads scores of international draughts in PDN, replays every move, and writes
a clean score. It keeps tags, comments, marks and nested variations. A capture may be typed with
just its endpoints, and is written with its route only when the endpoints could mean a capture of
other pieces. The caller keeps the files.

## Try it
    stet release draughts.stet --lib c -o dist/c
    cc -O2 -iquote dist/c hosts/c/archive.c dist/c/libdraughts.a -pthread -o dist/archive
    dist/archive clean test/scores/typed.pdn

[archive.c](hosts/c/archive.c) is a small caller. Its other commands are `expand`, which writes
every route, `positions` and `players`.

## Call it
```c
#include <stdio.h>
#include <string.h>
#include "draughts.h"

int main(void) {
  const char *typed = "[FEN \"W:WK47:B14,19,29,31,42\"] 47x24x36 (47x9x36) 1-0";
  draughts_GameOrProblem read = draughts_read_game((draughts_Bytes){(const uint8_t *)typed, strlen(typed)});
  if (read.kind == draughts_GameOrProblem_failed) {
    fprintf(stderr, "%.*s\n", (int)read.failed.message.size, read.failed.message.data);
    draughts_drop_Problem(&read.failed);
    return 1;
  }

  draughts_Text clean = draughts_write_game(&read.ok, draughts_Routes_when_needed);
  fwrite(clean.data, 1, clean.size, stdout);
  draughts_drop_Text(&clean);
  draughts_drop_Game(&read.ok);
}
```
The king has two ways from 47 to 36, which remove different pieces, so this prints:

    [FEN "W:WK47:B14,19,29,31,42"]

    1. 47x38x24x13x36 (1. 47x38x20x9x36) 2-0

Each name below begins with `draughts_`, and dist/c/draughts.h has the details.

| Call | Gives |
|-|-|
| `read_game`, `read_next_game` | The game in a text, or the next one in a collection. A refusal has a reason, a line, a column and a message. |
| `write_game` | The clean score, with routes `when_needed` or `always` |
| `Game_tag`, `Game_all_tags`, `Game_outcome` | The players, the event and the result |
| `Game_starting_position`, `Game_all_plies` | Each move's route, the pieces that it removes, and the positions before and after |
| `Game_all_items` | The moves, marks, comments and brackets, in order |
| `Position_piece_on`, `to_fen` | What stands on the board |

Text has a size and no zero byte after it. Plies, items and `Game_tag`'s value are borrowed from
their game. Free every other text, list, game or problem with its `drop_` function. A bad score is
only refused, but a bad argument, such as square 51, aborts the process. So does running out of
memory, unless the call is inside `draughts_TRY`. Leave a call about 1 MB of stack, however deep
its variations go.

## What it reads
| Part | Examples |
|-|-|
| Tags, before the moves | `[White "Baba Sy"]`, and `[FEN "B:W31-35,K47:B19"]` to set up a position |
| Move numbers, which are optional | `12.` `12...` |
| Moves | `32-28` `01-07` `32 - 28` |
| Captures, with any of their stops in order | `47x36` `47x24x36` `47x38x24x13x36` |
| Marks | `!` `?!` `(!)` `$14` |
| Comments | `{like this}`, or from `%` or `;` to the end of the line |
| Variations, in place of the move before | `1. 32-28 (1. 33-29 19-23) 1... 18-23` |
| Results | `2-0` `1-1` `0-2` `0-0` `*`, or as in chess `1-0` `1/2-1/2` `0-1` |

[NOTES.md](NOTES.md) has the finer rules.

## What's proved and what's tested
Here a *legal* move is one that the library's move finder lists. **That it lists the right moves,
and the right victims for each, is only tested:** against a separate plain model on thousands of
positions, and against the well-known perft counts.

Proved:
- Every move in a game, variations included, is legal in the position left by the move that it
  answers, or in the starting position.
- A move is refused as illegal just when no legal move fits it, and as ambiguous just when two fit
  that remove different pieces. Matching a partial route's stops is only tested.
- The squares chosen for a capture include its route just when another legal move has the same
  endpoints and removes different pieces. Two such captures never get the same squares.
- The squares chosen for a legal move are always accepted again, and lead to the same position.
- A move touches no piece but the mover and its victims, and the sides take turns.
- No index, sum or range can panic. Six explicit checks of the library's own bookkeeping, and one
  of the stack, remain at run time.

Only tested: crowning; turning text into moves and back; which move a variation branches from; move
numbers, tags, comments and results; and the C callers, which run under sanitizers. So the round
trip of a whole score is tested, on generated games with nested variations, and not proved.

A collection of 100,000 games (71 MB) is read and rewritten in about five seconds.
