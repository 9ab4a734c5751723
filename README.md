# Draughts game records
This library turns typed scores of international draughts into clean ones, for an archive program
that's written in C. It replays every move, in the variations too, and refuses a game if a move is
illegal or unclear. It keeps the players' names, the comments and the marks.

Scores are in **PDN** (Portable Draughts Notation), the usual text format for draughts. A game has
*tags* such as `[White "Baba Sy"]`, then its moves between squares 1 to 50, and then its result. A
**FEN** (Forsyth-Edwards Notation) is a position on one line, for a game that doesn't start from the
opening. `B:W31-35,K47:B19` says that Black is to move, White has men on 31 to 35 and a king on 47,
and Black has a man on 19.

## Clean a score
Build the library and [archive.c](hosts/c/archive.c), a small program that calls it:

```sh
stet release draughts.stet --lib c -o dist/c
cc -O2 -iquote dist/c hosts/c/archive.c dist/c/libdraughts.a -pthread -o dist/archive
```

Then type a score, and clean it:

```sh
cat > typed.pdn <<'END'
[White "Awa Diop"] [Black "Moussa Ndiaye"]
1.33-28 18-23 2.31 - 27 23-29! {Un sacrifice.} 34X23 17-22
4.27x18 13x22x33 0-1
END
dist/archive clean typed.pdn
```

That prints the clean score:

```
[White "Awa Diop"]
[Black "Moussa Ndiaye"]

1. 33-28 18-23 2. 31-27 23-29! {Un sacrifice.} 3. 34x23 17-22 4. 27x18 13x33 0-2
```

The result is now in draughts points, and `13x22x33` has become `13x33`. A capture is written with
its route only when its endpoints could also mean a capture of other pieces.

A file may hold many games. `clean` stops at the first that's refused, gives the line, the column and
the reason, and exits with 1. In place of `clean`, `expand` writes every route, `positions` lists the
position after each move, and `players` lists who played.

## Sift a collection
```sh
dist/archive sift typed.pdn to_mend.pdn > filed.pdn
```

This prints each good game as `clean` does, and copies the rest, byte for byte, to the new file
to_mend.pdn. After a bad game, it resumes at the next tag below a blank line, with the
[limits below](#where-sifting-guesses-wrong). On standard error it reports each entry that it set
aside, and then the counts. A file with one bad game might give:

    round1.pdn:6:19: game 2 (B - C): 33-29 is illegal: White has to play 28x19
    3 filed, 1 set aside

It exits with 0 if nothing was set aside, and else with 1. It exits with 2, having printed no game
and changed no file, if it can't read the first file, or the second exists or can't be made. It also
exits with 2 if a write fails, and then either output may be incomplete.

## Set a tag
```sh
dist/archive tag typed.pdn Event "Dakar Open" > tagged.pdn
```

This prints each game as `clean` does, with the tag set, and doesn't change the file. A tag that's
there keeps its place, and a new one goes last. Give the value with no quotes or escapes of its own.
It may be empty. A Result gives an unfinished game its final result too.

`tag` stops, says why and exits with 1 at a game that it can't read, or if:
- The name is empty, or has anything but ASCII letters, digits and `_`.
- The value has a line break, or isn't in UTF-8.
- The tag is a GameType other than 20, which is international draughts.
- It's a FEN that isn't a possible position, or isn't the one that the game's moves were played from.
- It's a Result that gives another result, or `*`, to a finished game.

## How to type a score
To be safe, keep each game's tags together above its moves, end it with its result, and put a blank
line before the next game's first tag. Save the file in UTF-8, and check that it's whole.

| Part | Examples |
|-|-|
| Tags | `[White "Baba Sy"]` `[FEN "B:W31-35,K47:B19"]` |
| Move numbers, which are optional | `12.` `12...` |
| Moves | `32-28` `01-07` `32 - 28` |
| Captures, with any of their stops in order | `47x36` `47x24x36` `47x38x24x13x36` |
| Marks | `!` `?!` `(!)` `(?!)` `$14` |
| Comments | `{like this}`, or from `%` or `;` to the end of the line |
| Variations, in place of the move before | `1. 32-28 (1. 33-29 19-23) 1... 18-23` |
| Results | `2-0` `1-1` `0-2` `0-0`, or as in chess `1-0` `1/2-1/2` `½-½` `0-1`, or `*` for none |

The first blank line between a result and the next game divides their comments. With no blank line,
only the comments on the result's line stay with the earlier game.

These are refused, since they're probably slips:
- **A move seems to lack its last square.** In `5- 32. 44-40` or `32 - 28.`, a later square has a
  blank or a line break before it and a dot after it, as a move's number would. The dot counts even on
  a later line.
- **A `;` comes before a digit or `½`** on its line, between a game's first move and its end. Put such
  a comment in braces.
- **A comment in braces holds a `{`,** which suggests a forgotten `}`.
- **A blank line stands between two of a game's tags.**
- **`1.` follows the result of a game that has no moves.** After a real forfeit, give the next game a
  tag.
- **The Result tag contradicts the final result.** A result with a blank and more text counts, so
  `0-2 forfait` is refused in a game that ends `2-0`. A `*` contradicts nothing.
- **The file ends with no final result or `*`,** in a game whose Result tag says that it was finished.

## Limits
### Slips that get through
No rule catches every slip. These are read with no warning, and can put a wrong record in the archive.

**In the moves**
- Half a move gets through if it lacks the blank or the dot. `5-32. 44-40` is read as `5-32`, and
  `17x 28x19` as one capture, if they're legal. `1- 1...` is read as a draw if no move follows.
- A `*` that's meant to mark a forced move, as in `2. 28x19*`, ends the game. It's refused if more
  moves follow.

**In comments**
- Moves become a comment after a `%`, after a `;` that's before the first move, or after a `;` whose
  next character isn't a digit, as in `; {good} 2. 28x19` or `; ... 19-23`.
- A forgotten `}` swallows everything up to the next brace, if that's a `}`. It may be in a tag's
  value, in a `%` or `;` comment, or at the end of a comment that lacks its `{`.
- Only the layout says whose a comment between games is. So a remark can go to the next game, or a
  heading can stay with the one before.

**In the tags**
- Only `FEN` in capitals sets up a position. A game with `[fen "W:W32:B1"]` keeps that tag, and is
  replayed from the opening position.
- A Result such as `4-6`, `0:2`, `0-2, forfait` or `forfait 0-2` is kept and not compared, whether
  it's read or set. Nor is the text after a result compared.
- A result that's typed among the tags splits its game in two. A result above the moves splits it too,
  if a comment on a later line is refused for a `{`. Only the second half is then refused.
- A tag below the last game's result, such as `[Annotator "X"]`, is filed as a game of its own.
- A Result tag after the moves, or a game with only tags and no final result, joins the next game if
  that has no tags, or no blank line before them. Otherwise, or if a tag is then repeated, that next
  game is refused. Either way, the earlier game lacks its Result tag.

**In a file that's cut off**
- A game reads as a shorter one unless it has a Result tag with a finished result that the library
  knows. The cut can leave another legal move, as `40x1` of `40x18x4`, or a draw, as `1-1` of `1-12`.
- Under `[Result "2-0"]`, `2-08` that's cut off as `2-0` is read as the win.
- Under `[Result "1-1"]`, a king's `1-12` or `1-18` that's cut off as `1-1` is read as the draw if the
  move has blanks in it, or is White's and has no number, or if a line break was added after the cut.
- Comments and games that are lost after a final result aren't missed. Nor are a game's last moves, if
  its final result or another game's tags follow, as when a cut file is joined to another.

### Where sifting guesses wrong
Damaged text can't show for sure where its game ends. [NOTES.md](NOTES.md) has the exact rule for
where reading resumes, among its other finer rules.

**A good game is set aside** with the bad one before it, and gets no report of its own, if:
- It has no tags, no blank line before them, or a comment between that line and its first tag.
- The last line before that blank line ends with `]`, as a tag or `% see [1]` does.
- The refusal is at its first tag, as it is after a `1.` that no move follows.
- A forgotten `}` swallows its start.

**A game is filed without the comment that introduces it** if it follows a bad game, and a blank line
stands between the comment and its tags. The comment is set aside.

**Part of a bad game can be filed** if, below the refusal, it has a blank line and then a `[`:
- Among its tags, after a broken tag or a comment, the rest is filed without the earlier tags.
- In a comment that lacks a brace, holds a `{` or is cut off, a quoted game is filed as if played.
- Among or after its moves, that tag begins a new entry. A tag among the moves always ends a game, as
  it does for `clean`, so the moves before it are filed if they're good.

## Call it from C
```c
#include <stdio.h>
#include <string.h>
#include "draughts.h"

int main(void) {
  const char *typed = "[FEN \"W:WK47:B14,19,29,31,42\"] 47x24x36 (47x9x36) 1-0";
  draughts_GameOrProblem read = draughts_read_game((draughts_Bytes){(const uint8_t *)typed, strlen(typed)});
  if (read.kind == draughts_GameOrProblem_failed) {
    fprintf(stderr, "%.*s\n", (int)read.failed.message.size, read.failed.message.data);
    draughts_drop_Problem(&read.failed);
    return 1;
  }

  draughts_Text clean = draughts_write_game(&read.ok, draughts_Routes_when_needed);
  fwrite(clean.data, 1, clean.size, stdout);
  draughts_drop_Text(&clean);
  draughts_drop_Game(&read.ok);
}
```
The king has two ways from 47 to 36, which remove different pieces, so this prints:

    [FEN "W:WK47:B14,19,29,31,42"]

    1. 47x38x24x13x36 (1. 47x38x20x9x36) 2-0

Each name below begins with `draughts_`, and dist/c/draughts.h has the details.

| Call | Gives |
|-|-|
| `read_game`, `read_next_game` | The game in a text, or the next one in a collection. A refusal has a reason, a line, a column and a message. |
| `Bookmark_new`, `read_next_entry` | The next entry in a collection, even after a refusal. It has a number, the bytes that it covers, and a game or else a refusal and tags. |
| `write_game` | The clean score, with routes `when_needed` or `always` |
| `Game_tag`, `Game_all_tags`, `Game_outcome` | The players, the event and the result |
| `Game_set_tag` | The game with [one tag set](#set-a-tag), or else a `BadTag` with a message |
| `Game_starting_position`, `Game_all_plies` | Each move's route, the pieces that it removes, and the positions before and after |
| `Game_all_items` | The moves, marks, comments and brackets, in order |
| `Position_piece_on`, `to_fen` | What stands on the board |

Text has a size and no zero byte after it. Plies, items and `Game_tag`'s value are borrowed from
their game, until it's freed or passed to `Game_set_tag`. So copy a tag's value before you set it on
the same game. Free every other text, list, game, problem, bad tag or entry with its `drop_`
function, which frees what it holds too. A bad score or tag is only refused, but a bad argument, such
as square 51, aborts the process. So does running out of memory, unless the call is inside
`draughts_TRY`. Leave a call about 1 MB of stack, however deep its variations go.

## What's proved and what's tested
`stet prove --thorough` checks the proofs, and `stet test --thorough --scripts` runs the tests.

The proofs judge the code by three statements that never run: [the rules](src/rules.stet),
[what brackets mean](src/lines.stet), and [what a clean score says](src/score.stet). No proof can show
that those are the federation's rules. So the move finder is also tested against a separate plain
model, and against the well-known counts of move sequences.

These are proved, for every position and every game:
- The move finder lists every legal move and no other. Men step forward and capture both ways, kings
  fly, no piece is jumped twice, and a capture of the most pieces is compulsory.
- A move removes just the pieces that it jumps, crowns a man just when it stops on the far row,
  touches nothing else, and passes the turn.
- Every move in a game is legal in the position reached. A variation starts from the position before
  the move that it replaces, and the outer line then goes on from that move. The moves' numbers go
  up by one after each of Black's moves.
- A move is illegal just when no legal move fits its squares and its `-` or `x`. It's ambiguous just
  when two fit that remove different pieces. Any other move is added to the game.
- Apart from its spaces and line breaks, a written score is the game's tags, then its moves, marks,
  comments and brackets in order, then its result.
- With `when_needed`, a capture is written with its route just when another legal move has the same
  endpoints and removes different pieces. Two such captures never get the same squares.
- If a game's moves, short or in full, are replayed with its brackets from the same starting position,
  none is refused and every position comes back, in the variations too.
- Reading or sifting any bytes, setting any tag and writing any game all end without a crash, given
  enough memory and stack.
- Each game that's read from a collection moves the offset on, and a refusal leaves it alone.
  `read_next_game` says that there are no more games only if no tag, move or comment is left.
- A sifted text's entries are numbered in order, none is empty, and their bytes, joined in order, give
  back the text. It has no entries only if it has no tag, move or comment.
- A tag that's set keeps its place or is added last, and has the value that was given, though a Result
  may be put in draughts points. The other tags don't change. Nor do the moves, their positions, the
  marks, comments and variations, or the result that ends a finished game. A refusal changes nothing.
- Setting a tag always refuses a bad name, and a value that has a line break or isn't in UTF-8. No
  other tag is refused, unless it's a FEN, a GameType or a Result.

**The proofs don't cover turning text into moves, brackets, comments and tags. Nor do they cover the
spaces and line breaks that are written, even those inside a name or a comment.** These are only
tested, on examples and on generated scores:
- A whole written score reads back, with every tag, mark and comment in its place.
- FENs, results and move numbers are read rightly, and each game of a collection ends where it should.
- The slips that are caught are refused, and each refusal has the right reason, place and message.
- Sifting sets aside the right entries and resumes in the right place, as a plain model does. Its time
  is in step with the text's size.
- The right FENs, GameTypes and Results may be set, and the score then reads back.
- The same route is always written when several remove the same pieces.
- The C callers run cleanly under sanitizers, and on very large scores with a small stack.

The stack, and the arguments that C passes, are checked at run time.

A collection of 100,000 random games (56 MB, nine million moves) is read and rewritten in about
twelve seconds. One of 100,000 short games that are all refused is sifted in under a second.
