# Draughts game records
A library for C that reads scores of international draughts in PDN, replays every move, and writes
a clean score. It keeps tags, comments, marks and nested variations. A capture may be typed with
just its endpoints, and is written with its route only when the endpoints could mean a capture of
other pieces. The caller keeps the files.

## Try it
    stet release draughts.stet --lib c -o dist/c
    cc -O2 -iquote dist/c hosts/c/archive.c dist/c/libdraughts.a -pthread -o dist/archive
    dist/archive clean test/scores/typed.pdn

[archive.c](hosts/c/archive.c) is a small caller. Its other commands are `expand`, which writes
every route, `positions`, `players`, [`sift`](#sift-a-collection) and [`tag`](#set-a-tag).

## Call it
```c
#include <stdio.h>
#include <string.h>
#include "draughts.h"

int main(void) {
  const char *typed = "[FEN \"W:WK47:B14,19,29,31,42\"] 47x24x36 (47x9x36) 1-0";
  draughts_GameOrProblem read = draughts_read_game((draughts_Bytes){(const uint8_t *)typed, strlen(typed)});
  if (read.kind == draughts_GameOrProblem_failed) {
    fprintf(stderr, "%.*s\n", (int)read.failed.message.size, read.failed.message.data);
    draughts_drop_Problem(&read.failed);
    return 1;
  }

  draughts_Text clean = draughts_write_game(&read.ok, draughts_Routes_when_needed);
  fwrite(clean.data, 1, clean.size, stdout);
  draughts_drop_Text(&clean);
  draughts_drop_Game(&read.ok);
}
```
The king has two ways from 47 to 36, which remove different pieces, so this prints:

    [FEN "W:WK47:B14,19,29,31,42"]

    1. 47x38x24x13x36 (1. 47x38x20x9x36) 2-0

Each name below begins with `draughts_`, and dist/c/draughts.h has the details.

| Call | Gives |
|-|-|
| `read_game`, `read_next_game` | The game in a text, or the next one in a collection. A refusal has a reason, a line, a column and a message. |
| `Bookmark_new`, `read_next_entry` | The next entry in a collection, even after a refusal. It has a number, the bytes that it covers, and a game or else a refusal and tags. |
| `write_game` | The clean score, with routes `when_needed` or `always` |
| `Game_tag`, `Game_all_tags`, `Game_outcome` | The players, the event and the result |
| `Game_set_tag` | The game with [one tag set](#set-a-tag), or else a `BadTag` with a message |
| `Game_starting_position`, `Game_all_plies` | Each move's route, the pieces that it removes, and the positions before and after |
| `Game_all_items` | The moves, marks, comments and brackets, in order |
| `Position_piece_on`, `to_fen` | What stands on the board |

Text has a size and no zero byte after it. Plies, items and `Game_tag`'s value are borrowed from
their game, until it's freed or passed to `Game_set_tag`. So copy a tag's value before you set it on
the same game. Free every other text, list, game, problem, bad tag or entry with its `drop_`
function, which frees what it holds too. A bad score or tag is only refused, but a bad argument, such
as square 51, aborts the process. So does running out of memory, unless the call is inside
`draughts_TRY`. Leave a call about 1 MB of stack, however deep its variations go.

## What it reads
| Part | Examples |
|-|-|
| Tags, before the moves, with no blank line between them | `[White "Baba Sy"]`, and `[FEN "B:W31-35,K47:B19"]` to set up a position |
| Move numbers, which are optional | `12.` `12...` |
| Moves | `32-28` `01-07` `32 - 28` |
| Captures, with any of their stops in order | `47x36` `47x24x36` `47x38x24x13x36` |
| Marks | `!` `?!` `(!)` `(?!)` `$14` |
| Comments | `{like this}`, with no `{` inside, or from `%` or [most `;`](#slips-that-are-caught) to the end of the line |
| Variations, in place of the move before | `1. 32-28 (1. 33-29 19-23) 1... 18-23` |
| Results | `2-0` `1-1` `0-2` `0-0` `*`, or as in chess `1-0` `1/2-1/2` `½-½` `0-1` |

A final result is optional, with one exception. If the text ends in a game whose Result tag gives one
of those results, other than `*`, that game needs its final result or `*`, since the text may be cut
off. [NOTES.md](NOTES.md) has the finer rules.

## Slips that are caught
Each of these five rules has a limit, past which the slip is still read with no warning. Blanks
include no-break spaces.

**A move with no last square.** A move is refused, at its start, if one of its later squares has a
blank or a line break before it, and a dot or `…` after it, even past blanks or line breaks. So
`5- 32. 44-40` isn't read as `5-32`. That refuses `32 - 28.` too, but not a result such as `2 - 0.`
- *Limit:* it needs both the blank and the dot. `5-32. 44-40` is read as `5-32`, and `17x 28x19` as
  one capture, if they're legal. `1- 1...` is read as a draw if no move follows.

**A `;` between moves.** Between a game's first move and its end, a `;` that would begin a comment is
refused if the next character on its line, apart from blanks, is a digit or `½`. Put such a comment in
braces. Every other `;`, and every `%`, begins a comment.
- *Limit:* moves still become a comment after a `%`, after a `;` that comes before the first move, or
  if something else comes first, as in `; {good} 2. 28x19` or `; ... 19-23`.

**A comment below a result.** If a blank line stands between a game's final result or `*` and the next
game, the comments above the first such line stay with the earlier game, and those below it go with
the next. A blank line inside a comment doesn't count. With no blank line, only the comments on the
result's line stay. A comment on a later line that's refused for a `{` is always the next game's.
- *Limit:* only the layout counts. A remark on the earlier game goes to the next if there's no blank
  line, or one above it. A heading for the next game stays with the earlier if the first blank line is
  below it.

**A result above the moves.** A game that has no moves has to be followed by a tag or the end of the
text, apart from comments. If `1.` follows its result or `*`, it's refused at the `1.`. So is a real
forfeit above a game that has no tags, even if both are clean scores. Give that game a tag.
- *Limit:* a result that's typed among the tags still splits its game in two. And if a comment on a
  later line is refused for a `{`, the game above is handed over, since that may hide a tag.

**A Result with more text.** A Result that begins with a finished result, in any form that may end a
game, and goes on with a blank and more text, counts as that result in every rule, whether it's read
or set. Its value is kept as typed. So `0-2 forfait` is refused in a game that ends `2-0`.
- *Limit:* any other value, such as `4-6`, `0:2`, `0-2, forfait` or `forfait 0-2`, is kept and not
  compared. Nor is the text after the result.

## Slips that still get through
No rule catches every slip. These too are read with no warning, and can put a wrong record in the
archive:
- **A forgotten `}`, if the next brace is a `}`.** That may be in a tag's value, in a `%` or `;`
  comment, or at the end of a comment whose `{` was forgotten too. All that's between is swallowed.
- **A file that's cut off in a game that has no Result tag,** or whose tag is `*`, is a result that
  the library doesn't know, or was cut off too. It reads as a shorter game. A cut inside a move can
  leave another legal move, as `40x1` of `40x18x4`, or a draw, as `1-1` of `1-12`.
- **A file that's cut off after a final result.** Any later comments and games are just missing.
- **A typed score of a draw that's cut off at the `1-1` of a king's `1-12` or `1-18`,** if that move has
  blanks in it, or is White's and has no number, or if a line break was added after the cut.
- **Moves that are missing from the end of a game,** if its final result or another game's tags
  follow, as when a file that was cut off is joined to another.
- **A Result tag that's typed after the moves, or a game with only tags and no final result,** if the
  next game has no tags, or has them with no blank line before. The tags go to that next game, unless
  it has one of the same name.

So check that a file is whole before you read it, and end every game with its result. When a Result
tag after the moves does lead to a refusal, its own game has already been handed over without it.

## Sift a collection
    dist/archive sift round1.pdn to_mend.pdn > filed.pdn

This prints each good game as `clean` does, and copies every other entry, byte for byte, to the new
file to_mend.pdn. On standard error it reports each of those, with its place in the whole file, and
then gives the counts:

    round1.pdn:6:19: game 2 (B - C): 33-29 is illegal: White has to play 28x19
    3 filed, 1 set aside

It exits with 0 if nothing was set aside, and else with 1. It exits with 2, having printed no game
and changed no file, if it can't read the first file, or the second exists or can't be made. It also
exits with 2 if a write fails, and then either output may be incomplete.

Games are judged as they are by `clean`, so the slips above get through here too. After a refusal,
reading resumes at the first line below the refusal's that begins with `[`, has a blank line just
above it, and whose nearest line above that isn't blank doesn't end with `]`. Blanks at either end
of a line don't count, and nor does a blank line inside a comment. In this search a `{` opens nothing
if it's in a tag's value or a `%` or `;` comment, or if it meets another `{`, or the end of the text,
before its `}`. If there's no such line, all the rest is set aside.

Damaged text can't show for sure where its game ends, so that rule can be wrong in three ways.

**It sets a good game aside,** in the entry of a bad one before it, and with no report of its own:
- If the good game has no tags, or no blank line before them.
- If a comment stands between that blank line and its first tag.
- If the last line before that blank line ends with `]`, as a game with only tags does, or a tag
  after the moves, or `% see [1]`.
- If the refusal is at the good game's first tag, as it is after a `1.` that no move follows.
- If a `}` was forgotten before it, and the next brace is a `}` that's in it or after it.

**It parts a comment from its game** if the comment introduces the game where reading resumes, and a
blank line stands between the two. The comment is set aside, and the game is filed without it.

**It can file part of a bad game,** if below the refusal that game has a blank line and then a `[`:
- Among its tags, if the line before the blank one doesn't end with `]`, as a broken tag or a comment
  may not. The rest is filed without the earlier tags.
- In a comment that lacks a brace, holds a `{` or is cut off. A game that's quoted there is filed as
  if it had been played.
- At a tag among or after its moves. That tag begins an entry, which takes what follows.

As with `clean`, a tag among the moves also ends a game, so the moves before it are filed if they're
good. To be safe, keep each game's tags together above its moves, end it with its result, and put a
blank line before the next game's first tag.

## Set a tag
    dist/archive tag round1.pdn Event "Dakar Open" > tagged.pdn

This sets the tag in each game, and prints the game as `clean` does. It doesn't change the file. A
tag that's there gets the new value and keeps its place, and a new one goes after the last. Names are
case-sensitive. The value has no quotes or escapes of its own, and may be empty.

A tag is refused, and the game left as it was, if:
- Its name is empty, or has anything but ASCII letters, digits and `_`.
- Its value has a line break, or isn't in UTF-8.
- It's a GameType other than 20.
- It's a FEN that isn't a possible position, or isn't the one that the game's moves were played from.
- It's a Result that gives another result, or `*`, to a finished game. An unfinished game takes any
  result, which becomes its final result too, in draughts points. `0-2 forfait` counts as `0-2`, but
  the tag keeps it as typed.

`tag` then stops without printing that game, says why, and exits with 1:

    round1.pdn: game 2: this game's result is 0-2

A game that can't be read stops it as it stops `clean`, and its other exit codes are `clean`'s too.

## What's proved and what's tested
The proofs judge the code by three statements that never run: [the rules](src/rules.stet) in rows
and columns, [what brackets mean](src/lines.stet), and [what a clean score says](src/score.stet).
No proof can show that those are the federation's rules. But the move finder that's proved to follow
them also agrees with a separate plain model on thousands of positions, and with the well-known
perft counts.

Proved, for every position and every game:
- The move finder lists every legal move and no other. Men step forward and capture both ways, kings
  fly, no piece is jumped twice, and a capture of the most pieces is compulsory.
- A move removes just the pieces that it jumps, crowns a man just when it stops on the far row,
  touches nothing else, and passes the turn.
- Every move in a game is legal in the position reached. A variation starts from the position before
  the move that it replaces, and the outer line then goes on from that move. The moves' numbers go
  up by one after each of Black's moves.
- A move is illegal just when no legal move fits its squares and its `-` or `x`. It's ambiguous just
  when two fit that remove different pieces. Any other move is added to the game, whether it has all
  of its route, some or none.
- Apart from its spaces and line breaks, a written score is the game's tags, then its moves, marks,
  comments and brackets in order, then its result.
- With `when_needed`, a capture is written with its route just when another legal move in its position
  has the same endpoints and removes different pieces. Two such captures never get the same squares.
- If a game's moves, short or in full, are replayed with its brackets from the same starting position,
  none is refused and every position comes back, in the variations too.
- Reading any bytes, and writing any game, ends without a panic, given enough memory and stack.
- Each game that's read from a collection moves the offset on, and a refusal leaves it alone.
  `read_next_game` says that there are no more games only if no tag, move or comment is left.
- Sifting any bytes ends without a panic too. The entries are numbered in order, none is empty, and
  their bytes, joined in order, give back the text. A text has no entries only if it has no tag, move
  or comment.
- Setting a tag ends without a panic, whatever bytes it's given, and a refusal leaves the game just as
  it was. Otherwise the tag keeps its place or is added last, and every other tag keeps its place and
  its value. The tag has the value that was given, but a Result may have the game's result in draughts
  points instead.
- Setting a tag never changes a move, its positions, a mark, a comment, a variation, or the result
  that ends a finished game. The Result tag can still disagree with that result, if it's set to a form
  that the library doesn't know, such as `0:2`.
- Setting a tag always refuses a bad name, and a value that has a line break or isn't in UTF-8. No
  other tag is refused, unless it's a FEN, a GameType or a Result.

**The proofs don't cover turning text into moves, brackets, comments and tags. Nor do they cover the
spaces and line breaks that are written, even those inside a name or a comment.** So it's only tested
that a whole written score reads back, on generated games and collections with nested variations.

Also only tested:
- FENs, results and the check of a typed move number.
- That reading keeps every tag, mark and comment, which move gets a mark, and where each game of a
  collection ends.
- The refusals for a `{` in a comment, a missing final result and a blank line among the tags, and
  that they cost no earlier game. Generated clean scores are cut off at every byte from their Result
  tag to their final result.
- The five rules for slips that are caught. Half a move, a `;` and a misplaced result are tried at each
  place in generated collections. The lines between two games, and Results with more text, are
  generated too. So are jumbles of lines, whose filed games have to read back when printed together.
- A refusal's reason, line, column and message. The place is checked on generated scores that are
  cut off at every token and inside it, or have a stray token, an illegal move or damaged bytes.
- Which entries are set aside, their refusals and tags, and where reading resumes. On damaged
  collections and jumbled text, the games, refusals and bytes agree with a plain model that uses
  `read_next_game`. Among generated clean scores, each move in turn is made illegal, and costs its own
  game and no other.
- That sifting takes time in step with the text's size, on collections with 100,000 refusals.
- Which FEN, GameType or Result may be set, what it does to the game, and that a score reads back
  after a tag is set. Runs of tags on generated games agree with a plain model.
- Which route is written when several remove the same pieces.
- The C callers, which run under sanitizers, and on very large scores with a small stack.

Checked at run time: the stack, and the arguments that C passes.

A collection of 100,000 random games (56 MB, nine million moves) is read and rewritten in about
twelve seconds. One of 100,000 short games that are all refused is sifted in under a second.
