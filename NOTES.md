# Notes

## Rules that always hold
1. A move is accepted only if it's legal in the position reached, in a variation too.
2. A legal move that's typed clearly is never refused, and an unclear one is never guessed at. So a
   move that lacks its last square is refused if a blank and the next move's number follow it, even
   if that number's dot is on a later line.
3. Two captures with the same endpoints that remove different pieces are never written alike. Every
   other capture is written with just its endpoints, unless every route is asked for.
4. No comment, variation, tag or result is lost or doubled between reading and writing. A written
   score, and whatever `clean`, `sift` or `tag` prints, reads back as the same games, with the same
   comments, tags and results, and every position, including those in variations.
5. No text, however damaged, crashes the archive program. It's refused with a line and a column.
6. If a clean score with a finished result in its Result tag is cut off anywhere between that tag and
   its final result, it's refused.
7. A refusal for a `{` in a comment, a missing final result or a blank line among the tags never
   costs a game that came before the one at fault.
8. Sifting loses and doubles nothing. If a text has entries, their bytes, joined in order, give it
   back exactly, and none is empty.
9. Up to and including the first refusal, sifting gives just what reading the collection gives.
10. Among clean scores that have tags and are parted by blank lines, an illegal move costs its own
    game and no other when they're sifted, and no part of that game is filed.
11. Sifting takes time in step with the text's size, however many games are refused.
12. Setting a tag leaves every other tag as it was, and in the same order. A refusal to set one
    leaves the whole game as it was.
13. Setting Result never changes a finished result, even one that came only from the tag. Another
    result is refused, and so is `*`. A value that gives no result, such as "4-6" or an empty one, is
    kept, and leaves the final result alone.
14. Setting FEN never moves a game's moves to another position. Once a game has a move, the FEN has
    to give the position that it starts from, however it's spelled. A game with no moves takes any
    possible position, and then starts from it.

## Other rules
- The notation is PDN, with the squares numbered 1 to 50 and White moving first.
- A short capture that fits routes removing different pieces is refused, and the routes are listed.
- The drawing rules don't end a game. Moves past a repetition or a move count are accepted, and the
  result is taken as typed.
- Routes with the same endpoints that remove the same pieces are one move, and the library picks
  the route, so that a game has one clean score. Where a king goes straight on, the stop that's
  written is the square just behind its victim, as PDN asks.
- A capture typed with `-`, or a plain move typed with `x`, is refused, since it suggests that an
  earlier move was mistyped. `X`, `×`, `–`, `…`, no-break spaces and byte order marks are accepted.
- A wrong move number is refused. A game begins at 1, unless it has a FEN tag, when its first move
  may have any number from 1 to 4,294,967,295. A number that no move follows is dropped.
- A variation needs a move of its own, and can't hold a result.
- A mark has to follow a move, with only marks, comments and that move's variations between them.
  So `2. ??` is refused. A comment between a number and its move is written before the number.
- A game needs a tag or a move.
- A game with no final result goes on up to the next tag, so a `;` before a digit is refused that far,
  even if it was meant to introduce the next game.
- Comments and tags have to be UTF-8. Convert an older file first.
- A comment's text is kept exactly. It's written in braces, unless it holds a brace, when it
  gets a `%` line. Comments among the tags or after the result are written just inside the moves.
- Tags are kept as typed and in order, and their names are case-sensitive. A repeated tag is
  refused, and so is a GameType other than 20. What follows a comma in a GameType is ignored.
- A blank line between two of a game's tags is refused at the second, even if comments stand between
  them too. It's a line outside any comment or tag that has only spaces, tabs, no-break spaces or
  byte order marks.
- A FEN is refused if it names a square twice or has an uncrowned man on its far row. It may have
  any number of pieces.
- Results are written in draughts points, in the Result tag too, which may be typed in any form that
  can end a game. A tag that contradicts the final result is refused, but `*` contradicts nothing.
  One with more text, such as "0-2 forfait", is kept as typed, but dots alone aren't more text. The
  blank has to come straight after the result, so "0-2. Forfait" is kept, and not compared.
- A game that's refused as cut off is refused at its Result tag, even if a variation is still open.
  But a fault that's met before the end, such as half a move or half a comment, is refused first.
- A king's `1-12` or `1-18` that's cut off reads `1-1`. So if a text's very last bytes are `1-1`, the
  Result tag gives a draw and `1-12` is legal, it's refused as cut off, unless it's White's turn and
  no move number comes before it. A line break after the result is enough to have it accepted.
- In a collection, a game ends at its result or at the tag after its moves. The next begins with a
  tag, or with `1.` if the game before it has a move, but not with `1...`. Anything else after a
  result, apart from comments, refuses the game before it, since that result may be a mistyped move.
  Reading stops at the first refusal, and sifting goes on.
- The last game takes every comment after its result, and a game with no result takes every comment
  up to the next tag. A result's line goes on past a line break that's inside a comment. A comment
  that isn't in UTF-8 refuses the game that it goes with.
- A comment that's refused for a `{` may have swallowed the start of a game, so on a later line than
  the result it always counts as the next game's start, and no blank line after its `{` counts. One
  that meets no brace at all refuses the game before it.
- A refusal points to the start of the token at fault, or to the bracket of a variation that isn't
  closed. A line ends at LF, CR LF or CR. A column counts characters, even a byte order mark.
- Lines are filled to 80 bytes, but a comment or a move with its brackets is never split. A comment of
  several lines counts as one long word.
- Blanks between two entries go with the earlier, even those that indent the line where reading
  resumes. So do stray dots, which the reader skips, and a text of only blanks and dots has no
  entries. But a dot isn't a blank in the search for where reading resumes.
- In that search, a tag's value is what stands in quotes, on one line, after a `[` and a name, even
  if no `]` follows. A quote that isn't closed makes no value, so a `{` after it can open a comment.
  A line that ends with `]` counts even if that's the end of a `%` or `;` comment.
- An entry that's set aside doesn't have the tag that was refused. A Result tag that holds just a
  result is in draughts points, and none is changed by a result after the moves.
- If a write fails, even to a closed pipe or to standard error, `sift` stops and gives no counts. It
  leaves ASIDE, which may be incomplete.
- A tag is only set if the written score would give it back. So its value has to be UTF-8 with no LF
  or CR, and a FEN or a GameType has to be one that can be read.
- `tag` judges its name and value for each game, so a file with no games never refuses them.
