# Notes

## Rules that always hold
1. A move is accepted only if it's legal in the position reached, in a variation too.
2. A legal move that's typed clearly is never refused, and an unclear one is never guessed at. So a
   move that lacks its last square is refused if a blank and the next move's number follow it, even
   if that number's dot is on a later line.
3. Two captures with the same endpoints that remove different pieces are never written alike. Every
   other capture is written with just its endpoints, unless every route is asked for.
4. No comment, variation, tag or result is lost or doubled between reading and writing. A written
   score, and whatever `clean`, `sift` or `tag` prints, reads back as the same games, with the same
   comments, tags and results, and every position, including those in variations.
5. No text, however damaged, crashes the archive program. It's refused with a line and a column.
6. If a clean score with a finished result in its Result tag is cut off anywhere between that tag and
   its final result, it's refused.
7. A refusal for a `{` in a comment, a missing final result or a blank line among the tags never
   costs a game that came before the one at fault.
8. Sifting loses and doubles nothing. If a text has entries, their bytes, joined in order, give it
   back exactly, and none is empty.
9. Up to and including the first refusal, sifting gives just what reading the collection gives.
10. Among clean scores that have tags and are parted by blank lines, an illegal move costs its own
    game and no other when they're sifted, and no part of that game is filed.
11. Sifting takes time in step with the text's size, however many games are refused.
12. Setting a tag leaves every other tag as it was, and in the same order. A refusal to set one
    leaves the whole game as it was.
13. Setting Result never changes a finished result, even one that came only from the tag. Another
    result is refused, and so is `*`. A value that gives no result, such as "4-6" or an empty one, is
    kept, and leaves the final result alone.
14. Setting FEN never moves a game's moves to another position. Once a game has a move, the FEN has
    to give the position that it starts from, however it's spelled. A game with no moves takes any
    possible position, and then starts from it.

## Other rules
README.md has the main rules, and the limits. A *blank* is a space, a tab, a no-break space or a byte
order mark.

### Moves
- White moves first, unless a FEN says otherwise.
- A short capture that fits routes removing different pieces is refused, and the routes are listed.
- The drawing rules don't end a game. Moves past a repetition or a move count are accepted, and the
  result is taken as typed.
- Routes with the same endpoints that remove the same pieces are one move, and the library picks
  the route, so that a game has one clean score. Where a king goes straight on, the stop that's
  written is the square just behind its victim, as PDN asks.
- A capture typed with `-`, or a plain move typed with `x`, is refused, since it suggests that an
  earlier move was mistyped. `X`, `×` and `–` are accepted, and `…` counts as dots.
- A wrong move number is refused. A game begins at 1, unless it has a FEN tag, when its first move
  may have any number from 1 to 4,294,967,295. A number that no move follows is dropped.
- A variation needs a move of its own, and can't hold a result.
- A mark has to follow a move, with only marks, comments and that move's variations between them.
  So `2. ??` is refused.

### Tags and results
- Tags are kept as typed and in order, and their names are case-sensitive. A repeated tag is
  refused, and so is a GameType other than 20. What follows a comma in a GameType is ignored.
- A blank line among the tags is refused at the next tag, even past comments. It's a line outside any
  comment or tag that has only blanks.
- A FEN is refused if it names a square twice or has an uncrowned man on its far row. So is one with
  a `–`, a no-break space or more than three fields. It may have any number of pieces.
- A Result tag may be typed in any form that can end a game, and is written in draughts points. One
  with a blank straight after a finished result, and then more text, counts as that result in every
  rule, and is kept as typed. Dots alone aren't more text. All that holds whether it's read or set.
- A result such as `2 - 0.` is never taken for half a move.
- A game that's refused as cut off is refused at its Result tag, even if a variation is still open.
  But a fault that's met before the end, such as half a move or half a comment, is refused first.
- If a text's very last bytes are `1-1`, the Result tag gives a draw and `1-12` is legal, it's refused
  as cut off, apart from README.md's limit.

### Where a game ends
- A game needs a tag or a move.
- In a collection, a game ends at its result or at the tag after its moves. The next begins with a
  tag or `1.`, but not with `1...`. Anything else after a result, even a heading or a page break,
  refuses the game before it unless it's a comment, since that result may be a mistyped move.
- A game with no final result goes on up to the next tag. So it takes every comment that far, and a
  `;` before a digit is refused that far, even if it was meant to introduce the next game.
- The last game takes every comment after its result. A line break or a blank line that's inside a
  comment doesn't divide two games' comments. A tag or a comment that isn't in UTF-8 refuses the game
  that it goes with.
- A comment that's refused for a `{` may have swallowed the start of a game, so on a later line than
  the result it always counts as the next game's start, and no blank line after its `{` counts. One
  that meets no brace at all refuses the game before it.

### What's written
- A comment's text is kept exactly. It's written in braces, unless it holds a brace, when it
  gets a `%` line. Comments among the tags or after the result are written just inside the moves, and
  one between a number and its move is written before the number.
- Lines are filled to 80 bytes, but a comment or a move with its brackets is never split. A comment of
  several lines counts as one long word.
- A refusal points to the start of the token at fault, or to the bracket of a variation that isn't
  closed, counting in the whole text. A line ends at LF, CR LF or CR. A column counts characters, even
  a byte order mark.

### Sifting and tagging
- After a refusal, reading resumes at the first line below the refusal's that begins with `[`, has a
  blank line just above it, and whose nearest line above that isn't blank doesn't end with `]`, even
  in a `%` or `;` comment. Blanks at either end of a line don't count, and nor does a blank line inside
  a comment. A dot isn't a blank. If there's no such line, all the rest is set aside.
- In that search, a `{` opens nothing if it's in a tag's value or a `%` or `;` comment, or if it meets
  another `{`, or the end of the text, before its `}`. A tag's value is what stands in quotes, on one
  line, after a `[` and a name, even if no `]` follows. A quote that isn't closed makes no value.
- Blanks between two entries go with the earlier, even those that indent the line where reading
  resumes. So do stray dots, which the reader skips, and a text of only blanks and dots has no entries.
- An entry that's set aside doesn't have the tag that was refused. A Result tag that holds just a
  result is in draughts points, and none is changed by a result after the moves.
- If a write fails, even to a closed pipe or to standard error, `sift` stops, gives no counts and
  leaves the file that it made. The other commands exit with 1 if they can't read or print.
- `tag` judges its name and value for each game, so a file with no games never refuses them.
