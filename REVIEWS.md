# Reviews

## 2027-01-08, a second look (e7ed114)
**One bug was found.** Below, ⏎ is a line break.

### Bug: a move with no last square takes the next move's number as that square
- **Input:** `[FEN "W:W50:BK5"]⏎31. 50-44 5-⏎32. 44-40 2-0`. Black's move was left unfinished, as when
  the score sheet can't be read.
- **Right answer:** a refusal at `5-`. The king has nine moves, and the score doesn't say which was
  played. Rule 2 of NOTES.md says that an unclear move is never guessed at, and README.md doesn't list
  this among the slips that get through.
- **What it did:** `clean` prints `31. 50-44 5-32 32. 44-40 2-0`, and exits with 0. `sift` files it, with
  no warning. Nobody typed `5-32`, and the clean score shows no sign that anything was missing.

It happens with a capture too, and on one line. `[FEN "W:W27,50:B17"]⏎27. 27-22 17x 28. 50-44 *` is
printed with `17x28`, though the same moves are refused if they're numbered 26 and 27.

It's rare. In 500 random games from the opening position, each of Black's moves that has a move after
it lost its last square in turn. Of those 19,675 scores, 408 were filed. In 400 the number happened to
be the missing square, and 8 got a move that wasn't played, such as `24-35` for `24-20`.

### What else was tried
All of it went through the released C library, and showed no other bug.
- 4.5 million small slips in 120 full games: a byte added, changed or swapped, or up to six dropped.
- 20,000 king captures, typed by a random route. Each written route removes the same pieces, and stops
  just behind its victim where it goes straight on.
- 300 collections that were sifted, and whose ASIDE was sifted again, mended and sifted once more, with
  LF and CR LF. Every game was filed just once.
- Running out of memory at each allocation inside `draughts_TRY`, heaps with a limit, null pointers with
  a size of 0, a thread with a 64 KB stack, README.md's example, and a file of 4.3 GB.

### For the owner to decide
These add to the list in the review below. The first two give no warning.
1. **A tag below the last game's result is filed as a game of its own.**
   `[White "A"]⏎1. 32-28 19-23 2-0⏎[Annotator "X"]⏎` gives `2 filed, 0 set aside`, and A's game lacks the tag.
2. **A `*` that's typed to mark a forced move ends the game,** so it hides a cut that falls just after it.
   `[Result "2-0"]⏎1. 32-28 19-23 2. 28x19*` is filed as a whole win. If more moves follow, it's refused.
3. **One invisible byte between games refuses the good game above it.** That may be a page break (0x0C),
   or the 0x1A that ends an old DOS file. With a page break just before a game's first tag, `sift` sets
   that game aside too.
4. **A FEN that's only spelled another way is refused as not "a possible position".** So it is with
   `31–35`, a no-break space before a `:`, or `:H0:F1` at the end. Moves may have that dash and that space.
5. **NOTES.md says that a comment on a later line than the result goes with the next game,** but one that
   follows a comment of several lines doesn't. In `1. 32-28 2-0 {won on⏎time} {b}⏎⏎1. 33-28 *`, the first
   game gets `{b}`. The program's answer seems the better one.

## 2027-01-08, after setting a tag (7ce46d5)
**No bug was found.** Below, ⏎ is a line break.

### What was tried
All of it went through the C library, as it's released.
- 12,000 random games (240,000 moves), checked against a separate move finder. They had set-up
  positions, kings, rival captures, partial routes, variations, and comments that look like tags or
  moves. Every position was right, and came back after `clean`, `expand` and `tag`. With an illegal
  move in three games of ten, `sift` set aside just those.
- Three million jumbles of tokens under sanitizers, with good and bad tags set on their games. None
  crashed, and each written collection read back to the same bytes.
- Eighteen kinds of text with 300,000 tags, brackets, comments, games or refusals: 2 s at most. A
  search for the slowest king capture found none over 4 ms.
- Circular captures, CR line ends, byte order marks, empty and zero bytes in a value, four threads,
  piping `sift` into `tag`, a full disk, and an ASIDE that's the input or a link to it.

### For the owner to decide
These follow README.md or NOTES.md, but could hurt a user. Each was seen, and the first five give no
warning.
1. **A Result tag can contradict the final result,** if it isn't in a form that the library knows. On
   `[Result "2-0"]⏎1. 32-28 2-0`, setting `Result` to `0-2` is refused. But `0-2 forfait` or `0:2` is
   set, and the game still ends `2-0`. Reading accepts such a tag too, or `0.5-0.5`. Should a
   finished game refuse these?
2. **A comment below a result goes to the next game.** In
   `[White "A"]⏎1. 32-28 2-0⏎{Black lost on time}⏎⏎[White "B"]⏎1. 33-28 0-2`, B's game gets the comment,
   though a blank line parts them. If B's game is bad, `sift` files A's without it.
3. **A `;` that's typed between moves turns the rest of the line into a comment.**
   `[Result "2-0"]⏎1. 32-28 19-23; 2. 28x19 14x23⏎2-0` is filed as a finished game of one move each.
4. **Three slips that README.md doesn't list:**
   - A result above the moves splits a game. `[White "A"]⏎[Black "B"]⏎2-0⏎⏎1. 32-28 19-23 2-0` is filed
     as two, one with no moves and one with no players.
   - A move with one leading zero can be cut off as a win. `[Result "2-0"]⏎[FEN "W:WK2:BK45"]⏎1. 2-0`,
     cut from `1. 2-08 45-50 2. 8-3 2-0`, is filed as a whole game with no moves.
   - Only `FEN` in capitals sets up a position. `[fen "W:W32:B1"]⏎1. 32-28 *` keeps its tag, but is
     replayed from the opening position.
5. **The slips that README.md lists do get through.** A forgotten `}` joined two games into one, a
   cut-off game was filed as a shorter one, and a Result tag after the moves gave the next game a win.
   `sift` filed a game that was only quoted in an unclosed comment.
6. **`sift` reports only one game for an entry that holds two, or blames the wrong one.** A heading such
   as `Ronde 2` between games, or a `[` missing from the next game's first tag, sets aside the good game
   above, under its players' names. A good game below `% see [1]` goes unreported with the bad one.
7. **A C caller that swaps White and Black without copying them stores freed memory as a name.**
   README.md says to copy first. With both values borrowed from `Game_tag`, the second `Game_set_tag`
   succeeded, and stored garbage.
8. **`tag` can't correct a wrong finished result or a wrong FEN,** as NOTES.md already asks.
