# Notes

## Open questions
- **Which notation?** SPEC.md names none. The library uses Portable Draughts Notation (PDN), which
  other draughts programs read, with the squares numbered 1 to 50 and White moving first.
- **What if a short capture fits two routes that remove different pieces?** It's refused, and the
  routes are listed for the typist. Later moves might settle it, but the library doesn't guess.
- **Do the drawing rules end a game?** Not here. Players may play on past a repetition or a move
  count, so such moves are accepted, and the result is taken as typed.

## Rules that always hold
1. A move is accepted only if it's legal in the position reached, in a variation too.
2. A legal move that's typed clearly is never refused, and an unclear one is never guessed at.
3. Two captures with the same endpoints that remove different pieces are never written alike. Every
   other capture is written with just its endpoints.
4. Reading a written score gives back every position, including those in variations.
5. No comment, variation, tag or result is lost between reading and writing.
6. No text, however damaged, crashes the archive program. It's refused with a line and a column.
