// Reads and writes scores of international draughts, for a program in C.

// A panic would abort the caller's process.
must only panic explicitly

import ./src/fen
import ./src/reader
import ./src/writer
