// Reads and writes scores of international draughts, for a program in C.

import ./src/fen
import ./src/reader
import ./src/writer
