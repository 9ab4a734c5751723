[Event "Tournoi de Thiès"]
[White "Awa Diop"]
[Black "Moussa Ndiaye"]

1. 33-28 18-23 2. 31-27 20-24 3. 37-31? {Le coup de mazette.} (3. 34-30 14-20)
3... 23-29! 4. 34x23 17-22 5. 27x18 (5. 28x17 19x26) 5... 13x33 0-2

[Event "Étude"]
[FEN "W:WK47:B14,19,29,31,42"]

1. 47x38x24x13x36 {Le pion 14 reste.} (1. 47x38x20x9x36) *

