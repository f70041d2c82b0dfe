[1] Ames, Al (East) has withdrawn.
The seeds below move up one.
The bracket is now half the size, so the matches have new numbers.

Player   Was                Now
Bo       match 2 v Cy (Jr)  match 1 v Cy (Jr)
Cy (Jr)  match 2 v Bo       match 1 v Bo

Draw number -5: 2 players, 1 seed, 0 byes
Withdrawn: Ames, Al

                           Final
         [1] Bo (West) ────────┐
Match 1                        ├── Winner
         "Cy (Jr)" (West) ─────┘

Unavoidable club clashes in the first round:
  Match 1: Bo v Cy (Jr) (West)
