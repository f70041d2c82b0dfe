[1] Al has withdrawn.
The seeds below move up one.

Player  Was            Now
Cy      match 3 v Gus  match 1 v Ed
Ed      match 1 v Al   match 1 v Cy
Gus     match 3 v Cy   match 3 v Hal
Hal     match 4 v Bo   match 3 v Gus
Bo      match 4 v Hal  match 4, bye

Draw number 4: 7 players, 3 seeds, 1 bye
Withdrawn: Al

                    QF    SF Final
         [2] Cy ─────┐
Match 1              ├─────┐
         Ed ─────────┘     │
                           ├─────┐
         Fay ────────┐     │     │
Match 2              ├─────┘     │
         [3] Di ─────┘           │
                                 ├── Winner
         Gus ────────┐           │
Match 3              ├─────┐     │
         Hal ────────┘     │     │
                           ├─────┘
         (bye) ──────┐     │
Match 4              ├─────┘
         [1] Bo ─────┘

No clubmates meet in the first round.
