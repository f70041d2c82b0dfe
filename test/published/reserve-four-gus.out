Cy (East) has withdrawn.
Gus (North) comes in as a reserve.

Player  Was           Now
Al      match 1 v Cy  match 1 v Di
Di      match 2 v Bo  match 1 v Al
Bo      match 2 v Di  match 2 v Gus

Draw number 4: 4 players, 2 seeds, 0 byes
Withdrawn: Cy

                            SF Final
         [1] Al (North) ─────┐
Match 1                      ├─────┐
         Di (West) ──────────┘     │
                                   ├── Winner
         Gus (North) ────────┐     │
Match 2                      ├─────┘
         [2] Bo (South) ─────┘

No clubmates meet in the first round.
