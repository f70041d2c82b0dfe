Cy (East) has withdrawn.

Player  Was           Now
Di      match 2 v Cy  match 2, bye

Draw number 1: 3 players, 0 seeds, 1 bye
Withdrawn: Cy

                                    SF Final
         Al O’Brien (St Mary's) ─────┐
Match 1                              ├─────┐
         Bo (St Mary’s) ─────────────┘     │
                                           ├── Winner
         (bye) ──────────────────────┐     │
Match 2                              ├─────┘
         Di (West) ──────────────────┘

No clubmates meet in the first round.
