Draw number 1: 4 players, 0 seeds, 0 byes

                                    SF Final
         Al O’Brien (St Mary's) ─────┐
Match 1                              ├─────┐
         Bo (St Mary’s) ─────────────┘     │
                                           ├── Winner
         Cy (East) ──────────────────┐     │
Match 2                              ├─────┘
         Di (West) ──────────────────┘

No clubmates meet in the first round.
