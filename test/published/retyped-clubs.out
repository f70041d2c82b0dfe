Draw number 4: 4 players, 0 seeds, 0 byes

                        SF Final
         Al (North) ─────┐
Match 1                  ├─────┐
         Cy ─────────────┘     │
                               ├── Winner
         Di (West) ──────┐     │
Match 2                  ├─────┘
         Bo (North) ─────┘

No clubmates meet in the first round.
