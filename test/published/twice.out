Draw number 5: 4 players, 2 seeds, 0 byes

                                      SF Final
         [1] Zoë Lee-Hall (North) ─────┐
Match 1                                ├─────┐
         Di (West) ────────────────────┘     │
                                             ├── Winner
         Zoe Lee Hall (North) ─────────┐     │
Match 2                                ├─────┘
         [2] Cy (East) ────────────────┘

No clubmates meet in the first round.
