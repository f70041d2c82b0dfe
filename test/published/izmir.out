Draw number 1: 4 players, 0 seeds, 0 byes

                          SF Final
         Ali (Işık) ───────┐
Match 1                    ├─────┐
         Bora (IŞIK) ──────┘     │
                                 ├── Winner
         Can (Ege) ────────┐     │
Match 2                    ├─────┘
         Deniz (Yalı) ─────┘

No clubmates meet in the first round.
