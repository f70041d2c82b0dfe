Draw number 7, clubs apart: 5 players, 4 seeds, 3 byes

                                 QF    SF Final
         [1] Ann Lee (North) ─────┐
Match 1                           ├─────┐
         (bye) ───────────────────┘     │
                                        ├─────┐
         (bye) ───────────────────┐     │     │
Match 2                           ├─────┘     │
         [3] Cy Diaz (South) ─────┘           │
                                              ├── Winner
         [4] Dee Roy (North) ─────┐           │
Match 3                           ├─────┐     │
         Eli Fox ─────────────────┘     │     │
                                        ├─────┘
         (bye) ───────────────────┐     │
Match 4                           ├─────┘
         [2] Bo Park (South) ─────┘

No clubmates meet in the first round.

Earliest that clubmates can meet:
  North: Final
  South: Final
