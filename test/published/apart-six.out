Draw number 3, clubs apart: 6 players, 4 seeds, 2 byes

                                 QF    SF Final
         [1] Ann Lee (South) ─────┐
Match 1                           ├─────┐
         (bye) ───────────────────┘     │
                                        ├─────┐
         Fay Orr (East) ──────────┐     │     │
Match 2                           ├─────┘     │
         [3] Cy Diaz (South) ─────┘           │
                                              ├── Winner
         [4] Dee Roy (North) ─────┐           │
Match 3                           ├─────┐     │
         Eli Fox (South) ─────────┘     │     │
                                        ├─────┘
         (bye) ───────────────────┐     │
Match 4                           ├─────┘
         [2] Bo Park (East) ──────┘

No clubmates meet in the first round.

Earliest that clubmates can meet:
  East: Final
  South: SF
