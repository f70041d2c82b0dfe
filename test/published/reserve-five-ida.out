Zoë Kim has withdrawn.
Ida Ng (South) comes in as a reserve.

Nobody's match or opponent changes.

Draw number 5, clubs apart: 5 players, 2 seeds, 3 byes
Withdrawn: Zoë Kim

                                 QF    SF Final
         [1] Ann Lee (North) ─────┐
Match 1                           ├─────┐
         (bye) ───────────────────┘     │
                                        ├─────┐
         (bye) ───────────────────┐     │     │
Match 2                           ├─────┘     │
         Ida Ng (South) ──────────┘           │
                                              ├── Winner
         Dee Roy (North) ─────────┐           │
Match 3                           ├─────┐     │
         Eli Fox (South) ─────────┘     │     │
                                        ├─────┘
         (bye) ───────────────────┐     │
Match 4                           ├─────┘
         [2] Bo Park (South) ─────┘

No clubmates meet in the first round.

Earliest that clubmates can meet:
  North: Final
  South: SF
