Hal Poe (South) has withdrawn.

Player   Was                Now
Cy Diaz  match 3 v Hal Poe  match 3, bye

Draw number 42: 5 players, 3 seeds, 3 byes
Withdrawn: Dee Roy; Zoë Kim; Hal Poe

                                 QF    SF Final
         [1] Ann Lee (North) ─────┐
Match 1                           ├─────┐
         (bye) ───────────────────┘     │
                                        ├─────┐
         Eli Fox (South) ─────────┐     │     │
Match 2                           ├─────┘     │
         Gus Ray (West) ──────────┘           │
                                              ├── Winner
         [3] Cy Diaz (North) ─────┐           │
Match 3                           ├─────┐     │
         (bye) ───────────────────┘     │     │
                                        ├─────┘
         (bye) ───────────────────┐     │
Match 4                           ├─────┘
         [2] Bo Park (South) ─────┘

No clubmates meet in the first round.
