Zoë Kim has withdrawn.
Hal Poe (South) comes in as a reserve.

Player   Was                Now
Cy Diaz  match 3 v Zoë Kim  match 3 v Hal Poe

Draw number 42: 6 players, 3 seeds, 2 byes
Withdrawn: Dee Roy; Zoë Kim

                                 QF    SF Final
         [1] Ann Lee (North) ─────┐
Match 1                           ├─────┐
         (bye) ───────────────────┘     │
                                        ├─────┐
         Eli Fox (South) ─────────┐     │     │
Match 2                           ├─────┘     │
         Gus Ray (West) ──────────┘           │
                                              ├── Winner
         [3] Cy Diaz (North) ─────┐           │
Match 3                           ├─────┐     │
         Hal Poe (South) ─────────┘     │     │
                                        ├─────┘
         (bye) ───────────────────┐     │
Match 4                           ├─────┘
         [2] Bo Park (South) ─────┘

No clubmates meet in the first round.
