Dee Roy (North) has withdrawn.
Gus Ray (West) comes in as a reserve.

Player   Was                Now
Eli Fox  match 2 v Dee Roy  match 2 v Gus Ray

Draw number 42: 6 players, 3 seeds, 2 byes
Withdrawn: Dee Roy

                                 QF    SF Final
         [1] Ann Lee (North) ─────┐
Match 1                           ├─────┐
         (bye) ───────────────────┘     │
                                        ├─────┐
         Eli Fox (South) ─────────┐     │     │
Match 2                           ├─────┘     │
         Gus Ray (West) ──────────┘           │
                                              ├── Winner
         [3] Cy Diaz (North) ─────┐           │
Match 3                           ├─────┐     │
         Zoë Kim ─────────────────┘     │     │
                                        ├─────┘
         (bye) ───────────────────┐     │
Match 4                           ├─────┘
         [2] Bo Park (South) ─────┘

No clubmates meet in the first round.
