[1] Ann Lee (North) has withdrawn.
The seeds below move up one.

Player   Was                Now
Cy Diaz  match 3 v Zoë Kim  match 1, bye
Zoë Kim  match 3 v Cy Diaz  match 3, bye

Draw number 42: 5 players, 2 seeds, 3 byes
Withdrawn: Ann Lee

                                 QF    SF Final
         [2] Cy Diaz (North) ─────┐
Match 1                           ├─────┐
         (bye) ───────────────────┘     │
                                        ├─────┐
         Dee Roy (North) ─────────┐     │     │
Match 2                           ├─────┘     │
         Eli Fox (South) ─────────┘           │
                                              ├── Winner
         Zoë Kim ─────────────────┐           │
Match 3                           ├─────┐     │
         (bye) ───────────────────┘     │     │
                                        ├─────┘
         (bye) ───────────────────┐     │
Match 4                           ├─────┘
         [1] Bo Park (South) ─────┘

No clubmates meet in the first round.
