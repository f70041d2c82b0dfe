Draw number 9223372036854775807: 6 players, 3 seeds, 2 byes

                                 QF    SF Final
         [1] Ann Lee (North) ─────┐
Match 1                           ├─────┐
         (bye) ───────────────────┘     │
                                        ├─────┐
         Dee Roy (North) ─────────┐     │     │
Match 2                           ├─────┘     │
         Eli Fox (South) ─────────┘           │
                                              ├── Winner
         [3] Cy Diaz (North) ─────┐           │
Match 3                           ├─────┐     │
         Zoë Kim ─────────────────┘     │     │
                                        ├─────┘
         (bye) ───────────────────┐     │
Match 4                           ├─────┘
         [2] Bo Park (South) ─────┘

No clubmates meet in the first round.
