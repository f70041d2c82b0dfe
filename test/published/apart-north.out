Draw number 11, clubs apart: 5 players, 2 seeds, 3 byes

                                 QF    SF Final
         [1] Ann Lee (North) ─────┐
Match 1                           ├─────┐
         (bye) ───────────────────┘     │
                                        ├─────┐
         Cy Diaz (North) ─────────┐     │     │
Match 2                           ├─────┘     │
         Eli Fox (North) ─────────┘           │
                                              ├── Winner
         Dee Roy (North) ─────────┐           │
Match 3                           ├─────┐     │
         (bye) ───────────────────┘     │     │
                                        ├─────┘
         (bye) ───────────────────┐     │
Match 4                           ├─────┘
         [2] Bo Park (North) ─────┘

Unavoidable club clashes in the first round:
  Match 2: Eli Fox v Cy Diaz (North)

Clubmates with byes meet in the second round:
  Matches 3 and 4: Dee Roy v Bo Park (North)

Earliest that clubmates can meet:
  North: QF
