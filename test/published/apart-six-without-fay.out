Fay Orr (East) has withdrawn.

Player   Was                Now
Cy Diaz  match 2 v Fay Orr  match 2, bye

Draw number 3, clubs apart: 5 players, 4 seeds, 3 byes
Withdrawn: Fay Orr

                                 QF    SF Final
         [1] Ann Lee (South) ─────┐
Match 1                           ├─────┐
         (bye) ───────────────────┘     │
                                        ├─────┐
         (bye) ───────────────────┐     │     │
Match 2                           ├─────┘     │
         [3] Cy Diaz (South) ─────┘           │
                                              ├── Winner
         [4] Dee Roy (North) ─────┐           │
Match 3                           ├─────┐     │
         Eli Fox (South) ─────────┘     │     │
                                        ├─────┘
         (bye) ───────────────────┐     │
Match 4                           ├─────┘
         [2] Bo Park (East) ──────┘

No clubmates meet in the first round.

Clubmates with byes meet in the second round:
  Matches 1 and 2: Ann Lee v Cy Diaz (South)

Earliest that clubmates can meet:
  South: SF
