Eli Fox (South) has withdrawn.
Jo Bell comes in as a reserve.

Player   Was                Now
Dee Roy  match 1 v Eli Fox  match 1 v Jo Bell

Draw number 9: 2 players, 0 seeds, 0 byes
Withdrawn: Eli Fox

                          Final
         Dee Roy (North) ─────┐
Match 1                       ├── Winner
         Jo Bell ─────────────┘

No clubmates meet in the first round.
