Eli Fox has withdrawn.
The bracket is now half the size, so the matches have new numbers.

Player   Was                Now
Ann Lee  match 1, bye       match 1 v Cy Diaz
Cy Diaz  match 2, bye       match 1 v Ann Lee
Bo Park  match 4, bye       match 2 v Dee Roy
Dee Roy  match 3 v Eli Fox  match 2 v Bo Park

Draw number 7, clubs apart: 4 players, 4 seeds, 0 byes
Withdrawn: Eli Fox

                                 SF Final
         [1] Ann Lee (North) ─────┐
Match 1                           ├─────┐
         [3] Cy Diaz (South) ─────┘     │
                                        ├── Winner
         [4] Dee Roy (North) ─────┐     │
Match 2                           ├─────┘
         [2] Bo Park (South) ─────┘

No clubmates meet in the first round.

Earliest that clubmates can meet:
  North: Final
  South: Final
