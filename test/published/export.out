Draw number -5: 3 players, 2 seeds, 1 bye

                                 SF Final
         [1] Ames, Al (East) ─────┐
Match 1                           ├─────┐
         (bye) ───────────────────┘     │
                                        ├── Winner
         "Cy (Jr)" (West) ────────┐     │
Match 2                           ├─────┘
         [2] Bo (West) ───────────┘

Unavoidable club clashes in the first round:
  Match 2: Bo v Cy (Jr) (West)
