Draw number 3: 6 players, 0 seeds, 2 byes

                      QF    SF Final
         J Young ──────┐
Match 1                ├─────┐
         (bye) ────────┘     │
                             ├─────┐
         O'Neill ──────┐     │     │
Match 2                ├─────┘     │
         Dunn ─────────┘           │
                                   ├── Winner
         D’Arcy ───────┐           │
Match 3                ├─────┐     │
         J. Smith ─────┘     │     │
                             ├─────┘
         (bye) ────────┐     │
Match 4                ├─────┘
         Oakes ────────┘

No clubmates meet in the first round.
