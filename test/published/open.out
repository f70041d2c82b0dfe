Draw number 2027: 27 players, 11 seeds, 5 byes

                                        R32   R16    QF    SF Final
          [1] Ada Novak (Harbour) ────────┐
Match 1                                   ├─────┐
          (bye) ──────────────────────────┘     │
                                                ├─────┐
          Gus Pike (Harbour) ─────────────┐     │     │
Match 2                                   ├─────┘     │
          Quin Ash (Castle) ──────────────┘           │
                                                      ├─────┐
          [9] Lena Weiß (Mill Lane) ──────┐           │     │
Match 3                                   ├─────┐     │     │
          Cleo Marsh (Harbour) ───────────┘     │     │     │
                                                ├─────┘     │
          Uma Nair ───────────────────────┐     │           │
Match 4                                   ├─────┘           │
          [6] Ines Costa (Harbour) ───────┘                 │
                                                            ├─────┐
          [5] de Vries (Mill Lane) ───────┐                 │     │
Match 5                                   ├─────┐           │     │
          (bye) ──────────────────────────┘     │           │     │
                                                ├─────┐     │     │
          Pia Moss (Castle) ──────────────┐     │     │     │     │
Match 6                                   ├─────┘     │     │     │
          Åsa Lind (Harbour) ─────────────┘           │     │     │
                                                      ├─────┘     │
          Ray, Tom (Mill Lane) ───────────┐           │           │
Match 7                                   ├─────┐     │           │
          Ben Hale (Harbour) ─────────────┘     │     │           │
                                                ├─────┘           │
          (bye) ──────────────────────────┐     │                 │
Match 8                                   ├─────┘                 │
          [4] Omar Said (Harbour) ────────┘                       │
                                                                  ├── Winner
          [3] Bea Quist (Harbour) ────────┐                       │
Match 9                                   ├─────┐                 │
          (bye) ──────────────────────────┘     │                 │
                                                ├─────┐           │
          Hana Cho (Castle) ──────────────┐     │     │           │
Match 10                                  ├─────┘     │           │
          Finn Walsh (Harbour) ───────────┘           │           │
                                                      ├─────┐     │
          [11] Nia Cole (Castle) ─────────┐           │     │     │
Match 11                                  ├─────┐     │     │     │
          Eva Stein (Harbour) ────────────┘     │     │     │     │
                                                ├─────┘     │     │
          Ivo Petrov (Castle) ────────────┐     │           │     │
Match 12                                  ├─────┘           │     │
          [8] Kai Berg (Harbour) ─────────┘                 │     │
                                                            ├─────┘
          [7] Jun Mori (Castle) ──────────┐                 │
Match 13                                  ├─────┐           │
          Dev Rao (Harbour) ──────────────┘     │           │
                                                ├─────┐     │
          Sol Vega (Mill Lane) ───────────┐     │     │     │
Match 14                                  ├─────┘     │     │
          [10] Max O'Neill (Harbour) ─────┘           │     │
                                                      ├─────┘
          Zoë Kim (Harbour) ──────────────┐           │
Match 15                                  ├─────┐     │
          李娜 ───────────────────────────┘     │     │
                                                ├─────┘
          (bye) ──────────────────────────┐     │
Match 16                                  ├─────┘
          [2] Émile Roux (Castle) ────────┘

No clubmates meet in the first round.
