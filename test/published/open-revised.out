Draw number 2027: 14 players, 5 seeds, 2 byes
Withdrawn: Uma Nair; Ada Novak; Jun Mori; Sol Vega; Émile Roux; Hana Cho; 李娜; Lena Weiß; Pia Moss; Omar Said; Quin Ash; Ben Hale; de Vries

                                      R16    QF    SF Final
         [1] Bea Quist (Harbour) ───────┐
Match 1                                 ├─────┐
         (bye) ─────────────────────────┘     │
                                              ├─────┐
         Cleo Marsh (Harbour) ──────────┐     │     │
Match 2                                 ├─────┘     │
         [5] Nia Cole (Castle) ─────────┘           │
                                                    ├─────┐
         Gus Pike (Harbour) ────────────┐           │     │
Match 3                                 ├─────┐     │     │
         Åsa Lind (Harbour) ────────────┘     │     │     │
                                              ├─────┘     │
         Ray, Tom (Mill Lane) ──────────┐     │           │
Match 4                                 ├─────┘           │
         [4] Max O'Neill (Harbour) ─────┘                 │
                                                          ├── Winner
         [2] Ines Costa (Harbour) ──────┐                 │
Match 5                                 ├─────┐           │
         (bye) ─────────────────────────┘     │           │
                                              ├─────┐     │
         Ivo Petrov (Castle) ───────────┐     │     │     │
Match 6                                 ├─────┘     │     │
         Eva Stein (Harbour) ───────────┘           │     │
                                                    ├─────┘
         Dev Rao (Harbour) ─────────────┐           │
Match 7                                 ├─────┐     │
         Finn Walsh (Harbour) ──────────┘     │     │
                                              ├─────┘
         Zoë Kim (Harbour) ─────────────┐     │
Match 8                                 ├─────┘
         [3] Kai Berg (Harbour) ────────┘

Unavoidable club clashes in the first round:
  Match 3: Gus Pike v Åsa Lind (Harbour)
  Match 7: Dev Rao v Finn Walsh (Harbour)
  Match 8: Kai Berg v Zoë Kim (Harbour)
