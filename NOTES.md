# Notes

## Open questions about the spec
- **Is a revised draw the same as a fresh draw of the remaining players?** No, since that would move
  almost everyone. "The same entrants and number" is taken to cover the first draw, and a revised
  draw is reproduced by repeating the same withdrawals in the same order.
- **Does "those below move up" mean in rank, or in the bracket too?** Every lower seed moves up one
  rank, but changes match only if the rules need it. So the new top seed may not be at the top of
  the page. No unseeded player becomes a seed, since the list doesn't rank them.
- **Who gets the byes that are left when every seed has one?** They go by lot, except that keeping
  clubmates apart comes first. So a club that fills most of the field may get them all.

## Rules that must always hold
1. The same entrants and number always give the same draw, however the list is ordered.
2. Everyone who entered and hasn't withdrawn is in the bracket exactly once. The bracket is the
   smallest power of two that holds them, and no match is between two byes.
3. Nobody has a bye while a higher seed has to play.
4. The top two seeds can meet only in the final, the top four no earlier than the semifinals, and
   so on.
5. Clubmates meet in the first round no more often than rules 2 to 4 force, and each such match is
   reported.
6. After a withdrawal the lower seeds move up, and rules 2 to 5 still hold. If they hold with
   everyone else left in place, nobody moves.
7. A saved draw is never lost, half written or replaced by a different draw.
