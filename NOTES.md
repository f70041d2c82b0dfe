# Notes

## Rules that must always hold
1. With or without `--apart`, the same entrants, number and run of withdrawals and reserves always
   give the same draw, however the list is ordered, and in every later version.
2. Everyone who entered or came in as a reserve, and hasn't withdrawn, is in the bracket exactly
   once, and nobody who has withdrawn is. The bracket is the smallest power of two that holds them,
   and no match is between two byes.
3. Nobody has a bye while a higher seed has to play.
4. The top two seeds can meet only in the final, the top four no earlier than the semifinals, and
   so on.
5. Clubmates meet in the first round no more often than rules 2 to 4 force.
6. The printout reports every first-round match between clubmates. For an `--apart` draw, it also
   lists every second-round match between clubmates with byes, and never says that clubmates meet
   later than they can.
7. After a withdrawal the lower seeds move up, and rules 2 to 5 still hold. If they hold with
   everyone else left in place, and any reserve on the leaver's line, nobody moves. A reserve who
   would break rule 5 there is still accepted, and players are swapped to part clubmates.
8. A reserve is unseeded, never replaces a seed, and never has the name of anyone who's playing or
   has withdrawn.
9. Nobody is withdrawn on a name that only looks like theirs.
10. A new `--apart` draw keeps that option's limits, which README.md gives, and no single swap
    within them would better it. It's never worse than the ordinary draw, and is that very bracket
    if no swap would better it.
11. A saved draw is never lost, half written, changed by a refused command or replaced by a
    different draw. One made with `--apart` and one made without it are different, even if their
    brackets agree.
12. No entrant's line is read as part of another row without a refusal, or a warning that covers
    that line.
13. No bracket with look-alike clubs or names is printed without a warning that names them.
14. A warning changes neither the printout, the saved draw nor the exit code, and a refused command
    gives none.

## Other rules that a user would notice
These are the ones that neither SPEC.md nor README.md gives.

### The list
- The list needs each of the three columns once, in any order, and every row needs a cell for each
  heading. Other columns are ignored, and so are rows that look blank, even above the headings.
  Semicolons, tabs or bars may stand in for the commas.
- A row of several lines is also refused if two of them would each be a whole row without the quotes
  of just one cell. One that's accepted is in `make`'s warning even if it looks blank. A line ends
  with LF or CR LF, so a CR alone doesn't start one.
- Tied seeds, gaps in the seeds and fields of under two are refused. So are control characters and
  marks of text direction in a name or a club, except that tabs and line breaks count as spaces.
- Two entrants can't share a name, even in different clubs, since a withdrawal goes by name.

### Spellings and warnings
- Names and clubs match whatever their case, spacing or invisible characters. Accents and
  punctuation count, and the Turkish ı and İ don't match I or i. No more spellings may ever match,
  since that would change published draws.
- For look-alikes, an accent is any mark on a Latin, Greek, Cyrillic, Hebrew or Arabic letter, and
  the stroke in đ, ħ, ł, ø and ŧ. So Łódź looks like Lodz. Θρᾴκη looks like Θράκη and not like
  Θραικη, though for matching its iota subscript is the letter ι. The vowel signs of Hindi or Thai
  and the voicing marks of Japanese are part of the spelling, and æ isn't read as ae. The
  apostrophes that Unicode counts as letters, ʼ and ʻ, are punctuation.
- In a club, any numeral, such as Ⅷ, counts as a digit. What look-alikes ignore, such as ʼ or an
  invisible character, isn't a letter. Spellings with nothing else, such as ? and -, look alike.
- A warning gives each spelling once, as the draw holds it, in code point order. One about the list
  or the reserve comes first. Then come look-alike clubs, look-alike names, clubs with no letter or
  digit and names like Bye, and lines of one kind go by their first spelling. Withdrawn players
  don't count for those four.

### Placing
- Seeds 1 and 2 start at the top and the bottom. The seeds of each later tier draw lots for its
  places. In an ordinary draw that's only against those who also have, or also lack, a bye, so its
  byes start evenly spread. If there are more seeds than first-round matches, the extra ones are
  drawn like unseeded players.
- The byes that are left when every seed has one go by lot, after clubmates are parted. So a club
  that fills most of the field may get them all.
- An unseeded player loses a bye for the sake of clubmates only if no swap between matches will do.

### Withdrawals and reserves
- A revised draw isn't a fresh draw of those who are left. The new top seed may not be at the top of
  the page, and no unseeded player becomes a seed.
- A place is a match. Which of its two lines a player is printed on may change.
- If a name to withdraw is nobody's, playing or withdrawn, the refusal suggests everyone in the
  bracket whose name looks like it, in code point order.
- A withdrawal can't be undone. To go back, make the draw again in a new file, and repeat the other
  withdrawals.
- If a reserve could be refused for several reasons, the first of these is given: the leaver's name,
  a name or club that a list would refuse, a leaver who's a seed, and a name that's taken. A name or
  club that only looks like another is no reason, and gets a warning.

### The printout and the saved draw
- A club is printed as its alphabetically first member in the list spelled it. A reserve's spelling
  is used only if nobody in the bracket, the leaver included, is in that club.
- A name with ( or [ in it is quoted in the bracket, so it can't pass for a bye, a seed or a club.
- An early round is named for its number of lines, as in R16. From 16,384 up that's R16K, and so on.
- `make --save` refuses a file that exists, unless it holds exactly the same draw.
- A saved draw that was edited is accepted if it keeps rules 2 to 5, and no name in it is blank or
  there twice, even among the withdrawn. Its clubs are matched as a list's are, so one that's all
  spaces is no club. It's an ordinary draw unless it mentions `--apart`, and even then isn't held to
  that option's limits, or its 1,024 players.
