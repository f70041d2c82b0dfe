# Notes

## Open questions about the spec
None.

## Rules that must always hold
1. With or without `--apart`, the same entrants, number and run of withdrawals and reserves always
   give the same draw, however the list is ordered, and in every later version.
2. Everyone who entered or came in as a reserve, and hasn't withdrawn, is in the bracket exactly
   once, and nobody who has withdrawn is. The bracket is the smallest power of two that holds them,
   and no match is between two byes.
3. Nobody has a bye while a higher seed has to play.
4. The top two seeds can meet only in the final, the top four no earlier than the semifinals, and
   so on.
5. Clubmates meet in the first round no more often than rules 2 to 4 force, and each such match is
   reported.
6. After a withdrawal the lower seeds move up, and rules 2 to 5 still hold. If they hold with
   everyone else left in place, nobody moves.
7. A saved draw is never lost, half written or replaced by a different draw. One made with `--apart`
   and one made without it are different, even if their brackets agree.
8. No bracket with look-alike clubs or names is printed without a warning that names them.
9. Nobody is withdrawn on a name that only looks like theirs.
10. A new `--apart` draw keeps the limits in README.md, and no single swap within them would better
    it. It's never worse than the ordinary draw, and is that very bracket if no swap would better
    it.
11. An `--apart` printout never says that clubmates meet later than they can, and lists every
    second-round match between clubmates with byes.
12. A reserve is unseeded, never replaces a seed, and never has the name of anyone who's playing or
    has withdrawn. They take the leaver's line and nobody moves, unless that would break rule 5.
    Then they're still accepted, and players are swapped to part clubmates.
13. A refused command leaves the saved draw as it was.
14. No entrant's line is read as part of another row without a refusal, or a warning that covers
    that line.
15. A warning changes neither the printout, the saved draw nor the exit code, and a refused command
    gives none.

## Other rules that a user would notice
- Names and clubs match whatever their case, spacing or invisible characters. Accents and
  punctuation count, and the Turkish ı and İ don't match I or i. No more spellings may ever match,
  since that would change published draws. They get the warning instead.
- For look-alikes, an accent is any mark on a Latin, Greek, Cyrillic, Hebrew or Arabic letter, and
  the stroke in đ, ħ, ł, ø and ŧ. So Łódź looks like Lodz. The vowel signs of Hindi or Thai and the
  voicing marks of Japanese are part of the spelling, and æ isn't read as ae. The apostrophes that
  Unicode counts as letters, ʼ and ʻ, are punctuation.
- A Greek iota subscript is an accent, so Θρᾴκη looks like Θράκη, and not like Θραικη. For matching,
  it's the letter ι.
- A warning gives each spelling once, as the draw holds it, in code point order. One about the list
  or the reserve comes first. Then come look-alike clubs, look-alike names, clubs with no letter or
  digit and names like Bye, and lines of one kind go by their first spelling. Withdrawn players
  don't count for those four. Spellings with nothing but marks, such as ? and -, look alike.
- A club with no letter or digit is still a club, and gets a warning. Any numeral, such as Ⅷ, counts
  as a digit. What look-alikes ignore, such as ʼ or an invisible character, isn't a letter.
- A club is printed as its alphabetically first member in the list spelled it. A reserve's spelling
  is used only if nobody in the bracket, the leaver included, is in that club.
- A name with ( or [ in it is quoted in the bracket, so it can't pass for a bye, a seed or a club.
  An entrant named "Bye" is a player like any other, but gets a warning, as does "Bye 12".
- Two entrants can't share a name, even in different clubs, since a withdrawal goes by name.
- The list needs each of the three columns once, in any order, and every row needs a cell for each
  heading. Other columns are ignored, and so are rows that look blank, even above the headings.
  Semicolons, tabs or bars may stand in for the commas.
- A row may run over several lines, unless two of them would each be a whole row without its quotes,
  or without those of one cell. That's refused, since stray quotes or ditto marks would hide an
  entrant. Any other such row is in `make`'s warning, even one that looks blank. A line ends with LF
  or CR LF, so a CR alone doesn't start one.
- Tied seeds, gaps in the seeds and fields of under two are refused. So are control characters and
  marks of text direction in a name or a club, except that tabs and line breaks count as spaces.
- Seeds 1 and 2 start at the top and the bottom. Seeds 3 and 4 draw lots for their places, as do 5
  to 8 and so on. In an ordinary draw that's only against those who also have, or also lack, a bye,
  so its byes start evenly spread.
- The byes that are left when every seed has one go by lot, after clubmates are parted. So a club
  that fills most of the field may get them all.
- If there are more seeds than first-round matches, the extra ones are drawn like unseeded players.
- Where several swaps would better an `--apart` draw, the number decides, so nobody is favored for
  how their name or club is spelled.
- A withdrawal from an `--apart` draw moves exactly those whom it would move in an ordinary draw
  with that bracket, number and earlier withdrawals. So a swap may better what it leaves.
- An early round is named for its number of lines, as in R16. From 16,384 up that's R16K, and so on.
- A revised draw isn't a fresh draw of those who are left. To reproduce it, repeat the same
  withdrawals and reserves in the same order.
- Seeds move up in rank, and change match only if they must. So the new top seed may not be at the
  top of the page. No unseeded player becomes a seed.
- A withdrawal needn't move the fewest players possible.
- A place is a match. Which of its two lines a player is printed on may change.
- An unseeded player loses a bye for the sake of clubmates only if no swap between matches will do.
- `make --save` refuses a file that exists, unless it holds exactly the same draw.
- If a name to withdraw is nobody's, playing or withdrawn, the refusal suggests everyone in the
  bracket whose name looks like it, in code point order.
- Neither of the last two players can withdraw without a reserve, and a withdrawal can't be undone.
  To go back, make the draw again in a new file, and repeat the other withdrawals.
- A reserve whose name or club only looks like another is accepted, with a warning. If the other
  has withdrawn, only that command gives it.
- If a reserve could be refused for several reasons, the first of these is given: the leaver's name,
  a name or club that a list would refuse, a leaver who's a seed, and a name that's taken.
- A saved draw that was edited is accepted if it keeps rules 2 to 5. It isn't compared with its
  number, or held to the limits of `--apart`, even the 1,024 players. Its clubs are matched as a
  list's are, so one that's all spaces is no club. No name may be blank, or be in it twice, even
  among the withdrawn.
- A saved file that doesn't mention `--apart` is an ordinary draw.
