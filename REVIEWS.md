# Reviews

## 2027-01-06, of commit 2052286
One bug was found, in reading the list. None was found in placing, revising, printing or saving.

### Bug: ditto marks in several columns can drop an entrant without a word
```
name,club,seed,fee,day,town
Al,North,1,paid,Sat,Ayr
Bo,South,,",Sun,Ely
Cy,",,",Sat,"
Di,West,,due,Sun,Rye
```
**Input:** `draw make list.csv --number 1 --save cup.json`, on that list. Each `"` is a ditto mark.

**Right answer:** a refusal with exit code 1, as ditto marks in one column get. Without the quotes,
Bo's and Cy's lines are each a whole row. NOTES.md says that a quoted cell over two such lines is
"refused in any column, since stray quotes or ditto marks would hide an entrant", and its rule 2
says that everyone who entered is in the bracket.

**What it did:** it printed `Draw number 1: 3 players, 1 seed, 1 bye`, saved the draw and exited
with 0. Cy is in neither the printout nor the file, and there's no warning.

It's rare. Of the 4,095 ways to put ditto marks in the club, fee, day and town of three neighboring
rows, 14 lost an entrant and the rest were refused. It also happens with five columns, in the order
name, seed, club, fee, day.

### For the owner to decide
README.md or NOTES.md allows each of these, but each could hurt a user.
1. **A reserve doesn't always get the leaver's opponent or bye,** though the ticket says so without
   exception, and a bystander can lose a bye. This is the open question in NOTES.md.
   - Al (North), Bo (South) and Cy (South), with number 1, give Cy the bye. After
     `withdraw cup.json Bo --reserve Gus --club North`, Al has the bye and Cy plays Gus.
   - If all three are in South, Al has the bye. After `withdraw cup.json Al --reserve Gus`, Gus has
     to play, though he has no club.
2. **Two ditto marks also drop an entrant if one of their rows is a cell short.** Under the headings
   `name,club,seed,fee`, the rows `Bo,South,,"` and `Cy,East,"` are read as Bo alone, with no
   warning. By itself, a short row is refused. Should any cell of several lines get a warning?
3. **Someone who has withdrawn can come back under a look-alike name, with no warning.** In
   README.md's draw, `withdraw cup.json "Zoë Kim" --reserve "Zoe Kim"` is accepted, since the
   warnings leave out the withdrawn. The same spelling would be refused.
4. **An edited draw still prints under its number.** In README.md's draw, swap Eli Fox and Zoë Kim
   in cup.json. `show` prints `Draw number 42`, with no warning, over a bracket that 42 doesn't
   give.
5. **A reserve can undo what `--apart` is for.** Draw Al, Bo, Cy, Di and Ed, of the clubs N, S, E, W
   and X, with number 1 and `--apart`. After `withdraw cup.json Bo --reserve Gus --club N`, Gus and
   Al both have byes and meet in their first match. The printout does say so.

### What was tried
- 3,000 random fields of 2 to 70 players, each in two orders, with about 23,000 withdrawals and
  reserves. A separate model judged the players, byes, seeds, fewest clashes, who moved, the
  printout and the Was/Now table. It also judged the limits of `--apart`, and every single swap in
  865 such draws. All agreed.
- Lists with stray quotes and CR line ends, names in several scripts or with invisible characters,
  names that look like options or byes, odd numbers, and bad uses of `--reserve` and `--club`.
- A saved draw cut short at every byte, with 2,500 single bytes changed, and edited by hand. Links,
  pipes, a full output, and the program's output as its input. Forty reserves at once, half through
  a link, and 150 runs killed at random. No draw was lost or damaged, and nothing panicked.
- 105 `--apart` fields of 513 to 1,024 players took 0.62 s at most. Ordinary draws, withdrawals and
  reserves with up to 131,073 players took 1.2 s at most.

## 2027-01-06, of commit 71e939f
This review looked where the one above didn't. The code is the same, so that one's findings still
stand. One small bug was found, in the warnings. None was found that loses a player or a draw.

### Bug: a Greek iota subscript isn't ignored as an accent, so look-alikes get no warning
```
name,club,seed
Al,Θρᾴκη,
Bo,Θράκη,
Cy,East,
Di,West,
```
**Input:** `draw make list.csv --number 1`, on that list. The clubs are the old and the modern
spelling of Thrace, and differ only in the mark under the alpha (U+1FB4 against U+03AC).

**Right answer:** a warning that `"Θράκη", "Θρᾴκη"` look alike, as `Θρᾶκη` and `Θράκη` get. NOTES.md
says that "an accent is any mark on a Latin, Greek, Cyrillic, Hebrew or Arabic letter", and its rule
8 says that no bracket with look-alikes is printed without a warning.

**What it did:** it drew Al against Bo, printed `No clubmates meet in the first round.` and exited
with 0, with nothing on standard error. Likewise, with `Ἡρῴδης` in a draw, withdrawing `Ηρώδης` is
refused with no `Did you mean`, though `Ἡρώδης` is suggested.

Few lists will have it. It happens with all 63 Greek letters that have this mark, and with none of
the other 777 accented letters of those five scripts. Some rare separate marks are missed too, such
as the Arabic U+08F0 and the Cyrillic U+2DE0.

### For the owner to decide
None of these is plainly against the spec, but each could hurt a user.
1. **A dash for "no club" is a club, and changes who gets a bye.** With the rows `Al,-,`, `Bo,-,`
   and `Cy,North,`, Al or Bo had the bye for every number from 1 to 200, and Cy never did. Add
   `Di,-,`, and number 1 reports `Al v Bo (-)` as an unavoidable clash. Should a club with no letter
   or digit get a warning?
2. **Spellings that look the same on the page can get no warning,** since they differ in a letter.
   Put any of these pairs in the list above, and Al plays Bo under `No clubmates meet`: `Celtic`
   with a Latin and a Cyrillic e, `Ðakovo` (U+00D0) and `Đakovo` (U+0110), `علي` (U+064A) and `علی`
   (U+06CC), or `ＦＣ` and `FC`. That keeps to the one rule, but README.md's examples of its limit
   are all ones that a reader could spot.
3. **A list that's padded by hand with `Bye` gives the wrong player a free pass.** NOTES.md makes
   that entrant a player. With seeds Al and Bo, then Cy, Di, Ed, Fay and Bye, number 1 has Ed play
   `Bye` while seed 2 plays Cy, with no warning.
4. **Warnings that can't be written are lost without a sign.** With the clubs `St Marys` and
   `St. Marys`, and `2>/dev/full`, `make` prints the bracket and exits with 0. Lost standard output
   gives 3. Should this too, given rule 8?
5. **A withdrawal doesn't reach a hard link.** After `ln cup.json public.json` and a withdrawal from
   cup.json, `show public.json` still has the leaver playing. That comes with replacing files whole,
   but README.md doesn't mention it.

### What was tried
- Matching and look-alikes, against Python's Unicode 14 tables: every case pair, composed letter,
  space, punctuation mark, symbol and format character, and the five scripts' marks. Beside the bug,
  only 13 musical notes and 25 rare format characters were neither matched nor warned of.
- 10,000 well-formed lists, with all four separators, shuffled and extra columns, wrapped cells, and
  cells that resemble headings, comments or separators. Each was read exactly.
- 2,500 draws of 3 to 36 players, withdrawn down to the last two, with 13,233 hand edits on the way.
  A separate model agreed on which edits to accept. After each of the 32,997 withdrawals the rules
  held, a spread seed had moved only to avoid an early meeting, and a bye was lost only to a club
  that was in every match played.
- Whether the lots are even, over 4,000 to 40,000 numbers for each of three fields, some with
  `--apart` or a withdrawal. Players of the same club and standing fared alike.
- Options with missing values, odd numbers, and saved files with repeated, unknown or mistyped
  fields. A file size limit, closed outputs, permissions, a dangling link, and twenty different
  draws saved to one file at once, of which just one won each time. Nothing panicked.
- 300 lopsided `--apart` fields of 513 to 1,024 players took 0.5 s at most. A draw of 262,145
  players, or a withdrawal that halved it, took under 4 s.
