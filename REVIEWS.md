# Reviews

## 2027-01-06, of commit 2052286
One bug was found, in reading the list. None was found in placing, revising, printing or saving.

### Bug: ditto marks in several columns can drop an entrant without a word
```
name,club,seed,fee,day,town
Al,North,1,paid,Sat,Ayr
Bo,South,,",Sun,Ely
Cy,",,",Sat,"
Di,West,,due,Sun,Rye
```
**Input:** `draw make list.csv --number 1 --save cup.json`, on that list. Each `"` is a ditto mark.

**Right answer:** a refusal with exit code 1, as ditto marks in one column get. Without the quotes,
Bo's and Cy's lines are each a whole row. NOTES.md says that a quoted cell over two such lines is
"refused in any column, since stray quotes or ditto marks would hide an entrant", and its rule 2
says that everyone who entered is in the bracket.

**What it did:** it printed `Draw number 1: 3 players, 1 seed, 1 bye`, saved the draw and exited
with 0. Cy is in neither the printout nor the file, and there's no warning.

It's rare. Of the 4,095 ways to put ditto marks in the club, fee, day and town of three neighboring
rows, 14 lost an entrant and the rest were refused. It also happens with five columns, in the order
name, seed, club, fee, day.

### For the owner to decide
README.md or NOTES.md allows each of these, but each could hurt a user.
1. **A reserve doesn't always get the leaver's opponent or bye,** though the ticket says so without
   exception, and a bystander can lose a bye. This is the open question in NOTES.md.
   - Al (North), Bo (South) and Cy (South), with number 1, give Cy the bye. After
     `withdraw cup.json Bo --reserve Gus --club North`, Al has the bye and Cy plays Gus.
   - If all three are in South, Al has the bye. After `withdraw cup.json Al --reserve Gus`, Gus has
     to play, though he has no club.
2. **Two ditto marks also drop an entrant if one of their rows is a cell short.** Under the headings
   `name,club,seed,fee`, the rows `Bo,South,,"` and `Cy,East,"` are read as Bo alone, with no
   warning. By itself, a short row is refused. Should any cell of several lines get a warning?
3. **Someone who has withdrawn can come back under a look-alike name, with no warning.** In
   README.md's draw, `withdraw cup.json "Zoë Kim" --reserve "Zoe Kim"` is accepted, since the
   warnings leave out the withdrawn. The same spelling would be refused.
4. **An edited draw still prints under its number.** In README.md's draw, swap Eli Fox and Zoë Kim
   in cup.json. `show` prints `Draw number 42`, with no warning, over a bracket that 42 doesn't
   give.
5. **A reserve can undo what `--apart` is for.** Draw Al, Bo, Cy, Di and Ed, of the clubs N, S, E, W
   and X, with number 1 and `--apart`. After `withdraw cup.json Bo --reserve Gus --club N`, Gus and
   Al both have byes and meet in their first match. The printout does say so.

### What was tried
- 3,000 random fields of 2 to 70 players, each in two orders, with about 23,000 withdrawals and
  reserves. A separate model judged the players, byes, seeds, fewest clashes, who moved, the
  printout and the Was/Now table. It also judged the limits of `--apart`, and every single swap in
  865 such draws. All agreed.
- Lists with stray quotes and CR line ends, names in several scripts or with invisible characters,
  names that look like options or byes, odd numbers, and bad uses of `--reserve` and `--club`.
- A saved draw cut short at every byte, with 2,500 single bytes changed, and edited by hand. Links,
  pipes, a full output, and the program's output as its input. Forty reserves at once, half through
  a link, and 150 runs killed at random. No draw was lost or damaged, and nothing panicked.
- 105 `--apart` fields of 513 to 1,024 players took 0.62 s at most. Ordinary draws, withdrawals and
  reserves with up to 131,073 players took 1.2 s at most.
