Uma Nair has withdrawn.

Player      Was                 Now
Ines Costa  match 4 v Uma Nair  match 4, bye

[1] Ada Novak (Harbour) has withdrawn.
The seeds below move up one.

Player      Was                    Now
Bea Quist   match 9, bye           match 1, bye
Cleo Marsh  match 3 v Lena Weiß    match 3 v Ivo Petrov
Ivo Petrov  match 12 v Kai Berg    match 3 v Cleo Marsh
Lena Weiß   match 3 v Cleo Marsh   match 5 v Dev Rao
Dev Rao     match 13 v Jun Mori    match 5 v Lena Weiß
de Vries    match 5, bye           match 9, bye
Kai Berg    match 12 v Ivo Petrov  match 12, bye
Jun Mori    match 13 v Dev Rao     match 13, bye

[6] Jun Mori (Castle) has withdrawn.
The seeds below move up one.

Player       Was                     Now
Lena Weiß    match 5 v Dev Rao       match 5, bye
Dev Rao      match 5 v Lena Weiß     match 13 v Sol Vega
Sol Vega     match 14 v Max O'Neill  match 13 v Dev Rao
Max O'Neill  match 14 v Sol Vega     match 14, bye

Sol Vega (Mill Lane) has withdrawn.

Player     Was                   Now
Nia Cole   match 11 v Eva Stein  match 11, bye
Dev Rao    match 13 v Sol Vega   match 13 v Eva Stein
Eva Stein  match 11 v Nia Cole   match 13 v Dev Rao

[1] Émile Roux (Castle) has withdrawn.
The seeds below move up one.

Player      Was                   Now
Nia Cole    match 11, bye         match 4, bye
Ines Costa  match 4, bye          match 8, bye
Eva Stein   match 13 v Dev Rao    match 11, bye
Dev Rao     match 13 v Eva Stein  match 13, bye
Omar Said   match 8, bye          match 16, bye

Hana Cho (Castle) has withdrawn.

Player      Was                  Now
Finn Walsh  match 10 v Hana Cho  match 10, bye

李娜 has withdrawn.

Player   Was              Now
Zoë Kim  match 15 v 李娜  match 15, bye

[6] Lena Weiß (Mill Lane) has withdrawn.
The seeds below move up one.

Player    Was                 Now
Quin Ash  match 2 v Gus Pike  match 2, bye
Gus Pike  match 2 v Quin Ash  match 5, bye

Pia Moss (Castle) has withdrawn.

Player    Was                 Now
Åsa Lind  match 6 v Pia Moss  match 6, bye

[2] Omar Said (Harbour) has withdrawn.
The seeds below move up one.

Player    Was                 Now
Ray, Tom  match 7 v Ben Hale  match 7, bye
Ben Hale  match 7 v Ray, Tom  match 12, bye
Kai Berg  match 12, bye       match 16, bye

Quin Ash (Castle) has withdrawn.
The bracket is now half the size, so the matches have new numbers.

Player       Was                   Now
Bea Quist    match 1, bye          match 1 v Ivo Petrov
Ivo Petrov   match 3 v Cleo Marsh  match 1 v Bea Quist
Nia Cole     match 4, bye          match 2 v Cleo Marsh
Cleo Marsh   match 3 v Ivo Petrov  match 2 v Nia Cole
Gus Pike     match 5, bye          match 3 v Åsa Lind
Åsa Lind     match 6, bye          match 3 v Gus Pike
Ines Costa   match 8, bye          match 4 v Ray, Tom
Ray, Tom     match 7, bye          match 4 v Ines Costa
de Vries     match 9, bye          match 5 v Finn Walsh
Finn Walsh   match 10, bye         match 5 v de Vries
Eva Stein    match 11, bye         match 6 v Ben Hale
Ben Hale     match 12, bye         match 6 v Eva Stein
Max O'Neill  match 14, bye         match 7 v Dev Rao
Dev Rao      match 13, bye         match 7 v Max O'Neill
Kai Berg     match 16, bye         match 8 v Zoë Kim
Zoë Kim      match 15, bye         match 8 v Kai Berg

Ben Hale (Harbour) has withdrawn.

Player      Was                   Now
Bea Quist   match 1 v Ivo Petrov  match 1, bye
Eva Stein   match 6 v Ben Hale    match 6 v Ivo Petrov
Ivo Petrov  match 1 v Bea Quist   match 6 v Eva Stein

[2] de Vries (Mill Lane) has withdrawn.
The seeds below move up one.

Player       Was                    Now
Max O'Neill  match 7 v Dev Rao      match 4 v Ray, Tom
Ray, Tom     match 4 v Ines Costa   match 4 v Max O'Neill
Ines Costa   match 4 v Ray, Tom     match 5, bye
Dev Rao      match 7 v Max O'Neill  match 7 v Finn Walsh
Finn Walsh   match 5 v de Vries     match 7 v Dev Rao

