name,club,seed
Ada Novak,Harbour,1
Émile Roux,Castle,2
Bea Quist,harbour,3
Omar Said,Harbour,4
de Vries,Mill Lane,5
Ines Costa,HARBOUR,6
Jun Mori,Castle,7
Kai Berg,Harbour,8
Lena Weiß,Mill Lane,9
Max O'Neill,Harbour,10
Nia Cole,Castle,11
Åsa Lind,Harbour,
Ben Hale,Harbour,
Cleo Marsh,Harbour,
Dev Rao,Harbour,
Eva Stein,Harbour,
Finn Walsh,Harbour,
Gus Pike,Harbour,
Hana Cho,Castle,
Ivo Petrov,Castle,
Pia Moss,castle,
Quin Ash,Castle,
"Ray, Tom",Mill  Lane,
Sol Vega,Mill Lane,
李娜,,
Uma Nair,,
Zoë Kim,Harbour,
