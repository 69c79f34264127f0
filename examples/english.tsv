cat	cat	N;SG
cat	cats	N;PL
day	day	N;SG
day	days	N;PL
café	café	N;SG
café	cafés	N;PL
city	city	N;SG
city	cities	N;PL
lady	lady	N;SG
lady	ladies	N;PL
mouse	mouse	N;SG
mouse	mice	N;PL
walk	walk	V;NFIN
walk	walks	V;3;SG
walk	walked	V;PST
walk	walking	V;PTCP
jump	jump	V;NFIN
jump	jumps	V;3;SG
jump	jumped	V;PST
jump	jumping	V;PTCP
paint	paint	V;NFIN
paint	paints	V;3;SG
paint	painted	V;PST
paint	painting	V;PTCP
sing	sing	V;NFIN
sing	sings	V;3;SG
sing	sang	V;PST
sing	singing	V;PTCP
Paris
