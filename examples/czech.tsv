dělat	dělat
dělat	dělám
dělat	děláš
dělat	nedělat
dělat	nedělám
dělat	neděláš
volat	volat
volat	volám
volat	voláš
volat	nevolat
volat	nevolám
volat	nevoláš
mladý	mladý
mladý	mladá
mladý	mladší
mladý	nemladý
mladý	nemladá
starý	starý
starý	stará
starý	starší
starý	nestarý
starý	nestará
