# A funnel leads into an alley with a corner in it.
title Down the alley
field 160 90

fence 48,0 68,14 120,14 120,60
fence 48,90 48,52 68,30 104,30 104,60
fence 68,14 68,30
gate 68,18 68,26 Alley gate

pen 96,60 130,84
gate 108,60 116,60 Pen gate

herd 30,30
stray 26,74
riders 5,34
