# Two cross fences, with their gates at opposite ends, and a pen with wings.
title From the home pasture to the corral
field 180 100

fence 64,0 64,100
gate 64,26 64,35 Creek gate

fence 108,0 118,50 118,100
gate 118,62 118,71 Ridge gate

pen 152,22 176,50
gate 152,34 152,42 Corral gate
fence 152,32 141,25
fence 152,44 147,54

herd 32,48
stray 46,86
stray 16,14
riders 6,62
