# These gates stand in the open, so only the riders keep the herd from going around them.
title Trial course
field 170 100

fence 58,14 66,22 66,32 58,40
gate 66,22 66,32 First panels

fence 102,44 110,52 120,52 128,44
gate 110,52 120,52 Second panels

pen 30,66 54,92
gate 54,74 54,84 Pen gate

herd 26,26
riders 4,22
