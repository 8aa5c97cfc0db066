# Rider 2 goes to count the cattle through, and stands in the very gate that they have to take.
title Don't stand in the gate
field 100 50

fence 40,0 40,50
gate 40,21 40,29 Middle gate

pen 75,15 95,35
gate 75,21 75,29 Pen gate

herd 22,25
riders 4,25

order 2 0:00 0:40 walk 40,25 blocking the gate
