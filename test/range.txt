field 500 250
fence 200,0 200,250
gate 200,110 200,140
pen 360,60 490,190
gate 360,110 360,140
herd 120,125
riders 20,125
