G21 G90
G0 X40 Y20
Z0
G3 I-10 Z-2 F300 (a helix down)
G3 I-10 Z-4
G3 I-10 (a level turn)
G0 Z20
M30
