stock 60 40 10         # its size in X, Y and Z
cutter 6               # the diameter
max-pass 2             # the deepest pass that you allow
clamp -8 12 4 28 7     # two opposite corners, and the Z of its top
finish 15 17 45 23 3   # two opposite corners, and the finished depth there
start X0 Y0 Z20

rapid X18 Y20          # an axis that's left out stays where it is
rapid Z1
cut Z-1.5
cut X42
cut Z-3
cut X18
rapid Z20
end
