# A bracket, with five planted mistakes. Lengths are in millimeters.
stock 100 60 12
cutter 8
max-pass 2
clamp -10 24 5 38 8
clamp 95 24 110 38 8
finish 0 0 100 7 4      # a step along the front
finish 14 18 58 52 4    # a pocket
finish 30 30 42 40 0    # with an island in it
finish 66 18 74 60 6    # a slot, open at the back
finish 80 44 96 52 3    # a keyway
start X-6 Y3 Z15

# The step, in two passes.
rapid Z-2
cut X106
rapid Z-4
cut X-6
rapid Z3

# The pocket's first level.
rapid X18 Y48           # MISTAKE: too low to clear the left clamp
rapid Z0.5
cut Z-2
cut X54
cut Y22
cut X18
cut Y48
cut X26 Y44
cut X46
cut Y26
cut X26 Y28             # MISTAKE: should stay at Y26, and clips the island
cut Y26
cut X46
cut X26
cut Y44

# Its second level.
cut Z-4
cut X46
cut Y26
cut X26
cut Y44
cut X18 Y48
cut X54
cut Y22
cut X18
cut Y48
rapid Z15

# The slot.
rapid X70 Y66
rapid Z-1.5
rapid Y22               # MISTAKE: should be a cut
cut Y66
rapid Z-6
cut Y22                 # MISTAKE: the passes between were left out
rapid Z15

# The keyway, by ramping down.
rapid X84 Y48
rapid Z0.5
cut Z0
cut X92 Z-1
cut X84 Z-2
cut X92 Z-3
cut X84 Z-3.6           # MISTAKE: should stay at Z-3
rapid Z15
rapid X50 Y30
end
