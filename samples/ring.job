stock 60 40 10
cutter 6
max-pass 2
finish 15 5 45 35 4
start X0 Y0 Z20
end
