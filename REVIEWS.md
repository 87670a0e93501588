# Reviews

## 2027-01-06, at 2d80c30

Two bugs, both of speed. I found no wrong verdict, panic or lost acceptance beyond the known gaps below.

### What I tried
All of it was in the built program, on a terminal.
- 400 random G-code programs of six moves, with arcs, helices, inches, G91, clamps and overlapping
  `finish` lines, against a sampling model of my own. Each move's warnings and depths, 2,196 in all,
  agreed with it to within its sampling error. Random keys and resizes, from 1×1 to 250×70, followed each.
- About 40 odd files: words run together, codes in comments, a program after a program, huge and tiny
  arcs, CR and CRLF, a byte order mark, Latin-1, UTF-16, escape codes and odd numbers.
- `r` on a file that was cut short, removed, replaced by a rename, behind a changed link, or a pipe.
- `k` straight after `r` and under the help, and edits that deepen an accepted pass or put a clamp in it.
- Large jobs: 500,000 surfacing moves (12 s), 10,000 small circles (6 s), and those below.

### Bugs
A slash with a space on each side separates lines. Setup S is
`stock 390 390 25 / cutter 6 / max-pass 1 / finish 0 0 390 390 20 / start X0 Y0 Z5 / end`. Each time is
from starting `tmp/main` to its first screen, with nothing else running. Each job is rightly CLEAN.

**1. A short program with large arcs takes minutes to open.** This is a round pocket in ten levels,
with setup S:

    print("G21")
    for z in range(1, 11):
        print(f"G0 Z5\nX195 Y195\nG1 Z-{z}")
        for n in range(1, 76):
            print(f"G1 X{195 + 2.4 * n:.1f}\nG3 I-{2.4 * n:.1f}")
    print("M30")

- It should open in seconds. With each circle written as 360 straight moves, the pocket has 270,780
  moves and opens in **7 s**. README.md gives six seconds for 100,000 parts of a helix, and doesn't
  say that an arc's size matters.
- Its 1,530 moves took **124 s**, with nothing on the screen.
- A helix is as bad. `G21 / G0 X380 Y195 / Z0`, 100 lines from `G3 I-185 Z-0.2` down to `G3 I-185 Z-20`,
  and `M30` took **92 s for 102 moves**, against 3 s as 36,002 straight ones.
- `r` has the same wait, under CHECKING. On the helix, it was still there 15 s after `q` and Ctrl-C.

**2. Facing in inches takes twelve times as long as in millimeters.** This has no arcs. Use setup S
with `cutter 76.2`:

    print("G20")
    for level in range(1, 41):
        print(f"G0 Z0.2\nX-2 Y0\nZ{-0.0125 * level:.4f}")
        for row in range(8):
            print(f"G1 Y{2.0625 * row:.4f}\nX{-2 if row % 2 else 17.5}")
    print("M30")

- It should open in seconds. Under G21, with three decimals, the same moves take **8.5 s**, and
  README.md has inches costing about half as much again.
- Its 760 moves took **102 s**.

### Known gaps, for the owner to decide
README.md or NOTES.md names each of these. I saw each, and each could hurt a user.
- **An accepted pass can get much heavier and stay green.** Open `stock 60 40 10 / cutter 6 / max-pass 2 /
  finish 0 0 60 40 9 / start X-5 Y20 Z-2 / cut X65 / cut Z-4 / cut X-5 / cut Z-6 / cut X65 / cut Z-8.1 /
  cut X-5 / end`, and accept its pass of 2.1 mm. Delete the first five moves, start at X65, and press `r`.
  The pass is now a full slot of 8.1 mm, under NO PROBLEMS LEFT. Should a deeper pass be asked about again?
- **A rapid can hit a wall between the grid's lines.** `stock 2440 1220 18 / cutter 6 / max-pass 6 /
  finish 0 0 2440 100 6 / start X-5 Y10.3 Z-6 / cut X2445 / rapid Y10.7 / rapid X-5 / end` is CLEAN at its
  stated 0.5 mm. Its last rapid takes a strip 0.4 mm wide and 6 mm deep, for the sheet's whole length.
- **A rapid is taken to be straight.** With `clamp 35 35 45 45 10` and `start X0 Y0 Z5`, `G0 X100 Y40` is
  CLEAN. A machine that runs both axes at full speed goes through X40 Y40, in the clamp.
- **There's no table.** `rapid Z-200` beside stock that's 10 mm thick is CLEAN.
- **A typo forgets the acceptances below it.** After `r`, mending the typo and `r` again, they have to be
  ticked off afresh. That's safe, but it's lost work.

The false warning on a slanted wall that's gone over again is as README.md says, and errs on the safe side.

## 2027-01-06, at 1ba693e

Three more bugs. None hides a danger. I didn't try the bugs and gaps above again, as the code is the same.

### What I tried
I looked where the review above didn't, all in the built program on a terminal.
- What the pictures show: the sample's five mistakes, a floor within the allowance, a clamp under the
  stock, two clamps in one move, a halt after problems, and the help at 80×24. Also 256, 16 and no colors.
- How fast keys answer once a large job is open, zoomed out and in, with up to 500,000 moves or 24,000
  `finish` lines.
- 300 programs built to be CLEAN, in inches and millimeters. The 200 helices and circles at just the pass
  limit, in whole, half and quarter turns, were. Of 100 paths retraced by shorter rapids, 4 weren't (bug 3).
- Signals while playing, no terminal, keys sent in one burst around `r`, odd file names, and the two files
  swapped or the same. Those were all fine.

### Bugs
A slash with a space on each side separates lines.

**1. A floor that's within the allowance is drawn as a gouge.** The setup is `stock 60 40 10 / cutter 25.4 /
max-pass 2 / finish 0 0 60 40 1.587 / start X0 Y0 Z20 / end`, and the program is `G20 / G0 X-1 Y.4 /
G1 Z-.0625 / X3.5 / Y1.2 / X-1 / G0 Z1 / M2`. Press `End`.
- The face should be shaded by its height. It's 0.0005 mm under the finished floor, and the screen itself
  says that up to 0.005 mm is no gouge.
- The headline is CLEAN, but **the whole stock is red** in the top view, which its legend calls a gouge.
  A real gouge in that floor would be the same color. With a depth of 1.588 it's gray.
- The slot in case 3 of the G-code ticket (b08c202) is red too.

**2. Holding an arrow key for two seconds locks the program for over a minute.** The setup is
`stock 60 40 30 / cutter 6 / max-pass 2 / finish 0 0 60 40 28 / start X0 Y0 Z5 / end`. This bore of 10,002
moves is CLEAN, and opens in 0.6 s:

    from math import cos, sin, tau
    print("G20\nG0 X1.3 Y.8\nZ0")
    for n in range(1, 10001):
        a = n * tau / 100
        print(f"G1 X{1.2 + .1 * cos(a):.4f} Y{.8 + .1 * sin(a):.4f} Z{-n / 10000:.4f}")
    print("M30")

On a terminal of 200×55, press `+` four times and `End`. Hold `←` for two seconds (60 presses), and press `q`.
- It should stop soon after the key is let go, and then quit.
- Each step takes nearly 2 s, which is longer than checking the whole job. It quit **97 s** after `q`.
  Ctrl-C took as long. At 80×24 the wait was 11 s.
- Large jobs lag without zooming. At 200×55, 500,000 surfacing moves in inches stepped on for 28 s after
  the key was let go.

**3. A rapid back up a ramp that was just cut is called a rapid in metal.** The setup is `stock 60 40 10 /
cutter 6.35 / max-pass 2.54 / finish 0 0 60 40 9 / start X0 Y0 Z5 / end`, and the program is `G20 /
G0 X.12 Y.25 / G1 Z0 / Y.375 Z-.1 / G0 Y.3125 Z-.05 / M2`.
- It should be CLEAN, by rules 2 and 3 of NOTES.md. The rapid goes back to the ramp's exact middle, so it
  meets no metal. No number is rounded, so this isn't README.md's case of a wall that's really shaved.
- It has 1 PROBLEM: move 4 "goes through metal 0.001 mm deep, at X0 Y8.551". That's not a warning that
  `k` accepts. With X.125 or X.13 it's CLEAN.

### For the owner to decide
- **With 16 colors, the deepest floor looks like a hole right through.** Under `TERM=xterm` with no
  `COLORTERM`, a pocket 2 mm deep in 10 mm of stock is the same black in the top view as the air around it.
  With 256 colors, or none, they differ.
