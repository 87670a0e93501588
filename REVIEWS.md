# Reviews

## 2027-01-06, at 2d80c30

Two bugs, both of speed. I found no wrong verdict, panic or lost acceptance beyond the known gaps below.

### What I tried
All of it was in the built program, on a terminal.
- 400 random G-code programs of six moves, with arcs, helices, inches, G91, clamps and overlapping
  `finish` lines, against a sampling model of my own. Each move's warnings and depths, 2,196 in all,
  agreed with it to within its sampling error. Random keys and resizes, from 1×1 to 250×70, followed each.
- About 40 odd files: words run together, codes in comments, a program after a program, huge and tiny
  arcs, CR and CRLF, a byte order mark, Latin-1, UTF-16, escape codes and odd numbers.
- `r` on a file that was cut short, removed, replaced by a rename, behind a changed link, or a pipe.
- `k` straight after `r` and under the help, and edits that deepen an accepted pass or put a clamp in it.
- Large jobs: 500,000 surfacing moves (12 s), 10,000 small circles (6 s), and those below.

### Bugs
A slash with a space on each side separates lines. Setup S is
`stock 390 390 25 / cutter 6 / max-pass 1 / finish 0 0 390 390 20 / start X0 Y0 Z5 / end`. Each time is
from starting `tmp/main` to its first screen, with nothing else running. Each job is rightly CLEAN.

**1. A short program with large arcs takes minutes to open.** This is a round pocket in ten levels,
with setup S:

    print("G21")
    for z in range(1, 11):
        print(f"G0 Z5\nX195 Y195\nG1 Z-{z}")
        for n in range(1, 76):
            print(f"G1 X{195 + 2.4 * n:.1f}\nG3 I-{2.4 * n:.1f}")
    print("M30")

- It should open in seconds. With each circle written as 360 straight moves, the pocket has 270,780
  moves and opens in **7 s**. README.md gives six seconds for 100,000 parts of a helix, and doesn't
  say that an arc's size matters.
- Its 1,530 moves took **124 s**, with nothing on the screen.
- A helix is as bad. `G21 / G0 X380 Y195 / Z0`, 100 lines from `G3 I-185 Z-0.2` down to `G3 I-185 Z-20`,
  and `M30` took **92 s for 102 moves**, against 3 s as 36,002 straight ones.
- `r` has the same wait, under CHECKING. On the helix, it was still there 15 s after `q` and Ctrl-C.

**2. Facing in inches takes twelve times as long as in millimeters.** This has no arcs. Use setup S
with `cutter 76.2`:

    print("G20")
    for level in range(1, 41):
        print(f"G0 Z0.2\nX-2 Y0\nZ{-0.0125 * level:.4f}")
        for row in range(8):
            print(f"G1 Y{2.0625 * row:.4f}\nX{-2 if row % 2 else 17.5}")
    print("M30")

- It should open in seconds. Under G21, with three decimals, the same moves take **8.5 s**, and
  README.md has inches costing about half as much again.
- Its 760 moves took **102 s**.

### Known gaps, for the owner to decide
README.md or NOTES.md names each of these. I saw each, and each could hurt a user.
- **An accepted pass can get much heavier and stay green.** Open `stock 60 40 10 / cutter 6 / max-pass 2 /
  finish 0 0 60 40 9 / start X-5 Y20 Z-2 / cut X65 / cut Z-4 / cut X-5 / cut Z-6 / cut X65 / cut Z-8.1 /
  cut X-5 / end`, and accept its pass of 2.1 mm. Delete the first five moves, start at X65, and press `r`.
  The pass is now a full slot of 8.1 mm, under NO PROBLEMS LEFT. Should a deeper pass be asked about again?
- **A rapid can hit a wall between the grid's lines.** `stock 2440 1220 18 / cutter 6 / max-pass 6 /
  finish 0 0 2440 100 6 / start X-5 Y10.3 Z-6 / cut X2445 / rapid Y10.7 / rapid X-5 / end` is CLEAN at its
  stated 0.5 mm. Its last rapid takes a strip 0.4 mm wide and 6 mm deep, for the sheet's whole length.
- **A rapid is taken to be straight.** With `clamp 35 35 45 45 10` and `start X0 Y0 Z5`, `G0 X100 Y40` is
  CLEAN. A machine that runs both axes at full speed goes through X40 Y40, in the clamp.
- **There's no table.** `rapid Z-200` beside stock that's 10 mm thick is CLEAN.
- **A typo forgets the acceptances below it.** After `r`, mending the typo and `r` again, they have to be
  ticked off afresh. That's safe, but it's lost work.

The false warning on a slanted wall that's gone over again is as README.md says, and errs on the safe side.
