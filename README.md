# Milling Dry Run

This program lets a machinist check a milling job before any metal is on the table. It steps a
flat-ended cutter through the job on simulated stock, and gives four kinds of warning:

- A **gouge** cuts under the finished surface.
- A **heavy pass** is deeper than the limit that you set.
- A **rapid in metal** runs through stock that's still there.
- A **clamp strike** touches a clamp.

It fills the terminal with a top view shaded by height, the list of moves and a cross section through
the tool. The headline at the top gives the verdict. It looks best at 80 by 24 or larger, and with 256
colors or more, since with 16 the deepest floor looks like a hole right through.

## Running it

Build the program from this folder, and then start it:

    stet build
    tmp/main

With no file, it opens a sample that has planted mistakes, and the headline reads
`5 PROBLEMS in 47 moves`. Press `n` to go to each of them, and `q` to quit.

| Key | What it does |
|-|-|
| `←` `→` or `↑` `↓` | Step back or forward by one move. `Home` and `End` go all the way. |
| `space` | Play or pause. `[` is slower and `]` is faster. |
| `n` `p` | Jump to the next or the previous problem, going round at the ends. The place of a halt counts as one. |
| `k` | Accept the current move if its only warning is a heavy pass, or take that back. |
| `+` `-` `0` | Zoom in, zoom out, or fit it all. `w` `a` `s` `d` pan. |
| `x` | Turn the section to run along X or Y. |
| `r` | Read the file again, or both files, after an edit. The verdict reads CHECKING until that's done. |
| `?` `q` | Show the help, or quit. |

## Checking a typed job

A job file describes the setup, and then lists the moves. This one is samples/slot.job:

    stock 60 40 10         # its size in X, Y and Z
    cutter 6               # the diameter
    max-pass 2             # the deepest pass that you allow
    clamp -8 12 4 28 7     # two opposite corners, and the Z of its top
    finish 15 17 45 23 3   # two opposite corners, and the finished depth there
    start X0 Y0 Z20

    rapid X18 Y20          # an axis that's left out stays where it is
    rapid Z1
    cut Z-1.5
    cut X42
    cut Z-3
    cut X18
    rapid Z20
    end

Check it with this command:

    tmp/main samples/slot.job

The headline reads `CLEAN: 7 moves checked`. To see a warning, change `cut Z-1.5` to `cut Z-0.5` in your
editor, and press `r`. That leaves 2.5 mm for the second pass and the plunge before it, so the headline
becomes `2 PROBLEMS in 7 moves`.

A job file follows these rules:
- Lengths are in millimeters, within ±10,000 and with at most three decimals. X0 Y0 is the stock's
  front left corner, and Z0 is its top. A move gives the center of the cutter's end.
- There can be any number of `clamp` and `finish` lines. The other four setup lines appear once
  each, and all of the setup comes before the moves.
- Where no `finish` covers the stock, its top is the finished surface. Where two overlap, the later
  one counts, so a depth of 0 leaves an island. A depth beyond the stock's thickness lets the cutter
  break through.
- Any other line halts the check, and so does a missing `end`. The moves before the halt can still be
  viewed, under a red notice.

## Checking a G-code program

G-code needs a setup, which is a job file with `end` and no moves. This one is samples/ring.job:

    stock 60 40 10
    cutter 6
    max-pass 2
    finish 15 5 45 35 4
    start X0 Y0 Z20
    end

The program samples/ring.nc cuts a round groove in it:

    G21 G90
    G0 X40 Y20
    Z0
    G3 I-10 Z-2 F300 (a helix down)
    G3 I-10 Z-4
    G3 I-10 (a level turn)
    G0 Z20
    M30

Name the setup first, and then the program:

    tmp/main samples/ring.job samples/ring.nc

The headline reads `CLEAN: 6 moves checked`.

Moves show the program's line numbers, and a halt names its file. The tool begins at `start`,
coordinates are the job's own, and the screen stays in millimeters.

A word is a letter, in either case, and a number with up to six decimals. Spaces between words are
optional. Text in parentheses or after `;` is a comment, and a line with only `%` is skipped.

| Words | What they do |
|-|-|
| G0 G1 G2 G3 | These choose a rapid, a straight cut, or a clockwise or counterclockwise arc. The move list shows arcs as `cw` and `ccw`. |
| G20 G21 | These choose inches or millimeters. The units and the motion have to be set before a move. |
| G90 G91 | These choose absolute distances, which hold at first, or incremental ones. |
| X Y Z | These say where the move ends. The whole path has to stay within ±10,000 mm. |
| I J | These give the way from an arc's beginning to its center, even under G90. An arc that ends where it began is a full circle. Z changes evenly, and so may the radius, by up to 0.01 mm. |
| G28 | This is one rapid that takes its axes to `start`. It needs G91, and axes that are all 0. |
| M2 M30 | These end the program, after their line's move. One has to be there, with no word on a later line. |
| N O F S T, G17 G40 G49 G54 G80 G91.1 G94, G43 with H, G4 with P, M0 M1 M3 M4 M5 M7 M8 M9 | These do nothing, and nor does one M6 before the first cut. |

Any other word or character halts the check, as do a repeated letter other than G and M, rival codes
on one line, I or J outside an arc, and a program with no moves.

G-code is rounded, so going up to 0.005 mm into a finished wall or floor is no gouge, and 0.01 mm or
more always is. Touching a clamp is always a strike, and clearing it by 0.01 mm never is. Typed moves
get no allowance, and nor do heavy passes and rapids. The pictures draw a floor or a wall that's cut
within the allowance as ordinary metal.

## Accepting a heavy pass

A finishing pass shaves a wall at its full height, so it's warned of as heavy. Press `k` anywhere along
it to tick it off. It then shows `✓` in the move list and ACCEPTED in its details, it isn't counted as
a problem, and `n` and `p` pass over it. The headline reads like `1 PROBLEM in 8 moves, 2 accepted`, and
at last `NO PROBLEMS LEFT in 8 moves, 2 accepted`.

After `r`, a move stays accepted if it takes the same path in the same direction, whatever its number
or line, a heavy pass is still its only warning, and it takes no more from any spot than it did before
that `r`, to the resolution on the screen. Otherwise it's a problem again. Changing the cutter's diameter
or the stock's size forgets every acceptance. A move beyond a halt loses its own, and nothing is saved
on quitting.

## What it doesn't check

**A rapid is taken to be straight, though a machine's may not be.** Many machines run each axis at
full speed until that one arrives, so `G0 X100 Y40` from X0 Y0 may really go through X40 Y40. A clamp
that stands there isn't warned of.

**No table or tool holder is checked.** The cutter is a cylinder with no upper end, and beside the
stock it may go as low as it likes.

## Resolution

Gouges and clamp strikes are solved from the geometry of each whole move, to 0.001 mm. An arc is
solved as chords that keep within 0.002 mm of it. Heavy passes and rapids follow the arc itself, and
are judged on a grid of the metal that's left, so **they can miss a sliver that's thinner than the
grid's spacing**. That's 0.1 mm, or finer for a cutter under 1 mm, or coarser for stock over about 400
by 400 mm, and it's stated on the screen.

A move that exactly retraces all or part of an earlier one meets no metal, in either direction and unit.
But going over a slanted or curved wall again, with numbers rounded another way, can be warned of at the
wall's full height. Such a move really shaves about 0.001 mm off the wall, and a point of the grid may
be in that sliver.

## How long it takes

A job of 100,000 short moves with a 6 mm cutter opens in about two seconds. It takes no longer in
inches, and about three if every move is part of a helix. A wider cutter or many `finish` lines take longer:
about 15 seconds with a 25 mm cutter, up to 10 with 1,400 `finish` lines, and 25 for a sheet of 24,000
holes.

With long moves, the time goes by the area that's cut, and arcs and inches add little to it. On stock
of 390 by 390 mm, a round pocket of 750 circles with a 6 mm cutter opens in about 8 seconds, and a helix
of 100 turns that's 370 mm across in 5. Facing it 40 times with a 76.2 mm cutter takes about 10 seconds
in inches, and 8 in millimeters.

If moves are accepted, `r` cuts the old job and the new one again around them, to compare the two. If
they reach all over the stock, it takes up to about four times as long as opening the job, or more if
the edit has reordered them.

## What's proved, and what's tested

*Proved* means that the compiler has checked a statement for every possible job. *Tested* means that
it held on the examples and the generated jobs that were tried.

- **For typed moves, it's proved that no gouge or clamp strike is missed,** and that a move within
  its limits gets no warning. The same is proved of heavy passes and rapids, but only at the points of
  the grid.
- **For arcs, and for most moves in inches, the warnings are only partly proved.** The program works
  out where such a move goes, and it's only tested that it does so rightly.
- It's proved that a file that was only partly read is never called clean, that a gouge, a clamp
  strike or a rapid in metal can't be accepted, that stepping back restores the stock, and that
  zooming changes no verdict.
- It's only tested that each line of a file is taken to mean what it should, that the screen shows
  what the check found, and that no job makes the program crash or hang.

### The limits in full

Each proof is about a calculation that finishes. A move is *plain* if it's straight and its ends are
whole thousandths of a millimeter, as every typed move is. For any other move, gouges and clamp strikes
are proved for its *chords*, the plain moves that stand in for it, and heavy passes and rapids are
proved for the heights that the program works out for it.

These are proved for every job:
- **Reading.** A job has just the setup and the moves that its lines give, in their order. Each move
  goes where its line says, from where the last one ended, and every clamp and finish line is kept.
  If a line halts the check, the job is what the lines before that one say. Splitting the file into
  lines, what one line is taken to mean, and that a valid file isn't refused are only tested.
- **Reading G-code.** A setup is just what its lines say, and one that has a move halts. A program has
  one move for each line with an axis, an I or a J, in order, up to any halt. Each has its line's center
  and the motion and units that were last set, and ends exactly where the lines so far add up to, with
  no rounding. No M6 gets through on a line after another M6 or a cut, and no word after the end.
  What one line is taken to mean is only tested: its numbers, which words are harmless, and what each
  code does, such as that G2 is clockwise and G20 is inches. So are the halts for a bad line, a bad arc
  or a bad G28, and that a valid program isn't refused.
- **The verdict** is clean only if every line was understood, the end of each file was reached and no
  move has a warning. It says that no problems are left only if nothing halted the check and every
  move that has a warning is accepted.
- **Accepting.** `k` accepts the current move, or takes that back, just when its one warning is a heavy
  pass. It changes nothing else: no warning, no other acceptance, and nothing that the pictures are
  drawn from. So pressing it twice undoes it. A move that has a gouge, a clamp strike or a rapid in
  metal is never accepted, whatever keys and edits came before. After `r`, the accepted moves are just
  those whose one warning is a heavy pass, and that have the path and the cutter of a move that was
  accepted and take no metal that it didn't, at any point of the grid. None is if the stock's size has
  changed.
- **Gouges and clamp strikes.** If at any moment of a move any part of the cutter is under the
  finished surface or touches a clamp, that move has the warning, with its true depth rounded up to
  0.001 mm. A move straight up, unless it's the first, leaves the warning to the move that took the
  cutter there. In G-code, going up to 0.007 mm into a wall or a floor is no gouge, and a wall that's
  grazed so lightly may be left out of a gouge's depth.
- **Heavy passes and rapids.** At each point of the grid, the metal is what the earlier moves left,
  rounded down to 0.001 mm. A cut that takes more than the limit from one of those points has the
  warning, and so does a rapid that takes anything, with the most that it took. No metal goes from a
  point without being counted. The grid's lines are no farther apart than its stated spacing, and
  nothing is proved about the metal between them.
- **No false warnings.** A move that does none of those things has no warning, except that coming
  within 0.001 mm of a clamp can count as touching it, or 0.003 mm for the chords of a move that isn't
  plain.
- **Jumping.** If moves were checked and a problem or a halt is left, `n` and `p` land on a move that
  has a warning and isn't accepted, or on the place of the halt. Repeating either one goes round all of
  those. With none left, they don't move the tool.
- **Stepping back.** From the job's start, or the end of any move but the last, a step forward and a
  step back return to the same place. The heights that the pictures are drawn from depend on the place
  and not on the way to it, and at the end of a move they're just what the moves so far leave.
- **Gouges in the pictures.** While no move up to the current one has that warning, no point is handed to
  the pictures as gouged. Which points are after that, and that nothing else is drawn red, are only tested.
- **Looking.** No stepping, playing, zooming or panning changes a job's warnings or its verdict, and
  zooming and panning don't move the tool.

These are only tested:
- The chords of a move that isn't plain keep within 0.002 mm of it, which is what turns the proved
  0.007 mm into the allowance of 0.005 to 0.01 mm, and its heights on the grid are right. Both are
  compared with a slow model on generated programs that have helices, spirals and very short arcs. A
  line's heights are compared exactly with a typed move's, and an arc's quick formula with a search
  along it.
- Straight moves in G-code get just the warnings that they get when typed. A circle or a slot that's
  cut again leaves no sliver, and rapids along any line that's been cut meet no metal.
- A point of the grid that's exactly on the cutter's rim is cut just when the metal that it stands for
  is under the cutter, so that passes which just meet leave no wall.
- A warning is placed rightly along its move, with the right X and Y, and the tool is in the right
  place partway through a move.
- Each key gives its command, and everything is drawn as it should be. On generated jobs, `n` and `p`
  put each warning on the screen, the section draws the metal and the clamps at their full height, and
  stepping back or a second `k` redraws every cell as it was. Presses that pile up lead to the same
  screen as they do one at a time, and a picture is drawn afresh after a resize or `r`.
- The headline has the right words, color and numbers, the grid's spacing is chosen as stated, and `r`
  reads the files again and shows the new check. Large jobs, opening times and held keys are tried in
  the built program.

A proof could share a mistake with the code, so all four warnings are also compared to 0.001 mm with a
slow model that works another way, on generated jobs that have rapids, ramps and near misses. Each is
also tried right at its limit and just past it.

The proofs that nothing is missed are in src/report_proof.stet. AGENTS.md shows a programmer around the
rest of the code.
