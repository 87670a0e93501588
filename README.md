# Milling Dry Run

Steps a flat-ended cutter through a job on simulated stock, in the terminal, and warns of gouges,
heavy passes, rapids through metal and clamp strikes. It shows a top view shaded by height, the move
list and a cross section through the tool. It's best in color, at 80 by 24 or larger.

    stet build                      # writes tmp/main
    tmp/main                        # loads the sample, which has five planted mistakes
    tmp/main samples/bracket.job    # checks a file

| Key | What it does |
|-|-|
| `←` `→` or `↑` `↓` | Step back or forward by one move. `Home` and `End` go all the way. |
| `space` | Play or pause. `[` is slower and `]` is faster. |
| `n` `p` | Jump to the next or the previous problem. |
| `+` `-` `0` | Zoom in, zoom out, or fit it all. `w` `a` `s` `d` pan. |
| `x` | Turn the section to run along X or Y. |
| `r` | Read the file again, after you've edited it. |
| `?` `q` | Show the help, or quit. |

## A job file

    stock 60 40 10         # its size in X, Y and Z
    cutter 6               # the diameter
    max-pass 2             # the deepest pass that you allow
    clamp -8 12 4 28 7     # two opposite corners, and the Z of its top
    finish 15 17 45 23 3   # two opposite corners, and the finished depth there
    start X0 Y0 Z20

    rapid X18 Y20          # an axis that's left out stays where it is
    rapid Z1
    cut Z-1.5
    cut X42
    cut Z-3
    cut X18
    rapid Z20
    end

- Lengths are in millimeters, within ±10,000 and with at most three decimals. X0 Y0 is the stock's
  front left corner, and Z0 is its top. A move gives the center of the cutter's end.
- There can be any number of `clamp` and `finish` lines. The other four setup lines appear once
  each, and all of the setup comes before the moves.
- Where no `finish` covers the stock, its top is the finished surface. Where two overlap, the later
  one counts, so a depth of 0 leaves an island. A depth beyond the stock's thickness lets the cutter
  break through.
- Any other line halts the check, and so does a missing `end`. The moves before the halt can still be
  viewed, under a red notice.

## Resolution

Gouges and clamp strikes are solved from the geometry of each whole move, to 0.001 mm. Heavy passes
and rapids are judged on a grid of the metal that's left, so **they can miss a sliver that's thinner
than the grid's spacing**. That's 0.1 mm, or finer for a cutter under 1 mm, or coarser for stock over
about 400 by 400 mm, and it's stated on the screen. A job of 100,000 short moves opens in about two
seconds.

## What's proved, and what's tested

Proved:
- A job's verdict is clean only if every line was understood, no move was dropped, `end` was reached
  and no move has a warning. Splitting the file into lines, and what a line is taken to mean, are
  only tested.
- Seen from above, a point counts as inside a move's path just when it's under the cutter at some
  moment of that move. How low the cutter is there, its overlap with a clamp or a finished area, and
  which grid points are tried are only tested.
- No stepping, playing, zooming or panning changes a job's warnings or its verdict, and zooming and
  panning don't move the tool.
- From the start or the end of a move, a step forward and a step back return to the same place in
  the job. That the stock is then drawn the same is only tested.
- A cut never puts metal back.

Only tested:
- That the warnings are the right ones. Gouges, clamp strikes and the cutting of the grid are compared
  on generated jobs with slow models that stamp the cutter along each move. Each kind of warning is
  also tried right at its limit and just past it.
- The screen, the keys, reloading, and large jobs in the built program.
