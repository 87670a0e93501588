# Notes

## Open questions about the spec
- **Does a plunge count as a pass?** Here it does. A move's depth of cut is the most that it takes
  off any one spot, so a plunge or a ramp is held to the same limit as a level pass.
- **Is there a table, or a tool holder?** The spec names neither, so neither is checked. The cutter
  is a cylinder with no upper end, and beside the stock it may go as low as it likes.
- **Are rectangles enough?** Clamps and finished depths are rectangles along the axes, so a round or
  slanted pocket has to be described by rectangles that hold it.
- **May a thin sliver be missed?** Here it may. A rapid that shaves 0.04 mm off a slot's wall, at any
  depth, can read clean on the 0.1 mm grid, and a full sheet's grid is 0.5 mm. A finer grid would
  catch more, and take more time and memory.
- **Should a gouge have a tolerance?** Here it has none. A 3.175 mm cutter can't run clean in a slot
  of just that width, since its center would need a fourth decimal, so the slot has to be described
  a little wider.
- **Should a very small cutter still be checked for gouges and clamps?** Here nothing is checked if no
  grid fits, as with a 0.1 mm engraver on a 250 mm plate, though those two checks need no grid.
- **How large can a job be?** The time grows with the number of `finish` lines times the number of
  moves, and keys wait while a check runs. README.md has some times. An index of the finished surface
  would be needed for thousands of them to be quick.

## Rules that must always hold
1. No gouge or clamp strike is missed, anywhere along a move or across the cutter's width.
2. A heavy pass or a rapid is judged against the metal that's still there when that move runs, to
   the resolution that's on the screen.
3. A job that stays within its limits gets no warning, even if it runs right up to them.
4. Stepping back gives me exactly the stock that I had before.
5. Zooming, or any other way of looking at the job, never changes a verdict.
6. A job that was only partly read never looks clean, and I'm shown the line where it stopped.

## Other rules
- Exactly reaching a finished floor, a wall or the pass limit is fine. Exactly touching a clamp is a
  strike, and a clamp reaches all the way down from its top. Passing less than 0.0005 mm from its
  side, or less than 0.001 mm over its top, counts as touching.
- Going under the finished surface is a gouge even where an earlier move has already taken the metal.
- A move straight up gets no warning unless it's the first move, since the move before it has the blame.
- A rapid through metal removes that metal, and isn't also called a heavy pass. A rapid is taken to
  be a straight line.
- From partway through a move, as after `n` or a pause, a step goes to that move's end or to the end
  of the one before it. So a step forward and a step back don't return to the middle.
- The count of problems is the number of moves that have a warning. A move shows the worst place for
  each kind of warning.
- The check halts if a job has no moves, if a line has a control character other than a tab or has a
  Unicode line or paragraph separator, even in a comment, or if the cutter is narrower than two
  spacings of the finest grid that fits in 16 million points.
- Commands and axis letters may be in either case.
- `n` and `p` go round at the ends, and count the place of a halt as a problem. Playing doesn't stop
  at a problem, and its speed has nothing to do with real feed rates.
- A file that can't be read at the start ends the program with status 1. One that can't be read on
  `r` shows as a halt, and so does a pipe, which is read only once. Quitting gives status 0 whatever
  the verdict.
