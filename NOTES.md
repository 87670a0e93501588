# Notes

## Open questions about the spec
- **Does a plunge count as a pass?** Here it does. A move's depth of cut is the most that it takes
  off any one spot, so a plunge or a ramp is held to the same limit as a level pass.
- **Is there a table, or a tool holder?** The spec names neither, so neither is checked. The cutter
  is a cylinder with no upper end, and beside the stock it may go as low as it likes.
- **Are rectangles enough?** Clamps and finished depths are rectangles along the axes, so a round or
  slanted pocket has to be described by rectangles that hold it.

## Rules that must always hold
1. No gouge or clamp strike is missed, anywhere along a move or across the cutter's width.
2. A heavy pass or a rapid is judged against the metal that's still there when that move runs, to
   the resolution that's on the screen.
3. A job that stays within its limits gets no warning, even if it runs right up to them.
4. Stepping back gives me exactly the stock that I had before.
5. Zooming, or any other way of looking at the job, never changes a verdict.
6. A job that was only partly read never looks clean, and I'm shown the line where it stopped.

## Other rules
- Exactly reaching a finished floor, a wall or the pass limit is fine. Exactly touching a clamp is a
  strike, and a clamp reaches all the way down from its top. Passing less than 0.0005 mm from its
  side, or less than 0.001 mm over its top, counts as touching.
- Going under the finished surface is a gouge even where an earlier move has already taken the metal.
- A move straight up gets no warning unless it's the first move, since the move before it has the blame.
- A rapid through metal removes that metal, and isn't also called a heavy pass. A rapid is taken to
  be a straight line.
- The count of problems is the number of moves that have a warning. A move shows the worst place for
  each kind of warning.
- The check halts if a job has no moves, if a line has a control character other than a tab or has a
  Unicode line or paragraph separator, even in a comment, or if the cutter is narrower than two
  spacings of the finest grid that fits in 16 million points.
- Commands and axis letters may be in either case.
- `n` and `p` go round at the ends, and count the place of a halt as a problem. Playing doesn't stop
  at a problem, and its speed has nothing to do with real feed rates.
- A file that can't be read at the start ends the program with status 1. One that can't be read on
  `r` shows as a halt, and so does a pipe, which is read only once. Quitting gives status 0 whatever
  the verdict.
