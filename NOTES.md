# Notes

## Open questions about the spec
- **Does a plunge count as a pass?** Here it does. A move's depth of cut is the most that it takes
  off any one spot, so a plunge or a ramp is held to the same limit as a level pass.
- **Is there a table, or a tool holder?** The spec names neither, so neither is checked. The cutter
  is a cylinder with no upper end, and beside the stock it may go as low as it likes.

## Rules that must always hold
1. No gouge or clamp strike is missed, anywhere along a move or across the cutter's width.
2. A heavy pass or a rapid is judged against the metal that's still there when that move runs.
3. A job that stays within its limits gets no warning, even if it runs right up to them.
4. Stepping back gives me exactly the stock that I had before.
5. Zooming, or any other way of looking at the job, never changes a verdict.
6. A job that was only partly read never looks clean, and I'm shown the line where it stopped.
