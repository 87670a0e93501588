# Notes

## Open questions about the spec
None.

## Rules that must always hold
1. No gouge or clamp strike is missed, anywhere along a move or across the cutter's width. With
   G-code, a gouge is 0.01 mm or more into a wall or a floor.
2. A heavy pass or a rapid is judged against the metal that's still there when that move runs, to
   the resolution that's on the screen. So a rapid that stays in space which earlier moves have
   emptied is never called a rapid in metal.
3. A job that stays within its limits gets no warning, even if it exactly reaches a finished floor,
   a wall or the pass limit.
4. Stepping back gives me exactly the stock that I had before.
5. Zooming, or any other way of looking at the job, never changes a verdict.
6. A job that was only partly read never looks clean, and I'm shown the line where it stopped.
7. The path that's checked is the one that my program describes. Every word is obeyed, is listed as
   harmless, or halts the check.
8. Apart from the allowance, straight moves get the same warnings in G-code as when typed.
9. Accepting a move changes neither the stock nor any other move's warnings, and taking that back
   leaves the screen exactly as it was.
10. An edit never leaves a move accepted that now takes more metal from any spot.
11. A job with no gouge never shows one in its pictures.

## Other rules

### Warnings
- A move's depth of cut is the most that it takes off any one spot, so a plunge, a ramp or a helix is
  held to the same limit as a level pass.
- A rapid through metal removes that metal, and isn't also called a heavy pass.
- Going under the finished surface is a gouge even where an earlier move has already taken the metal.
  In G-code it's shown at its whole depth, with no allowance taken off. A cutter under 0.015 mm gets
  less allowance at a wall.
- A clamp reaches all the way down from its top. Passing less than 0.001 mm over it, or less than
  0.0005 mm from its side, counts as touching. An arc, or a move whose ends aren't whole thousandths
  of a millimeter, may count as touching from up to 0.005 mm away.
- The count of problems is the number of moves that have a warning and aren't accepted. A move shows
  the worst place for each kind of warning.

### Accepting
- `k` doesn't pause the playing, and the pictures mark and tint an accepted pass as a heavy one.
- After `r`, the same path means exactly the same beginning and end, and for an arc the same center
  and direction, however they're written. A change too small to show makes a new path. A pass that
  takes 0.001 mm more from one point of the grid is a problem again, however much less it takes
  elsewhere.
- A halt can't be accepted. Its headline is red, as in `CHECK HALTED after 8 moves, 2 accepted`.

### The screen and the keys
- From partway through a move, as after `n` or a pause, a step goes to that move's end or to the end
  of the one before it. So a step forward and a step back don't return to the middle.
- Playing doesn't stop at a problem, and its speed has nothing to do with real feed rates.
- Presses that have piled up are all carried out, in order, and only the place that they lead to is
  drawn. `q` and Ctrl-C wait for no more than the picture that's being drawn, or the check that `r`
  has begun.
- The pictures show as a gouge only what was cut by a move that has that warning, and in G-code only
  where it went over 0.005 mm into a floor or a wall. Other cuts are drawn at their true height.
- A position that's halfway between two thousandths is shown rounded away from 0.

### Files
- A file that can't be read at the start ends the program with status 1. One that can't be read on
  `r` shows as a halt, and so does a pipe, which is read only once. Quitting gives status 0 whatever
  the verdict.
- The check halts if a job has no moves, if a line has a control character other than a tab or has a
  Unicode line or paragraph separator, even in a comment, or if the cutter is narrower than two
  spacings of the finest grid that fits in 16 million points.
- A job file's commands and axis letters may be in either case.

### G-code
- A word has no space or comment inside it, and a seventh decimal halts even if it's 0. A comment ends
  at its first `)`. A `%` with a comment beside it halts.
- Rival codes are two different ones from G0, G1, G2, G3 and G28, from G20 and G21, or from G90 and
  G91. Harmless words have no rivals, so `M3 M5`, `G43 H1 G49` and `G0 G80` pass. A code may be
  repeated, apart from M6.
- G43 and H halt unless they're on a line together, and so do G4 and P. G4 also halts with an axis,
  an I or a J.
- G28 is a move, so it needs the units to have been set. Any G1, G2 or G3 move is a cut, even in the
  air, and an M6 on the first cut's own line is before that cut.
- An arc that ends at the angle where it began is a whole turn, even if its radius has changed. Its
  radius may not be 0 at either end, and its I and J have at most nine digits before the point.
