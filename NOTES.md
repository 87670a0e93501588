# Notes

## Open questions about the spec
None.

## Rules that must always hold
1. No gouge or clamp strike is missed, anywhere along a move or across the cutter's width. With
   G-code, a gouge is 0.01 mm or more into a wall or a floor.
2. A heavy pass or a rapid is judged against the metal that's still there when that move runs, to
   the resolution that's on the screen.
3. A job that stays within its limits gets no warning, even if it runs right up to them.
4. Stepping back gives me exactly the stock that I had before.
5. Zooming, or any other way of looking at the job, never changes a verdict.
6. A job that was only partly read never looks clean, and I'm shown the line where it stopped.
7. The path that's checked is the one that my program describes. Every word is obeyed, is listed as
   harmless, or halts the check.
8. Apart from the allowance, straight moves get the same warnings in G-code as when typed.
9. Accepting a move changes neither the stock nor any other move's warnings.
10. Accepting a move and taking that back leaves the screen exactly as it was.
11. An edit never leaves a move accepted that now takes more metal from any spot.
12. A job with no gouge never shows one in its pictures.
13. A rapid that stays in space which earlier moves have emptied is never called a rapid in metal.

## Other rules
- A move's depth of cut is the most that it takes off any one spot, so a plunge, a ramp or a helix is
  held to the same limit as a level pass.
- No table or tool holder is checked. The cutter is a cylinder with no upper end, and beside the stock
  it may go as low as it likes.
- Exactly reaching a finished floor, a wall or the pass limit is fine. Exactly touching a clamp is a
  strike, and a clamp reaches all the way down from its top. Passing less than 0.0005 mm from its
  side, or less than 0.001 mm over its top, counts as touching.
- Going under the finished surface is a gouge even where an earlier move has already taken the metal.
- A move straight up gets no warning unless it's the first move, since the move before it has the blame.
- A rapid through metal removes that metal, and isn't also called a heavy pass. A rapid is taken to
  be a straight line.
- From partway through a move, as after `n` or a pause, a step goes to that move's end or to the end
  of the one before it. So a step forward and a step back don't return to the middle.
- The count of problems is the number of moves that have a warning and aren't accepted. A move shows
  the worst place for each kind of warning.
- Only a move whose one warning is a heavy pass can be accepted. `k` doesn't pause the playing, and the
  pictures still mark and tint an accepted pass as a heavy one.
- After `r`, an acceptance goes to the move with exactly the same beginning and end, and for an arc the
  same center and direction, however they're written. A change too small to show still makes a new path.
- "More metal" is judged at the points of the grid, to 0.001 mm, against the job as it was just before
  that `r`. A pass that takes more from one spot is a problem again, however much less it takes elsewhere.
- A halt can't be accepted. Its headline stays red, as in `CHECK HALTED after 8 moves, 2 accepted`.
- The check halts if a job has no moves, if a line has a control character other than a tab or has a
  Unicode line or paragraph separator, even in a comment, or if the cutter is narrower than two
  spacings of the finest grid that fits in 16 million points.
- Commands and axis letters may be in either case.
- `n` and `p` go round at the ends, and count the place of a halt as a problem. Playing doesn't stop
  at a problem, and its speed has nothing to do with real feed rates.
- Presses that have piled up are all carried out, in order, and only the place that they lead to is drawn.
  `q` and Ctrl-C wait for no more than the picture that's being drawn, or the check that `r` has begun.
- A file that can't be read at the start ends the program with status 1. One that can't be read on
  `r` shows as a halt, and so does a pipe, which is read only once. Quitting gives status 0 whatever
  the verdict.
- A gouge in G-code is shown at its whole depth, with no allowance taken off. A wall that's grazed
  within the allowance doesn't add to it. A cutter under 0.015 mm gets less allowance at a wall.
- The pictures show as a gouge only what was cut by a move that has that warning, and in G-code only
  where it went over 0.005 mm into a floor or a wall. Other cuts are drawn at their true height.
- A straight move in G-code whose ends are whole thousandths of a millimeter strikes a clamp just when
  a typed one would. Any other move may count as touching from up to 0.005 mm away.
- A position that's halfway between two thousandths is shown rounded away from 0.
- A word has no space or comment inside it, and a seventh decimal halts even if it's 0. A comment ends
  at its first `)`. A `%` with a comment beside it halts.
- Rival codes are two different ones from G0, G1, G2, G3 and G28, from G20 and G21, or from G90 and
  G91. A code may be repeated, apart from M6.
- Harmless words have no rivals, so `M3 M5`, `G43 H1 G49` and `G0 G80` pass.
- An M6 on the first cut's own line is before that cut.
- An arc that ends at the angle where it began is a whole turn, even if its radius has changed.
- G43 and H halt unless they're on a line together, and so do G4 and P. G4 also halts with I or J.
- G28 is a move, so it needs the units to have been set. Any G1, G2 or G3 move is a cut, even in the air.
- An arc's radius may not be 0 at either end, and its I and J have at most nine digits before the point.
