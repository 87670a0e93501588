// The stock at one place in the job, on a picture's own grid. It's cut afresh from the moves, so it
// doesn't depend on how the user got there, and it stays sharp at any zoom.
import ./geometry { Length }
import ./playhead { Playhead }
import ./report { Run }
import ./stock { Stock }

// `before` is the stock as the current move found it.
pub data Relief { before: Stock, now: Stock }

pub fn Relief.new(run: Run, at: Playhead, xs: [Length], ys: [Length]) -> Relief {
  var before = Stock.new(xs, ys, -run.job.setup.block.thickness)
  for move in 0..at.move { _ = before.cut(run.sweep(move)) }

  var now = before
  if at != playhead.beginning { _ = now.cut(at.sweep_so_far(run)) }
  Relief { before, now }
}
