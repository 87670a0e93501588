// The stock at one place in the job, on a picture's own grid. It's cut afresh from the moves, so it
// doesn't depend on how the user got there, and it stays sharp at any zoom.
import ./drawn_gouges
import ./geometry { Length }
import ./playhead { Playhead }
import ./progress { complete }
import ./report { Run }
import ./stock { Stock }

// `before` is the stock as the current move found it. `gouged_to` is in the order of the heights.
pub data Relief { before: Stock, now: Stock, gouged_to: List<Int?> }

// What a picture shows of one point. `before` and `now` are the metal's top, before the current
// move and at the playhead. `gouged_to` is the bottom of any gouge there.
pub data Surface { before: Int, now: Int, gouged_to: Int? }

pub fn Relief.surface_at(self, column: Size, row: Size) -> Surface {
  Surface {
    before: @before.height(column, row),
    now: @now.height(column, row),
    gouged_to: @gouged_to[row * @now.xs.size + column],
  }
}

pub fn Relief.new(run: Run, at: Playhead, xs: [Length], ys: [Length]) -> Relief {
  require at.move < run.job.moves.size

  // It's what the moves up to this place leave, and no later move has touched it.
  claim result.now.xs == xs
    and result.now.ys == ys
    and result.now.bottom == -run.job.setup.block.thickness
  claim result.before.is_left_by(run.first_cuts(at.move))
  claim if at == playhead.beginning {
    result.now.is_left_by([])
  } else {
    result.now.is_left_by(run.first_cuts(at.move) + [at.sweep_so_far(run)])
  }

  claim if at.progress == complete { result.now.is_left_by(run.first_cuts(at.move + 1)) }
  claim result.gouged_to == drawn_gouges.gouged_to(run, at, xs, ys)

  var before = Stock.new(xs, ys, -run.job.setup.block.thickness)
  run.replay(edit before, 0, at.move)
  var now = before
  if at != playhead.beginning { _ = now.cut(at.sweep_so_far(run)) }

  Relief { before, now, gouged_to: drawn_gouges.gouged_to(run, at, xs, ys) }
}
