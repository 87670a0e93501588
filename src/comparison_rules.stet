// What it means for a move to take more metal than it did. The claims in comparison.stet and
// acceptance.stet use these.
part of comparison

// The moves have the same path, and cutters of the same diameter.
pub spec fn is_same_cut(run: Run, move: Size, earlier: Run, was: Size) -> Bool {
  move < run.job.moves.size
    and was < earlier.job.moves.size
    and run.cuts()[move] == earlier.cuts()[was]
}

// This move takes away the micron of metal that's just under `top`.
pub spec fn removes(run: Run, move: Size, point: Point, top: Length) -> Bool {
  move < run.job.moves.size
    and stock.has_metal(run.first_cuts(move), -run.job.setup.block.thickness, point, top)
    and run.cuts()[move].cuts_below(point, top)
}

// At some point of the grid, `move` takes metal that `was` didn't take in the earlier job.
pub spec fn takes_more(run: Run, move: Size, earlier: Run, was: Size) -> Bool {
  any point: Point {
    any top: Length {
      is_on_grid(point, run.job.setup.block, run.pitch)
        and removes(run, move, point, top)
        and not removes(earlier, was, point, top)
    }
  }
}

// The stock has every point of the job's grid that these sweeps cut, and none that's off that grid.
spec fn has_grid_near(metal: Stock, run: Run, sweeps: [Sweep]) -> Bool {
  metal.bottom == -run.job.setup.block.thickness
    and (every point: Point {
      if metal.has_point(point) { is_on_grid(point, run.job.setup.block, run.pitch) }
    })
    and every sweep in sweeps {
      every point: Point {
        every level: Int {
          if is_on_grid(point, run.job.setup.block, run.pitch) and sweep.cuts_below(point, level) {
            metal.has_point(point)
          }
        }
      }
    }
}
