// Proves that the heights of two stocks show whether a move takes more than it did.
part of comparison

proof fn heights_show_more(
  metal: Stock,
  earlier_metal: Stock,
  run: Run,
  earlier: Run,
  pair: Pair,
  sweeps: [Sweep],
) {
  require share_grid(run, earlier), is_same_cut(run, pair.move, earlier, pair.was)
  require has_grid_near(metal, run, sweeps), sweeps.has(run.sweep(pair.move))
  require earlier_metal.xs == metal.xs,
    earlier_metal.ys == metal.ys,
    earlier_metal.bottom == metal.bottom
  require metal.is_left_by(run.first_cuts(pair.move)),
    earlier_metal.is_left_by(earlier.first_cuts(pair.was))

  claim takes_more(run, pair.move, earlier, pair.was) == any i in 0..metal.heights.size {
    metal.loses_more_at(i, run.sweep(pair.move), earlier_metal)
  }

  sweep = run.sweep(pair.move)
  prove every i in 0..metal.heights.size {
    if metal.loses_more_at(i, sweep, earlier_metal) {
      takes_more(run, pair.move, earlier, pair.was)
    }
  } by {
    prove metal.has_point(metal.spot(i))
    prove removes(run, pair.move, metal.spot(i), metal.heights[i])
    prove not removes(earlier, pair.was, metal.spot(i), metal.heights[i])
  }

  prove every point: Point {
    every top: Length {
      if is_on_grid(point, run.job.setup.block, run.pitch)
          and removes(run, pair.move, point, top)
          and not removes(earlier, pair.was, point, top) {
        any i in 0..metal.heights.size { metal.loses_more_at(i, sweep, earlier_metal) }
      }
    }
  } by {
    stock.point_has_index(metal, point)
    prove every i in 0..metal.heights.size {
      if metal.spot(i) == point {
        earlier_metal.heights[i] < top <= metal.heights[i]
          and metal.loses_more_at(i, sweep, earlier_metal)
      }
    }
  }
}
