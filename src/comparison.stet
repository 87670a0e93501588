// Compares the metal that a move takes before and after an edit. No report keeps what each move
// took from each point, so both jobs are cut again, side by side.
import ./geometry { Length, Point }
import ./report { Run }
import ./resolution { is_on_grid }
import ./stock { Stock }
import ./sweep { Sweep }

// The indexes of one move, in the earlier job and in the edited one.
pub data Pair { was: Size, move: Size }

// Both jobs have stock of one size, and so are judged at the same points.
pub fn share_grid(run: Run, earlier: Run) -> Bool {
  run.job.setup.block == earlier.job.setup.block and run.pitch == earlier.pitch
}

// The moves have the same path, and cutters of the same diameter.
pub spec fn is_same_cut(run: Run, move: Size, earlier: Run, was: Size) -> Bool {
  move < run.job.moves.size
    and was < earlier.job.moves.size
    and run.cuts()[move] == earlier.cuts()[was]
}

// This move takes away the micron of metal that's just under `top`.
pub spec fn removes(run: Run, move: Size, point: Point, top: Length) -> Bool {
  move < run.job.moves.size
    and stock.has_metal(run.first_cuts(move), -run.job.setup.block.thickness, point, top)
    and run.cuts()[move].cuts_below(point, top)
}

// At some point of the grid, `move` takes metal that `was` didn't take in the earlier job.
pub spec fn takes_more(run: Run, move: Size, earlier: Run, was: Size) -> Bool {
  any point: Point {
    any top: Length {
      is_on_grid(point, run.job.setup.block, run.pitch)
        and removes(run, move, point, top)
        and not removes(earlier, was, point, top)
    }
  }
}

// Returns the pairs whose move takes no more from any spot than it did.
pub fn no_heavier(pairs: [Pair], earlier: Run, run: Run) -> List<Pair> {
  proved require share_grid(run, earlier)
  proved require every pair in pairs { is_same_cut(run, pair.move, earlier, pair.was) }

  claim every pair: Pair {
    result.has(pair) == (pairs.has(pair) and not takes_more(run, pair.move, earlier, pair.was))
  }

  // Metal can't be put back, so the cutting starts again wherever the edit has changed the order.
  var kept = List<Pair>(), first = 0
  while first < pairs.size {
    var end = first + 1
    while end < pairs.size and pairs[end - 1].precedes(pairs[end]) { end += 1 }
    kept.append(no_heavier_in_order(pairs[first..end], earlier, run))
    first = end
  }

  kept
}

fn Pair.precedes(self, next: Pair) -> Bool { @was <= next.was and @move <= next.move }

fn no_heavier_in_order(pairs: [Pair], earlier: Run, run: Run) -> List<Pair> {
  proved require share_grid(run, earlier)
  proved require every pair in pairs { is_same_cut(run, pair.move, earlier, pair.was) }
  proved require every i in 1..pairs.size { pairs[i - 1].precedes(pairs[i]) }

  claim every pair: Pair {
    result.has(pair) == (pairs.has(pair) and not takes_more(run, pair.move, earlier, pair.was))
  }

  sweeps = pairs.map(pair => run.sweep(pair.move))
  var metal = resolution.uncut_stock_near(sweeps, run.job.setup.block, run.pitch)
  var earlier_metal = copy metal, reached = Pair { was: 0, move: 0 }, kept = List<Pair>()
  for index, pair in pairs {
    // Each stock is as the last pair's move found it.
    invariant is_grid_for(metal, run, sweeps) and metal.is_left_by(run.first_cuts(reached.move))
    invariant earlier_metal.is_left_by(earlier.first_cuts(reached.was))
    invariant every each: Pair {
      kept.has(each)
        == (pairs[..index].has(each) and not takes_more(run, each.move, earlier, each.was))
    }

    earlier.replay(edit earlier_metal, reached.was, pair.was)
    run.replay(edit metal, reached.move, pair.move)
    reached = pair
    proof heights_show_more(metal, earlier_metal, run, earlier, pair, sweeps)
    if not metal.loses_more_to(sweeps[index], earlier_metal) { kept.push(pair) }
  }

  kept
}

// The stock has every point of the job's grid that these sweeps cut, and none that's off that grid.
spec fn is_grid_for(metal: Stock, run: Run, sweeps: [Sweep]) -> Bool {
  metal.bottom == -run.job.setup.block.thickness
    and (every point: Point {
      if metal.has_point(point) { is_on_grid(point, run.job.setup.block, run.pitch) }
    })
    and every sweep in sweeps {
      every point: Point {
        every level: Int {
          if is_on_grid(point, run.job.setup.block, run.pitch) and sweep.cuts_below(point, level) {
            metal.has_point(point)
          }
        }
      }
    }
}

proof fn heights_show_more(
  metal: Stock,
  earlier_metal: Stock,
  run: Run,
  earlier: Run,
  pair: Pair,
  sweeps: [Sweep],
) {
  require share_grid(run, earlier), is_same_cut(run, pair.move, earlier, pair.was)
  require is_grid_for(metal, run, sweeps), sweeps.has(run.sweep(pair.move))
  require earlier_metal.xs == metal.xs,
    earlier_metal.ys == metal.ys,
    earlier_metal.bottom == metal.bottom
  require metal.is_left_by(run.first_cuts(pair.move)),
    earlier_metal.is_left_by(earlier.first_cuts(pair.was))

  claim takes_more(run, pair.move, earlier, pair.was) == any i in 0..metal.heights.size {
    metal.loses_more_at(i, run.sweep(pair.move), earlier_metal)
  }

  sweep = run.sweep(pair.move)
  prove every i in 0..metal.heights.size {
    if metal.loses_more_at(i, sweep, earlier_metal) {
      takes_more(run, pair.move, earlier, pair.was)
    }
  } by {
    prove metal.has_point(metal.spot(i))
    prove removes(run, pair.move, metal.spot(i), metal.heights[i])
    prove not removes(earlier, pair.was, metal.spot(i), metal.heights[i])
  }

  prove every point: Point {
    every top: Length {
      if is_on_grid(point, run.job.setup.block, run.pitch)
          and removes(run, pair.move, point, top)
          and not removes(earlier, pair.was, point, top) {
        any i in 0..metal.heights.size { metal.loses_more_at(i, sweep, earlier_metal) }
      }
    }
  } by {
    stock.point_has_index(metal, point)
    prove every i in 0..metal.heights.size {
      if metal.spot(i) == point {
        earlier_metal.heights[i] < top <= metal.heights[i]
          and metal.loses_more_at(i, sweep, earlier_metal)
      }
    }
  }
}
