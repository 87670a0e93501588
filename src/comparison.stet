// Compares the metal that a move takes before and after an edit. No report keeps what each move
// took from each point, so both jobs are cut again, side by side.
part comparison_proof, comparison_rules

import ./geometry { Length, Point }
import ./report { Run }
import ./resolution { is_on_grid }
import ./stock { Stock }
import ./sweep { Sweep }

// The indexes of one move, in the earlier job and in the edited one.
pub data Pair { was: Size, move: Size }

// Both jobs have stock of one size, and so are judged at the same points.
pub fn share_grid(run: Run, earlier: Run) -> Bool {
  run.job.setup.block == earlier.job.setup.block and run.pitch == earlier.pitch
}

// Returns the pairs whose move takes no more from any spot than it did.
pub fn no_heavier(pairs: [Pair], earlier: Run, run: Run) -> List<Pair> {
  proved require share_grid(run, earlier)
  proved require every pair in pairs { is_same_cut(run, pair.move, earlier, pair.was) }

  claim every pair: Pair {
    result.has(pair) == (pairs.has(pair) and not takes_more(run, pair.move, earlier, pair.was))
  }

  // Metal can't be put back, so the cutting starts again wherever the edit has changed the order.
  var kept = List<Pair>(), first = 0
  while first < pairs.size {
    var end = first + 1
    while end < pairs.size and pairs[end - 1].precedes(pairs[end]) { end += 1 }
    kept.append(no_heavier_in_order(pairs[first..end], earlier, run))
    first = end
  }

  kept
}

fn Pair.precedes(self, next: Pair) -> Bool { @was <= next.was and @move <= next.move }

fn no_heavier_in_order(pairs: [Pair], earlier: Run, run: Run) -> List<Pair> {
  proved require share_grid(run, earlier)
  proved require every pair in pairs { is_same_cut(run, pair.move, earlier, pair.was) }
  proved require every i in 1..pairs.size { pairs[i - 1].precedes(pairs[i]) }

  claim every pair: Pair {
    result.has(pair) == (pairs.has(pair) and not takes_more(run, pair.move, earlier, pair.was))
  }

  sweeps = pairs.map(pair => run.sweep(pair.move))
  var metal = resolution.uncut_stock_near(sweeps, run.job.setup.block, run.pitch)
  var earlier_metal = copy metal, reached = Pair { was: 0, move: 0 }, kept = List<Pair>()
  for index, pair in pairs {
    // The stock is as the last pair's move found it.
    invariant has_grid_near(metal, run, sweeps) and metal.is_left_by(run.first_cuts(reached.move))

    // So is the earlier job's.
    invariant earlier_metal.is_left_by(earlier.first_cuts(reached.was))
    invariant every each: Pair {
      kept.has(each)
        == (pairs[..index].has(each) and not takes_more(run, each.move, earlier, each.was))
    }

    earlier.replay(edit earlier_metal, reached.was, pair.was)
    run.replay(edit metal, reached.move, pair.move)
    reached = pair
    proof heights_show_more(metal, earlier_metal, run, earlier, pair, sweeps)
    if not metal.loses_more_to(sweeps[index], earlier_metal) { kept.push(pair) }
  }

  kept
}
