// The heavy passes that the machinist meant. They're kept beside the report, and never change it.
import ./geometry { Length, Point }
import ./hazards { Finding }
import ./report { Report, Run }
import ./resolution { is_on_grid }
import ./stock

// The indexes of the moves that are accepted.
pub type Accepted = Set<Size>

// Says whether a move that has these findings may be accepted.
pub fn is_allowed(found: [Finding]) -> Bool { found is [only] and only.hazard is :heavy_pass }

// This move was checked, and its one warning is a heavy pass.
pub spec fn is_only_heavy(report: Report, move: Size) -> Bool {
  report.run is some(run)
    and move < run.findings.size
    and run.findings[move].size == 1
    and run.findings[move][0].hazard == :heavy_pass
}

// This move takes away the micron of metal that's just under `top`.
spec fn removes(run: Run, move: Size, point: Point, top: Length) -> Bool {
  cuts = hazards.paths(run.job.setup, run.job.moves)
  move < cuts.size
    and stock.has_metal(cuts[..move], -run.job.setup.block.thickness, point, top)
    and cuts[move].cuts_below(point, top)
}

// At some point of the grid, `move` takes metal that `was` didn't take in the earlier job.
spec fn takes_more(run: Run, move: Size, earlier: Run, was: Size) -> Bool {
  any point: Point {
    any top: Length {
      is_on_grid(point, run.job.setup.block, run.pitch)
        and removes(run, move, point, top)
        and not removes(earlier, was, point, top)
    }
  }
}

// Returns the moves that stay accepted when the job is read again. An edit elsewhere can make the
// same path gouge or strike a clamp, so the move has to be one that could be accepted now.
pub fn carried_over(accepted: Accepted, before: Report, after: Report) -> Accepted {
  claim every move in result { is_only_heavy(after, move) }

  // An edit never leaves a move accepted that now takes more from any spot.
  claim every move in result {
    before.run is some(earlier)
      and after.run is some(run)
      and any was in accepted { not takes_more(run, move, earlier, was) }
  }

  claim if before.run is some(earlier) and after.run is some(run) {
    every move in 0..run.job.moves.size {
      result.has(move)
        == (is_only_heavy(after, move) and any was in accepted {
          was < earlier.job.moves.size
            and earlier.job.moves[was].course() == run.job.moves[move].course()
        })
    }
  } else {
    result.is_empty()
  }

  (some(earlier), some(run)) = (before.run, after.run) else return Set()
  courses = Set.of(accepted.map(move => earlier.job.moves[move].course()))
  var kept: Accepted = Set()
  for move, found in run.findings {
    if is_allowed(found) and courses.has(run.job.moves[move].course()) { kept.add(move) }
  }

  kept
}
