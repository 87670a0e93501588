// The heavy passes that the machinist meant. They're kept beside the report, and never change it.
part acceptance_proof, acceptance_rules

import ./comparison { Pair, is_same_cut, share_grid, takes_more }
import ./hazards { Finding }
import ./report { Report, Run }

// The indexes of the moves that are accepted.
pub type Accepted = Set<Size>

// Says whether a move that has these findings may be accepted.
pub fn is_allowed(found: [Finding]) -> Bool { found is [only] and only.hazard is :heavy_pass }

// Returns the moves that stay accepted when the job is read again. An edit elsewhere can make the
// same path gouge, strike a clamp or meet more metal.
pub fn carried_over(accepted: Accepted, before: Report, after: Report) -> Accepted {
  // An edit never leaves a move accepted that now has another warning, or takes more from any spot.
  // Every other move that was accepted stays so, unless the grid has changed.
  claim if before.run is some(earlier)
      and after.run is some(run)
      and run.job.setup.block == earlier.job.setup.block
      and run.pitch == earlier.pitch {
    every move: Size {
      result.has(move)
        == (is_only_heavy(after, move) and is_as_accepted(run, move, earlier, accepted))
    }
  } else {
    result.is_empty()
  }

  (some(earlier), some(run)) = (before.run, after.run) else return Set()
  if share_grid(run, earlier) { kept_moves(accepted, earlier, run) } else { Set() }
}

fn kept_moves(accepted: Accepted, earlier: Run, run: Run) -> Accepted {
  proved require share_grid(run, earlier)

  claim every move: Size {
    result.has(move)
      == (move < run.findings.size
        and is_allowed(run.findings[move])
        and is_as_accepted(run, move, earlier, accepted))
  }

  pairs = comparison.no_heavier(matches(accepted, earlier, run), earlier, run)
  proof pairs_are_as_accepted(pairs, accepted, earlier, run)
  moves_of(pairs)
}

fn moves_of(pairs: [Pair]) -> Accepted {
  claim every move: Size {
    result.has(move) == any pair in pairs { pair.move == move }
  }

  Set.of(pairs.map(pair => pair.move))
}

// Finds the moves that could be accepted now, and have the path and the cutter of one that was.
fn matches(accepted: Accepted, earlier: Run, run: Run) -> List<Pair> {
  claim every pair: Pair { result.has(pair) == is_match(pair, accepted, earlier, run) }

  sweeps = Set.of(accepted.map(was => earlier.sweep(was)))
  var pairs = List<Pair>()
  for move, found in run.findings {
    invariant every pair: Pair {
      pairs.has(pair) == (pair.move < move and is_match(pair, accepted, earlier, run))
    }

    sweep = run.sweep(move)
    if not is_allowed(found) or not sweeps.has(sweep) { continue }
    for was in accepted {
      invariant every pair: Pair {
        pairs.has(pair)
          == ((pair.move < move or (pair.move == move and not _rest.has(pair.was)))
            and is_match(pair, accepted, earlier, run))
      }

      if earlier.sweep(was) == sweep { pairs.push(Pair { was, move }) }
    }
  }

  pairs
}
