// Which moves may be accepted, and stay so. The claims in acceptance.stet and app.stet use these.
part of acceptance

// This move was checked, and its one warning is a heavy pass.
pub spec fn is_only_heavy(report: Report, move: Size) -> Bool {
  report.run is some(run)
    and move < run.findings.size
    and run.findings[move].size == 1
    and run.findings[move][0].hazard == :heavy_pass
}

// The move has the path and the cutter of one that was accepted, and takes no more from any spot.
spec fn is_as_accepted(run: Run, move: Size, earlier: Run, accepted: Accepted) -> Bool {
  any was in accepted {
    is_same_cut(run, move, earlier, was) and not takes_more(run, move, earlier, was)
  }
}

spec fn is_match(pair: Pair, accepted: Accepted, earlier: Run, run: Run) -> Bool {
  accepted.has(pair.was)
    and is_same_cut(run, pair.move, earlier, pair.was)
    and is_allowed(run.findings[pair.move])
}
