// The heavy passes that the machinist meant. They're kept beside the report, and never change it.
import ./hazards { Finding }
import ./report { Report }

// The indexes of the moves that are accepted.
pub type Accepted = Set<Size>

// Says whether a move that has these findings may be accepted.
pub fn is_allowed(found: [Finding]) -> Bool { found is [only] and only.hazard is :heavy_pass }

// Returns the moves that stay accepted when the job is read again. An edit elsewhere can make the
// same path gouge or strike a clamp, so the move has to be one that could be accepted now.
pub fn carried_over(accepted: Accepted, before: Report, after: Report) -> Accepted {
  (some(earlier), some(run)) = (before.run, after.run) else return Set()
  courses = Set.of(accepted.map(move => earlier.job.moves[move].course()))
  var kept: Accepted = Set()
  for move, found in run.findings {
    if is_allowed(found) and courses.has(run.job.moves[move].course()) { kept.add(move) }
  }

  kept
}
