// The heavy passes that the machinist meant. They're kept beside the report, and never change it.
import ./hazards { Finding }

// The indexes of the moves that are accepted.
pub type Accepted = Set<Size>

// Says whether a move that has these findings may be accepted.
pub fn is_allowed(found: [Finding]) -> Bool { found is [only] and only.hazard is :heavy_pass }
