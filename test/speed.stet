// Programs with large arcs, or in inches, open about as quickly as their twins. slow/speed.stet has
// them at their whole depth.
import ./twins

fn main() { twins.check_against_twins(tenths: 1) }
